// The fountain, the flower beds, the trees and the lamp posts.
import shading {
  Rgb, Rgba, Vec2, abs, cos, exp, floor, fract, noise, rgb, saturate, sin, smoothstep, vec2,
}
import ../meters { Outline }
import ./light { Light, lamplight }
import ./paint { hash }

const stone = rgb(0.42, 0.39, 0.35)

pub fn fountain(outline: Outline, at: Vec2, light: Light) -> Rgba {
  local = at - outline.center
  (out, angle) = (local.length(), local.y.atan2(local.x + 0.0001))
  ripples = sin(out * 11 - light.time * 4 + noise(at * 1.5) * 5) * 0.5 + 0.5
  jets = smoothstep(0.5, 1, cos(angle * 10)) * smoothstep(2.2, 1.3, out) + smoothstep(0.5, 0.1, out)
  spray = jets * (0.4 + noise(vec2(angle * 9, out * 4 - light.time * 7)) * 0.7)
  water = rgb(0.02, 0.24, 0.3) * (0.8 + ripples * 0.45)
  rims = light.inside(min(-outline.distance(at) - 0.4, abs(out - 0.85) - 0.12))

  // The basin has lamps under the water, so it doesn't go dark.
  (water.mix(rgb(0.7, 0.85, 0.9), saturate(spray)) * (light.at(at) + light.sky.lamps * 0.5)).mix(
    stone * (0.85 + hash(vec2(floor(angle * 3.82), 1)) * 0.3) * light.at(at),
    rims,
  ).with_alpha(light.inside(outline.distance(at)))
}

pub fn flower_bed(outline: Outline, at: Vec2, light: Light) -> Rgba {
  (edge, cell) = (outline.distance(at), (at * 2.6).map(floor))
  stem = vec2(hash(cell), hash(cell + 9)) * 0.4 + 0.3
  bloom = light.inside(((at * 2.6).map(fract) - stem).length() / 2.6 - hash(cell + 5) * 0.11)
  petals = rgb(0.7, 0.2, 0.35).mix(rgb(0.8, 0.7, 0.45), hash(cell + 3))
  planted = (rgb(0.03, 0.12, 0.035) * (0.3 + noise(at * 3.5) * 1.2)).mix(petals, bloom)
  (planted.mix(stone * 0.7, light.inside(-edge - 0.18)) * light.at(at)).with_alpha(
    light.inside(edge)
  )
}

pub fn tree(outline: Outline, at: Vec2, light: Light) -> Rgba {
  swayed = at + vec2(sin(light.time * 1.1 + at.y), cos(light.time * 0.8 + at.x)) * 0.05
  (boughs, leaves) = (noise(swayed * 1.1), noise(swayed * 5))
  relief = boughs - noise(swayed * 1.1 - 0.3) - (at - outline.center).dot(vec2(0.07, 0.09))
  green = rgb(0.012, 0.05, 0.02).mix(rgb(0.14, 0.26, 0.04), saturate(0.15 + relief + leaves * 0.45))
  (green * light.at(at)).with_alpha(
    light.inside(outline.distance(at) + 0.9 - boughs * 0.75 - leaves * 0.4)
  )
}

pub fn lamp_post(outline: Outline, at: Vec2, light: Light) -> Rgba {
  edge = outline.distance(at)
  globe = (light.sky.color * 0.5).mix(lamplight * 2.2, light.sky.lamps)
  iron = light.inside(min(abs(edge) - 0.04, edge + 0.22))
  halo = exp(-max(edge, 0) * 2.5) * smoothstep(1.5, 0.5, edge) * light.sky.lamps * 0.4
  globe.mix(rgb(0.03, 0.03, 0.03), iron * 0.9).with_alpha(max(light.inside(edge - 0.04), halo))
}
