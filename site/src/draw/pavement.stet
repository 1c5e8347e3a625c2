// The paving of the square, which is pale where it's dry, and dark and shining where it's wet.
import math { tau }
import shading { Rgb, Vec2, abs, floor, mix, noise, rgb, sin, smoothstep, vec2 }
import ../meters
import ../rules/plan
import ./light { Light }
import ./paint { from_seam, hash }

const fountain_at = meters.point(plan.fountain.center)
const rosette_radius = 9
const stone_size = 0.5

pub fn color_at(at: Vec2, light: Light, wetness: F32) -> Rgb {
  laid = in_stones(at)
  stone = laid.map(floor)
  joint = light.inside(min(from_seam(laid.x) * 1.5, from_seam(laid.y)) * stone_size - 0.012)
  albedo = mosaic(at, light) * (0.9 + hash(stone) * 0.2) * (1 - joint * 0.3)

  // Each stone leans its own way and breaks up the reflections, except where a puddle covers it.
  puddle = smoothstep(0.62, 0.7, noise(at * 0.23) * 0.75 + noise(at * 0.9) * 0.25)
  lean = (vec2(hash(stone + 17), hash(stone + 43)) - 0.5) * (1 - puddle)
  clouds = noise(at * 0.06 + lean * 0.2 - vec2(light.time * 0.03, 0))
  sky = light.sky.color * rgb(0.4, 0.75, 1.15) * (0.005 + clouds * clouds * 0.05 + puddle * 0.045)
  shine =
    (sky + light.reflection_at(at + lean * vec2(0.7, 2.5)) * 0.6) * (1 - joint * (1 - puddle) * 0.6)

  dry = albedo * light.at(at)
  dry.mix(dry * rgb(0.045, 0.07, 0.115) * (1 - puddle * 0.4) + shine, wetness)
}

// Where a point is, counted in stones. They're laid in rings round the fountain, and in rows
// beyond.
fn in_stones(at: Vec2) -> Vec2 {
  offset = at - fountain_at
  if offset.length() > rosette_radius {
    row = at.y / stone_size
    return vec2(at.x / (stone_size * 1.5) + floor(row) * 0.5, row)
  }

  ring = offset.length() / stone_size
  vec2(offset.y.atan2(offset.x + 0.0001) / tau * floor(ring) * 4, ring)
}

// Waves of light and dark stone roll in from the harbor, and part round the fountain's rings.
fn mosaic(at: Vec2, light: Light) -> Rgb {
  out = (at - fountain_at).length()
  waves = light.inside((from_seam((at.y + sin(at.x * 0.7) * 0.9) / 4.5) - 0.25) * 4.5)
  rings = light.inside((from_seam(out / 2 + 0.125) - 0.125) * 2)
  border = light.inside(abs(out - rosette_radius + 0.25) - 0.25)
  dark = max(mix(waves, rings, light.inside(out - rosette_radius)), border)
  rgb(0.37, 0.38, 0.35).mix(rgb(0.24, 0.26, 0.26), dark)
}
