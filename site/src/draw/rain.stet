// Rain in the air, the rings that it makes where it lands, and the showers that it comes from.
import gpu
import graphics { RenderPass }
import shading { Quad, Rgba, Vec2, abs, floor, fract, noise, rgb, saturate, smoothstep, step, vec2 }
import ../life/weather { Shower }
import ../meters { box_distance }
import ./light { Light }
import ./paint { from_seam, hash }

const pale_blue = rgb(0.6, 0.75, 1)

// How bright the ring is that a drop has made here. Each cell of a grid has one drop at a time.
pub fn ripples(at: Vec2, light: Light) -> F32 {
  cell = at.map(floor)
  clock = light.time * 1.3 + hash(cell)
  (drop, age) = (cell + floor(clock) * vec2(7, 3), fract(clock))
  center = cell + 0.35 + vec2(hash(drop), hash(drop + 11)) * 0.3
  ring = light.inside(abs((at - center).length() - age * 0.32) - 0.01)
  ring * (1 - age) * step(hash(drop + 23) + 0.01, light.rain_at(at).powi(2))
}

pub fn draw(edit pass: RenderPass, showers: gpu.Buffer<Shower>, light: Light) {
  view_height = pass.camera.size.y
  pass.fill_with_alpha(:alpha, dot => {
    at = dot.position_2d()
    (pale_blue * (light.at(at) + 0.2)).with_alpha(streaks(at, light) * 0.3)
  })

  pass.draw_quads(
    showers,
    :premultiplied,
    shower => Quad.square(shower.center, shower.radius + 1.5),
    (dot, shower) => cloud(shower, dot.position_2d(), light, view_height),
  )
}

// The wind slants the drops, so even from above they're short streaks.
fn streaks(at: Vec2, light: Light) -> F32 {
  slanted = at.rotate(vec2(0.94, 0.34))
  lane = floor(slanted.x * 3)
  along = slanted.y * 0.4 - light.time * (4 + hash(vec2(lane, 1)) * 2) + hash(vec2(lane, 2)) * 9
  is_falling = step(hash(vec2(lane, floor(along))) + 0.01, light.rain_at(at).powi(2) * 0.8)
  line = light.inside((0.5 - from_seam(slanted.x * 3)) / 3 - 0.006)
  line * smoothstep(0.5, 1, fract(along)) * is_falling
}

// A shower is a veil of mist with a dashed edge, and a little cloud in the middle to drag it by.
fn cloud(shower: Shower, at: Vec2, light: Light, view_height: F32) -> Rgba {
  local = at - shower.center
  billows =
    noise(local * 0.16 + light.time * 0.07) * 0.65 + noise(local * 0.45 - light.time * 0.12) * 0.35
  mist = shower.rain_at(at) * smoothstep(0.25, 0.9, billows) * light.sky.color.g * 0.06
  dashes = step(0.25, from_seam(local.y.atan2(local.x + 0.0001) * 12.732 + light.time * 0.3))
  edge = light.inside(abs(local.length() - shower.radius * 0.9) - light.pixel * 0.6) * dashes * 0.2

  // The cloud grows less than the square does as the viewer zooms in, so that it hides less.
  scale = min(0.25 + view_height / 84, 1)
  badge = distance_to_badge(local / scale) * scale
  (pale_blue.opaque() * saturate(mist + edge))
    .mix(rgb(0.01, 0.02, 0.05).opaque(), smoothstep(0.5 * scale, -0.1, badge) * 0.8)
    .mix(
      rgb(0.95, 0.97, 1).mix(pale_blue, smoothstep(-0.6, 1.2, local.y / scale)).opaque(),
      light.inside(badge),
    )
}

fn distance_to_badge(local: Vec2) -> F32 {
  puffs = min((local - vec2(-0.3, -0.2)).length() - 0.85, (local - vec2(0.6, 0)).length() - 0.6)
  drops = box_distance(
    vec2(from_seam((local.x + local.y * 0.3 - 0.4) / 0.7) * 0.7, local.y - 1.4),
    vec2(0, 0.18),
  ) - 0.09
  min(
    min(puffs, box_distance(local - vec2(0, 0.35), vec2(1.05, 0)) - 0.5),
    max(drops, abs(local.x) - 0.95),
  )
}
