// The sky and the lamps. Everything is colored by this one light, so it looks like one place.
import gpu
import graphics { Frame, Texture }
import math { tau }
import shading {
  Camera2d, Quad, Rgb, Vec2, cos, direction, exp, gray, rgb, smoothstep, transparent, vec2,
}
import ../meters
import ../rules/plan { Exit }
import ../scene { Figure, Scene }
import ./paint

// The part of the world that the textures of light cover. Beyond it their edges are drawn out, so
// no shower or ferry's lamp may reach an edge that a tall window can see.
const lit_area = Camera2d { top_left: vec2(-16, -16), size: vec2(128, 104) }
const map_width = 384
const map_height = 312

pub const lamplight = rgb(1, 0.6, 0.24)

// Shadows fall this way, for each meter of height.
pub const shadow_slant = vec2(0.11, 0.15)

// `lamps` is how brightly they show, which is 1 at night. In this weather they're never put out.
pub data Sky { color: Rgb, lamps: F32 }

pub data Lamp { at: Vec2, color: Rgb, reach: F32 }

// `falling` is the light that reaches each place, and `mirrored` is what a puddle there reflects.
// `pixel` is the width of one of the picture's pixels, in meters.
pub data Light {
  sky: Sky,
  falling: Texture,
  mirrored: Texture,
  rain: Texture,
  time: F32,
  pixel: F32,
}

fn sky_at(hour: F32) -> Sky {
  sun = 0.25 - cos(hour / 24 * tau)
  (midnight, dusk, noon) = (rgb(0.2, 0.3, 0.52), rgb(0.68, 0.64, 0.76), rgb(0.95, 1, 1.05))
  Sky {
    color: midnight.mix(dusk, smoothstep(-0.35, 0.15, sun)).mix(noon, smoothstep(0.1, 0.7, sun)),
    lamps: 0.3 + smoothstep(0.7, -0.1, sun) * 0.7,
  }
}

pub fn lamp_posts() -> List<Vec2> {
  round_the_fountain = List.filled_by(4, k => {
    meters.point(plan.fountain.center) + direction((F32(k) + 0.5) * tau / 4) * 9
  })

  along_the_quay =
    plan.jetties.map(x => vec2(meters.length(x + (if x < 48_000 { -2_800 } else { 2_800 })), 41.7))
  round_the_fountain + along_the_quay + [vec2(13, 22), vec2(25, 19), vec2(71, 19), vec2(83, 28)]
}

// The street lamps, the glow from each gate, and the shop windows.
pub fn fixed_lamps() -> List<Lamp> {
  posts = lamp_posts().map(at => Lamp { at, color: lamplight, reach: 10 })
  gates = Exit.all.map(exit => Lamp {
    at: meters.point(exit.gate()).max(vec2(5, 6)).min(vec2(91, 42)),
    color: paint.color_of(exit) * 0.8,
    reach: 9,
  })

  shops = List.filled_by(12, k => Lamp {
    at: vec2(8.4 + F32(k) * 7.2, 7.5),
    color: lamplight.mix(rgb(0.5, 0.8, 1), F32(k % 3) * 0.35) * 0.6,
    reach: 7,
  })

  posts + gates + shops
}

pub fn Light.new(
  edit frame: Frame,
  scene: Scene,
  lamps: [Lamp],
  figures: gpu.Buffer<Figure>,
  pixel: F32,
) -> Light {
  (sky, lit) = (sky_at(scene.hour), gpu.Buffer.of(lamps))
  rain = map_rain(edit frame, scene)
  falling = map_falling(edit frame, sky, lit, rain)
  Light {
    sky,
    falling,
    mirrored: map_mirrored(edit frame, sky, lit, figures),
    rain,
    time: scene.time,
    pixel,
  }
}

fn map_rain(edit frame: Frame, scene: Scene) -> Texture {
  frame.render_to_texture(map_width, map_height, gray(scene.drizzle).opaque(), (edit pass) => {
    pass.camera = lit_area
    pass.draw_quads(
      gpu.Buffer.of(scene.showers),
      :max,
      shower => Quad.square(shower.center, shower.radius),
      (dot, shower) => gray(shower.rain_at(dot.position_2d())).opaque(),
    )
  })
}

// The daylight is warm where the rain has stopped, and blue under a shower.
fn map_falling(edit frame: Frame, sky: Sky, lamps: gpu.Buffer<Lamp>, rain: Texture) -> Texture {
  frame.render_to_texture(map_width, map_height, transparent, (edit pass) => {
    pass.camera = lit_area
    pass.fill(
      dot => sky.color * rgb(1.2, 1.1, 0.95).mix(rgb(0.55, 0.68, 0.92), rain.sample(dot.uv).r)
    )
    pass.draw_quads(
      lamps,
      :add,
      lamp => Quad.square(lamp.at, lamp.reach),
      (dot, lamp) => lamp.color.with_alpha(falloff(dot.uv, 4) * sky.lamps.powi(2) * 1.1),
    )
  })
}

// A wet street draws each reflection out into a streak.
fn map_mirrored(
  edit frame: Frame,
  sky: Sky,
  lamps: gpu.Buffer<Lamp>,
  figures: gpu.Buffer<Figure>,
) -> Texture {
  frame.render_to_texture(map_width, map_height, transparent, (edit pass) => {
    pass.camera = lit_area
    pass.draw_quads(
      lamps,
      :add,
      lamp => Quad.rectangle(lamp.at + vec2(0, lamp.reach * 0.25), vec2(0.6, 1.6) * lamp.reach, 0),
      (dot, lamp) => lamp.color.with_alpha(falloff(dot.uv, 9) * sky.lamps),
    )
    pass.draw_quads(
      figures,
      :add,
      figure => Quad.rectangle(figure.at + vec2(0, 0.8), vec2(1.8, 3.2) * figure.bloom, 0),
      (dot, figure) => figure.color.with_alpha(falloff(dot.uv, 3) * 0.17),
    )
  })
}

fn falloff(uv: Vec2, steepness: F32) -> F32 {
  out = (uv * 2 - 1).length()
  exp(-out * out * steepness) * smoothstep(1, 0.7, out)
}

pub fn Light.at(self, point: Vec2) -> Rgb { @falling.sample(on_map(point)).rgb() }

pub fn Light.reflection_at(self, point: Vec2) -> Rgb { @mirrored.sample(on_map(point)).rgb() }

pub fn Light.rain_at(self, point: Vec2) -> F32 { @rain.sample(on_map(point)).r }

fn on_map(point: Vec2) -> Vec2 { (point - lit_area.top_left) / lit_area.size }

// How much of a pixel is inside a shape whose edge is this far away.
pub fn Light.inside(self, distance: F32) -> F32 {
  smoothstep(@pixel * 0.7, -@pixel * 0.7, distance)
}
