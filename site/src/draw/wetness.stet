// How dry each patch of the pavement is. It's kept on the GPU, and builds up from frame to frame.
// Red is the streak that an umbrella has just left, and green is where the stone has dried out.
import gpu
import graphics { Frame, Texture }
import shading { Camera2d, Quad, Vec2, noise, rgb, saturate, smoothstep, vec2 }
import ../life/steering { canopy_radius }
import ../life/world { tick_seconds }
import ../meters
import ../rules/geometry
import ../scene { Figure, Scene }
import ./light { Light }
import ./paint

const paved_area = Camera2d {
  top_left: Vec2.zero(),
  size: vec2(meters.length(geometry.width), meters.length(geometry.depth)),
}

// Moves it on by the ticks that have passed since the last frame.
pub fn update(
  edit frame: Frame,
  figures: gpu.Buffer<Figure>,
  scene: Scene,
  light: Light,
  ticks: F32,
) -> Texture {
  seconds = ticks * tick_seconds

  // A trial starts on a pavement of its own, so the everyday one is kept as it was.
  layer = if scene.is_trial { 1 } else { 0 }
  kept: F32 = if scene.is_trial and scene.time <= seconds { 0 } else { 1 }
  frame.render_to_persistent_texture(layer, 1152, 552, (edit pass, before) => {
    pass.camera = paved_area
    pass.fill(dot => {
      (was, rain) = (before.load(dot.column(), dot.row()), light.rain_at(dot.position_2d()))
      streak = was.r * kept - (0.15 + rain * 0.12) * seconds
      rgb(saturate(streak), saturate(was.g * kept + (0.07 - rain * 0.6) * seconds), 0)
    })

    pass.draw_quads(
      figures,
      :max,
      figure => Quad.stroke(figure.place(ticks + 0.1), figure.at, figure.bloom * canopy_radius),
      (dot, figure) => rgb(swept_by(figure, ticks, dot.position_2d()), 0, 0).opaque(),
    )
    pass.draw_quads(
      gpu.Buffer.of(scene.roofs),
      :max,
      cover => paint.quad_around(cover, 0.3),
      (dot, cover) => rgb(0, smoothstep(0.3, -0.3, cover.distance(dot.position_2d())), 0).opaque(),
    )
  })
}

// How squarely a canopy has passed over a point in the last few ticks.
fn swept_by(figure: Figure, ticks: F32, at: Vec2) -> F32 {
  path = figure.last_step * -ticks
  along = saturate((at - figure.at).dot(path) / (path.length_squared() + 1e-6))
  smoothstep(
    0.85,
    0.25,
    (at - figure.at - path * along).length() / (canopy_radius * figure.bloom + 0.001),
  )
}

// From 0 for dry to 1 for wet. Stone dries in blotches.
pub fn level_at(dryness: Texture, at: Vec2) -> F32 {
  here = dryness.sample(at / paved_area.size)
  blotch = noise(at * 0.5) * 0.5 + noise(at * 2.7) * 0.2
  1 - max(here.r * here.r * 0.42, smoothstep(blotch, blotch + 0.3, here.g) * 0.7)
}
