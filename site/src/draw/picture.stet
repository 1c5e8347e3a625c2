// Draws a frame, from the ground up.
import browser
import gpu
import graphics { Frame, Texture }
import shading { Camera2d, Rgb, Vec2, black }
import ../scene { Scene }
import ./boats
import ./harbor
import ./light { Light, fixed_lamps }
import ./pavement
import ./people
import ./rain
import ./roofs
import ./stalls
import ./town { Town }
import ./umbrellas
import ./walkways
import ./wetness

// What's kept on the GPU from one frame to the next.
pub type Picture { town: Town }

pub fn Picture.new() -> Picture { Picture { town: Town() } }

// `ticks` have passed since the last frame, and this one shows the moment `lag` ticks before the
// scene.
pub fn Picture.draw(
  self,
  canvas: HTMLCanvasElement,
  camera: Camera2d,
  scene: Scene,
  chosen_walkway: Size?,
  ticks: Int,
  lag: F32,
) {
  var frame = Frame.new(canvas)
  pixel = camera.size.y / F32(frame.height)
  lamps =
    fixed_lamps() + scene.boats.flat_map(boats.deck_lamps) + scene.counters.map(stalls.lamp_of)
  figures = gpu.Buffer.of(scene.figures)
  light = Light(edit frame, scene, lamps, figures, pixel)
  dryness = wetness.update(edit frame, figures, scene, light, F32(ticks))
  frame.render_to_screen(black, (edit pass) => {
    pass.camera = camera
    pass.fill(dot => ground_color(dot.position_2d(), light, dryness))
    @town.draw_low(edit pass, light)
    people.draw(edit pass, figures, light, lag)
    umbrellas.draw(edit pass, figures, light, lag)
    boats.draw(edit pass, gpu.Buffer.of(scene.boats), light)
    stalls.draw(edit pass, scene.counters, light)
    walkways.draw(edit pass, scene.walkways, chosen_walkway, light)
    @town.draw_high(edit pass, light)
    people.draw_ring(edit pass, figures, light, lag)
    rain.draw(edit pass, gpu.Buffer.of(scene.showers), light)
  })
}

fn ground_color(at: Vec2, light: Light, dryness: Texture) -> Rgb {
  if at.y < roofs.north_edge { return roofs.outskirts(at, light) }
  wet = wetness.level_at(dryness, at)
  paved = pavement.color_at(at, light, wet)
  surface = if at.y < harbor.quay_edge - 1 { paved } else { harbor.color_at(at, light, paved, wet) }
  surface + (light.at(at) * 0.16 + light.reflection_at(at)) * rain.ripples(at, light)
}
