// The canopies, which twirl as they bloom, and shrink to a star as they fold.
import gpu
import graphics { RenderPass }
import math { tau }
import shading {
  Quad, Rgb, Rgba, Vec2, abs, black, direction, floor, fract, mix, rgb, sin, smoothstep, step, vec2,
}
import ../life/steering { canopy_radius }
import ../scene { Figure }
import ./light { Light, shadow_slant }
import ./paint { from_seam }

const panels = 8

pub fn draw(edit pass: RenderPass, figures: gpu.Buffer<Figure>, light: Light, lag: F32) {
  pass.draw_quads(
    figures,
    :premultiplied,
    figure => Quad.square(figure.place(lag), figure.bloom * canopy_radius * 1.8),
    (dot, figure) => color_at(figure, dot.position_2d() - figure.place(lag), light),
  )
}

fn color_at(figure: Figure, offset: Vec2, light: Light) -> Rgba {
  radius = canopy_radius * max(figure.bloom, 0.01)
  twirl = figure.luck * 40 + figure.bloom * 1.3 + sin(figure.walked * 0.8) * 0.2
  around = (offset.y.atan2(offset.x + 0.0001) - twirl) / tau * panels
  out = offset.length() / radius

  // The cloth sags between the ribs, and more so while it's slack.
  sag = sin(fract(around) * tau / 2) * mix(0.55, 0.09, figure.bloom)
  slope = direction((floor(around) + 0.5) / panels * tau + twirl).dot(vec2(-0.6, -0.8))
  rib = light.inside(from_seam(around) * offset.length() * 0.8 - 0.004)
  shade = (0.88 + slope * (0.12 + out * 0.22) - out * out * 0.12) * (1 - rib * 0.22)
  cloth =
    pattern(figure, around, out).mix(rgb(0.05, 0.04, 0.04), light.inside(offset.length() - 0.03))
  lit = cloth * shade * (light.at(figure.at) * 0.55 + 0.48)

  shadow = smoothstep(1.3, 0.6, (offset - shadow_slant * radius * 2).length() / radius) * 0.55
  black.with_alpha(shadow).mix(lit.opaque(), light.inside(offset.length() - radius * (1 - sag)))
}

// Most are plain, in some shade of their exit's color. The rest have pale panels or a band.
fn pattern(figure: Figure, around: F32, out: F32) -> Rgb {
  style = fract(figure.luck * 113)
  pale = if style < 0.14 {
    step(0.5, fract(around / 2))
  } else if style < 0.28 {
    smoothstep(0.11, 0.07, abs(out - 0.68))
  } else {
    fract(figure.luck * 59).powi(3) * 0.12
  }

  (figure.color * (0.7 + fract(figure.luck * 271) * 0.4)).mix(rgb(1, 0.95, 0.88), pale * 0.85)
}
