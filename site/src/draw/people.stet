// People from above: a head, a pair of shoulders, feet that swing out in turn, and perhaps a furled
// umbrella.
import gpu
import graphics { RenderPass }
import shading { Quad, Rgba, Vec2, fract, rgb, sign, sin, smoothstep, vec2, white }
import ../meters { box_distance }
import ../scene { Figure }
import ./light { Light, shadow_slant }
import ./paint

// `lag` is how far the picture is behind the latest tick, from 0 to 1 of a tick.
pub fn draw(edit pass: RenderPass, figures: gpu.Buffer<Figure>, light: Light, lag: F32) {
  pass.draw_quads(
    figures,
    :premultiplied,
    figure => Quad.square(figure.place(lag), 0.55),
    (dot, figure) => color_at(figure, dot.position_2d() - figure.place(lag), light),
  )
}

fn color_at(figure: Figure, offset: Vec2, light: Light) -> Rgba {
  (ahead, aside) = (offset.dot(figure.facing), offset.dot(figure.facing.perpendicular()))
  swing = figure.swing()
  shoulders = vec2((ahead + aside * swing * 0.3) * 1.65, aside).length() - 0.25
  foot = vec2((ahead - sign(aside) * swing * 0.2) * 0.55, aside.abs() - 0.08).length() - 0.06
  head = vec2(ahead - 0.03, aside).length() - 0.1
  furled = box_distance(vec2(ahead - swing * 0.1 - 0.08, aside + 0.27), vec2(0.2, 0)) - 0.035

  lit = light.at(figure.at) * 0.8 + 0.4
  coat = paint.coat_color(figure.luck) * (0.7 - shoulders * 3)
  shadow = smoothstep(0.36, 0.08, (offset - shadow_slant * 0.8).length()) * 0.45

  // Most of a guest is hidden by the canopy, so a glow marks the shoulder that sticks out.
  glow = if figure.is_guest { smoothstep(0.52, 0.15, offset.length()) * 0.55 } else { 0 }
  (rgb(1, 0.85, 0.55) * glow).with_alpha(shadow)
    .mix((rgb(0.03, 0.03, 0.04) * lit).opaque(), light.inside(foot))
    .mix((figure.color * lit).opaque(), if figure.is_furled { light.inside(furled) } else { 0 })
    .mix((coat * lit).opaque(), light.inside(shoulders))
    .mix((paint.hair_color(fract(figure.luck * 37)) * lit).opaque(), light.inside(head))
}

// The ring round whoever is followed goes over the roofs, so that they can't be lost under one.
pub fn draw_ring(edit pass: RenderPass, figures: gpu.Buffer<Figure>, light: Light, lag: F32) {
  pass.draw_quads(
    figures,
    :alpha,
    figure => Quad.square(figure.place(lag), if figure.is_followed { 1.3 } else { 0 }),
    (dot, figure) => {
      out = (dot.position_2d() - figure.place(lag)).length()
      white.with_alpha(light.inside((out - 0.95).abs() - 0.02 - light.pixel))
    },
  )
}
