// The market stalls: striped tents, with a string of bulbs round the edge.
import gpu
import graphics { RenderPass }
import shading { Rgb, Rgba, Vec2, black, mix, rgb, sign, smoothstep, srgb, vec2 }
import ../life/market { canopy_over, overhang }
import ../meters { Outline }
import ./light { Lamp, Light, lamplight }
import ./paint { from_seam }

const stripe_colors = [
  srgb(0xd9622b), srgb(0x2f8f5b), srgb(0x7a4fc0), srgb(0xc23350), srgb(0x1f7f9c),
]

data Stall { canopy: Outline, color: Rgb }

pub fn lamp_of(counter: Outline) -> Lamp {
  Lamp { at: counter.center + vec2(0, 1), color: lamplight * 0.7, reach: 8 }
}

pub fn draw(edit pass: RenderPass, counters: [Outline], light: Light) {
  stalls = List.filled_by(counters.size, k => Stall {
    canopy: canopy_over(counters[k]),
    color: stripe_colors[k % stripe_colors.size],
  })

  pass.draw_quads(
    gpu.Buffer.of(stalls),
    :premultiplied,
    stall => paint.quad_around(stall.canopy, 1.2),
    (dot, stall) => stall.color_at(dot.position_2d(), light),
  )
}

fn Stall.color_at(self, at: Vec2, light: Light) -> Rgba {
  slope = paint.slope_at(@canopy, at)
  stripe = light.inside((from_seam(slope.run / 0.9) - 0.25) * 0.9)
  scallop = from_seam(slope.run / 0.45).powi(2) * 0.6
  bulb =
    light.inside(vec2(from_seam(slope.run / 0.9 + 0.5) * 0.9, slope.rise - 0.25).length() - 0.07)
  cloth = @color.mix(rgb(0.75, 0.7, 0.6), stripe) * (0.6 + slope.facing * 0.22)
    * light.at(at).min(rgb(1.2, 1.1, 1))

  // The overhang is thin enough to show the people under it.
  opacity = max(mix(0.55, 1, light.inside(overhang - slope.rise)), bulb)
  shadow =
    smoothstep(0.5, -0.3, @canopy.distance(at - vec2(0.3, 0.45))) * light.inside(slope.rise) * 0.5
  black.with_alpha(shadow).mix(
    cloth.mix(lamplight * (0.8 + light.sky.lamps * 2), bulb).opaque(),
    light.inside(scallop - slope.rise) * opacity,
  )
}
