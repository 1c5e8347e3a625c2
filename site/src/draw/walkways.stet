// The walkways: vaults of glass in a bright frame, with a wheel at each corner and a grip to drag
// them by.
import gpu
import graphics { RenderPass }
import shading { Rgb, Rgba, Vec2, abs, black, noise, rgb, smoothstep, srgb, vec2 }
import ../meters { Outline, box_distance }
import ./light { Light }
import ./paint { from_seam }

const plain_frame = srgb(0xdfe6f2)
const chosen_frame = srgb(0xffc531)

data Walkway { roof: Outline, frame: Rgb }

// `chosen` is the one that Turn would turn.
pub fn draw(edit pass: RenderPass, roofs: [Outline], chosen: Size?, light: Light) {
  walkways = List.filled_by(roofs.size, k => Walkway {
    roof: roofs[k],
    frame: if chosen == k { chosen_frame } else { plain_frame },
  })

  pass.draw_quads(
    gpu.Buffer.of(walkways),
    :premultiplied,
    walkway => paint.quad_around(walkway.roof, 0.8),
    (dot, walkway) => walkway.color_at(dot.position_2d(), light),
  )
}

fn Walkway.color_at(self, at: Vec2, light: Light) -> Rgba {
  (local, edge) = (at - @roof.center, @roof.distance(at))

  // Whichever way it's turned, x goes across it and y along it.
  turned = if @roof.half_size.x > @roof.half_size.y { vec2(local.y, local.x) } else { local }
  rail = max(edge, -edge - 0.14 - light.pixel * 0.5)
  rib = max(from_seam(turned.y / 2.4 + 0.5) * 2.4 - 0.025, edge)
  wheel = box_distance(turned.abs() - vec2(1.85, 5.4), vec2(0.15, 0.25)) - 0.15
  sheen = smoothstep(0.9, 0, abs(turned.x + 0.7)) * noise(at * 0.4 + light.time * 0.1)
  glass = (rgb(0.45, 0.6, 1) * light.at(at)).opaque()

  // The frame is painted to catch any light, so that it can be found at night.
  metal = (@frame * (light.at(at).min(rgb(1, 1, 1)) * 0.5 + 0.45)).opaque()
  black.with_alpha(smoothstep(0.35, 0, abs(@roof.distance(at - vec2(0.2, 0.3)))) * 0.3)
    .mix(glass, light.inside(edge) * (0.07 + sheen * 0.14))
    .mix(metal, light.inside(rib) * 0.5)
    .mix(rgb(0.01, 0.01, 0.015).opaque(), light.inside(wheel))
    .mix(metal, light.inside(min(rail, distance_to_grip(local))))
}

// Four arrows, which point outward.
fn distance_to_grip(local: Vec2) -> F32 {
  (along, aside) = (max(abs(local.x), abs(local.y)), min(abs(local.x), abs(local.y)))
  head = max((along + aside - 0.95) * 0.7, 0.58 - along)
  min(head, max(aside - 0.06, along - 0.6))
}
