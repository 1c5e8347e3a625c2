// Everything that's built or planted, and never moves.
import gpu
import graphics { RenderPass }
import shading { Rgb, Rgba, Vec2, black, smoothstep, srgb, vec2, white }
import ../meters { Outline }
import ../rules/geometry { Shape }
import ../rules/plan { Exit }
import ./gardens
import ./light { Light, lamp_posts, shadow_slant }
import ./paint
import ./roofs

type Kind = fountain | flower_bed | awning | arcade | gate | house | tree | lamp_post

// `height` only sets the length of its shadow.
data Fixture { kind: Kind, outline: Outline, height: F32, color: Rgb = white }

// People are drawn over the low things, and under the high ones.
pub type Town { low: gpu.Buffer<Fixture>, high: gpu.Buffer<Fixture> }

const awning_colors = [srgb(0x2c7d62), srgb(0xa83a44), srgb(0x34589c)]

pub fn Town.new() -> Town {
  low = fixtures(:fountain, [plan.fountain], 2) + fixtures(:flower_bed, plan.flower_beds, 2)
  var high = fixtures(:awning, plan.awnings, 2)
  for k in 0..high.size { high[k].color = awning_colors[k % awning_colors.size] }
  high += fixtures(:arcade, plan.arcades, 1)
  high += Exit.all.map(gate)
  high += roofs.houses().map(outline => Fixture { kind: :house, outline, height: 7 })
  high += plan.trees.map(planter => circle(:tree, meters.point(planter.center), 2.8))
  high += lamp_posts().map(at => circle(:lamp_post, at, 0.3))
  Town { low: gpu.Buffer.of(low), high: gpu.Buffer.of(high) }
}

fn fixtures(kind: Kind, shapes: [Shape], height: F32) -> List<Fixture> {
  shapes.map(shape => Fixture { kind, outline: meters.outline(shape), height })
}

fn circle(kind: Kind, center: Vec2, radius: F32) -> Fixture {
  Fixture { kind, outline: Outline { center, half_size: Vec2.zero(), rounding: radius }, height: 5 }
}

// A gate's roof covers the place where people leave, so that nobody is seen to vanish.
fn gate(exit: Exit) -> Fixture {
  half_size = vec2(meters.length(exit.half_width), meters.length(exit.half_depth))
  outline = Outline { center: meters.point(exit.gate()), half_size, rounding: 0.6 }
  Fixture { kind: :gate, outline, height: 4, color: paint.color_of(exit) }
}

pub fn Town.draw_low(self, edit pass: RenderPass, light: Light) {
  draw_shadows(edit pass, @low)
  draw_shadows(edit pass, @high)
  draw_fixtures(edit pass, @low, light)
}

pub fn Town.draw_high(self, edit pass: RenderPass, light: Light) {
  draw_fixtures(edit pass, @high, light)
}

fn draw_shadows(edit pass: RenderPass, all: gpu.Buffer<Fixture>) {
  pass.draw_quads(
    all,
    :alpha,
    fixture => paint.quad_around(fixture.outline, fixture.height * 0.3),
    (dot, fixture) => {
      distance = fixture.outline.distance(dot.position_2d() - shadow_slant * fixture.height)
      black.with_alpha(
        smoothstep(0.15, -0.15, distance / fixture.height) * (0.2 + fixture.height * 0.05)
      )
    },
  )
}

fn draw_fixtures(edit pass: RenderPass, all: gpu.Buffer<Fixture>, light: Light) {
  pass.draw_quads(
    all,
    :alpha,
    fixture => paint.quad_around(
      fixture.outline,
      if fixture.kind == :lamp_post { 1.5 } else { 0.3 },
    ),
    (dot, fixture) => fixture.color_at(dot.position_2d(), light),
  )
}

fn Fixture.color_at(self, at: Vec2, light: Light) -> Rgba {
  match @kind {
    :fountain => gardens.fountain(@outline, at, light)
    :flower_bed => gardens.flower_bed(@outline, at, light)
    :tree => gardens.tree(@outline, at, light)
    :lamp_post => gardens.lamp_post(@outline, at, light)
    :awning => roofs.awning(@outline, @color, at, light)
    :arcade => roofs.arcade(@outline, at, light)
    :gate => roofs.gate(@outline, @color, at, light)
    :house => roofs.house(@outline, at, light)
  }
}
