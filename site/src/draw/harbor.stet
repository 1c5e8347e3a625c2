// The water, the edge of the quay and the jetties.
import shading { Rgb, Vec2, abs, floor, noise, rgb, sin, smoothstep, vec2 }
import ../meters { box_distance }
import ../rules/geometry
import ../rules/plan
import ./light { Light }
import ./paint { from_seam, hash }

pub const quay_edge = meters.length(plan.quay_edge)

const jetty_half_size =
  vec2(meters.length(plan.jetty_half_width), meters.length(geometry.depth - plan.quay_edge) / 2)

const jetty_middles: List<F32> = plan.jetties.map(x => meters.length(x))

// Lays the harbor over the pavement's color.
pub fn color_at(at: Vec2, light: Light, pavement: Rgb, wetness: F32) -> Rgb {
  to_jetty = distance_to_jetty(at)
  to_shore = min(at.y - quay_edge, to_jetty)
  kerb = rgb(0.3, 0.29, 0.27) * (0.8 + hash(vec2(floor(at.x / 1.4), 0)) * 0.3) * light.at(at)
  pavement
    .mix(kerb, light.inside(quay_edge - 0.45 - at.y))
    .mix(water(at, light, to_shore), light.inside(quay_edge - at.y))
    .mix(planks(at, light, to_jetty, wetness), light.inside(to_jetty))
}

fn distance_to_jetty(at: Vec2) -> F32 {
  var nearest: F32 = 1000
  for x in jetty_middles { nearest = min(nearest, abs(at.x - x)) }
  box_distance(
    vec2(nearest, at.y - quay_edge - jetty_half_size.y + 0.25),
    jetty_half_size + vec2(0, 0.25),
  )
}

fn planks(at: Vec2, light: Light, to_edge: F32, wetness: F32) -> Rgb {
  plank = at.y / 0.4
  gap = light.inside(from_seam(plank) * 0.4 - 0.02)
  wood = rgb(0.36, 0.24, 0.14) * (0.8 + hash(vec2(floor(plank), floor(at.x / 11))) * 0.4)
  deck = wood * (1 - gap * 0.5) * (1 - wetness * 0.65)
  deck.mix(rgb(0.6, 0.42, 0.08), light.inside(-to_edge - 0.12)) * light.at(at)
}

fn water(at: Vec2, light: Light, to_shore: F32) -> Rgb {
  time = light.time
  swell = noise(at * vec2(0.16, 0.4) + vec2(time * 0.1, time * 0.22))
  chop = noise(at * vec2(0.7, 2.1) + vec2(swell * 2 - time * 0.3, time * 0.6 + swell * 3))
  depths = rgb(0.008, 0.085, 0.095).mix(rgb(0.004, 0.04, 0.075), smoothstep(0, 16, to_shore))
  crests = smoothstep(0.55, 0.95, chop * 0.6 + swell * 0.45)
  foam = smoothstep(0.55, 0, to_shore - chop * 0.5 + sin(time * 1.3 + at.x * 0.4) * 0.12 + 0.2)
  mirrored = light.reflection_at(at + vec2(chop - 0.5, swell - 0.5) * 2.5) * (0.15 + chop * chop)

  (depths * (0.75 + swell * 0.5) + rgb(0.1, 0.14, 0.15) * foam) * light.at(at)
    + light.sky.color * rgb(0.04, 0.075, 0.1) * crests
    + mirrored * 0.7
}
