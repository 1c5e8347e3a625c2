// The ferries, which are the same at both ends, and their wakes.
import gpu
import graphics { RenderPass }
import shading {
  Quad, Rgb, Rgba, Vec2, abs, black, direction, floor, fract, noise, rgb, saturate, sign,
  smoothstep, step, vec2,
}
import ../life/ferry { half_size }
import ../meters { box_distance }
import ../scene { Boat }
import ./light { Lamp, Light, lamplight }
import ./paint { from_seam, hash }

pub fn draw(edit pass: RenderPass, boats: gpu.Buffer<Boat>, light: Light) {
  pass.draw_quads(
    boats,
    :alpha,
    boat => Quad.rectangle(boat.center, vec2(40 + abs(boat.speed) * 70, 18), boat.angle),
    (dot, boat) => wake(boat, dot.position_2d(), light),
  )
  pass.draw_quads(
    boats,
    :alpha,
    boat => Quad.rectangle(boat.center, half_size * 2 + 4, boat.angle),
    (dot, boat) => hull(boat, dot.position_2d(), light),
  )
}

pub fn deck_lamps(boat: Boat) -> List<Lamp> {
  List.filled_by(5, k => Lamp {
    at: boat.center + vec2(F32(k - 2) * 6.5, 2.5).rotate(direction(boat.angle)),
    color: lamplight * 0.55,
    reach: 9,
  })
}

fn on_deck(boat: Boat, at: Vec2) -> Vec2 { (at - boat.center).rotate(direction(-boat.angle)) }

// The sides are straight, and each end is half of an ellipse.
fn distance_to_hull(local: Vec2) -> F32 {
  vec2(max(abs(local.x) - half_size.x + 5.5, 0) * half_size.y / 5.5, local.y).length() - half_size.y
}

fn wake(boat: Boat, at: Vec2, light: Light) -> Rgba {
  (local, speed) = (on_deck(boat, at), abs(boat.speed))
  astern = -local.x * sign(boat.speed) - 12
  trail = smoothstep(0, 5, astern) * smoothstep(8 + speed * 34, 4, astern)
    * smoothstep(3.5 + max(astern, 0) * 0.1, 0.5, abs(local.y))
  wash = smoothstep(1.6, 0, distance_to_hull(local))
  churn = noise(at * 1.1 + light.time * 0.4) * 0.6 + noise(at * 3.3 - light.time) * 0.4
  foam = smoothstep(0.1, 0.7, max(trail, wash) * churn * saturate(speed * 5))
  (rgb(0.55, 0.72, 0.75) * light.at(at)).with_alpha(foam * 0.8)
}

fn hull(boat: Boat, at: Vec2, light: Light) -> Rgba {
  local = on_deck(boat, at)
  edge = distance_to_hull(local)
  livery = if boat.is_west { rgb(0.75, 0.2, 0.025) } else { rgb(0.025, 0.2, 0.42) }

  // People come ashore from under a porch at each jetty.
  porch = box_distance(
    vec2(min(abs(local.x), abs(abs(local.x) - 11)), local.y + 3.4),
    vec2(1.9, 0.5),
  ) - 0.2
  albedo = cabin(local, livery, deck(local, boat.load, light), light)
    .mix(rgb(0.6, 0.6, 0.58), light.inside(-edge - 0.45))
    .mix(livery, light.inside(-edge - 0.3))
    .mix(livery * (0.55 + from_seam(local.x * 2) * 0.6), light.inside(porch))
  shadow = black.with_alpha(smoothstep(0.9, -0.4, distance_to_hull(local - vec2(0.5, 0.7))) * 0.7)
  shadow.mix((albedo * light.at(at)).opaque(), light.inside(edge))
}

// The passengers press toward the quay, so the deck clears from its far side and its ends.
fn deck(local: Vec2, load: F32, light: Light) -> Rgb {
  boards = rgb(0.07, 0.05, 0.04) * (1 - light.inside(from_seam(local.y * 3) / 3 - 0.015) * 0.4)
  in_rows = local * 1.8 + vec2(floor(local.y * 1.8) * 0.5, 0)
  place = in_rows.map(floor)
  turn = (place.y + 7) / 14 * 0.45 + abs(place.x - place.y * 0.5) / 32 * 0.35 + hash(place) * 0.2
  offset = (in_rows.map(fract) - 0.4 - vec2(hash(place + 3), hash(place + 8)) * 0.2) / 1.8
  is_aboard = step(turn + 0.001, load)
  boards
    .mix(
      paint.coat_color(hash(place + 21)),
      light.inside((offset * vec2(1, 1.4)).length() - 0.22) * is_aboard,
    )
    .mix(paint.hair_color(hash(place + 5)), light.inside(offset.length() - 0.1) * is_aboard)
}

// The saloon's roof has a wheelhouse at each end, rows of skylights and life rafts, and a funnel.
fn cabin(local: Vec2, livery: Rgb, under: Rgb, light: Light) -> Rgb {
  mirrored = local.abs()
  roof = box_distance(local, vec2(10.5, 0.7)) - 1.1
  wheelhouse = box_distance(mirrored - vec2(10.2, 0), vec2(0.6, 1.9)) - 0.4
  skylights = max(
    box_distance(vec2(from_seam(local.x / 1.4) * 1.4, local.y), vec2(0.5, 0.45)),
    abs(mirrored.x - 5.6) - 2,
  )
  rafts = max(
    box_distance(vec2(from_seam(local.x / 1.4) * 1.4, mirrored.y - 1.3), vec2(0.25, 0)) - 0.18,
    abs(mirrored.x - 5.6) - 2,
  )
  funnel = box_distance(local, vec2(1.1, 0)) - 1.05
  white_paint = rgb(0.5, 0.52, 0.52) * (1 - local.y * 0.07)
  (under * (0.4 + smoothstep(0, 0.7, min(roof, wheelhouse)) * 0.6))
    .mix(
      white_paint * (0.55 + smoothstep(0, 0.6, min(funnel, wheelhouse)) * 0.35),
      light.inside(roof),
    )
    .mix(rgb(0.04, 0.1, 0.14).mix(lamplight * 2, light.sky.lamps), light.inside(skylights))
    .mix(rgb(0.8, 0.25, 0.04), light.inside(rafts))
    .mix(rgb(0.02, 0.05, 0.08), light.inside(wheelhouse))
    .mix(white_paint * 1.2, light.inside(wheelhouse + 0.2))
    .mix(livery, light.inside(funnel))
    .mix(rgb(0.015, 0.015, 0.02), light.inside(funnel + 0.45))
}
