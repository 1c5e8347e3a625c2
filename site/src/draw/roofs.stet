// The roofs of houses, gates, awnings and arcades, as a gull sees them.
import shading { Rgb, Rgba, Vec2, abs, floor, mix, noise, rgb, sign, smoothstep, step, vec2 }
import ../meters { Outline, box_distance }
import ../rules/plan
import ./light { Light, lamplight }
import ./paint { Slope, from_seam, hash, slope_at }

// Where `houses` end, and the outskirts begin.
pub const north_edge: F32 = -21

// The town goes on past the edge of the plan, to fill the window.
pub fn houses() -> List<Outline> {
  beyond = [
    Outline { center: vec2(48, north_edge / 2), half_size: vec2(120, -north_edge / 2) },
    Outline { center: vec2(-36, 21), half_size: vec2(36, 21) },
    Outline { center: vec2(132, 21), half_size: vec2(36, 21) },
  ]
  beyond.flat_map(divide) + plan.buildings.flat_map(block => divide(meters.outline(block)))
}

// Cuts a block again and again, until each piece is one house.
fn divide(block: Outline) -> List<Outline> {
  if is_one_house(block) { return [block] }
  (first, second) = cut(block)
  divide(first) + divide(second)
}

fn is_one_house(block: Outline) -> Bool { max(block.half_size.x, block.half_size.y) < 4.8 }

// Cuts a block unevenly across its longer side.
fn cut(block: Outline) -> (Outline, Outline) {
  size = block.half_size
  along = size * (if size.x > size.y { vec2(1, 0) } else { vec2(0, 1) })
  first = along * (0.38 + hash(block.center * 7) * 0.24)
  second = along - first
  (
    Outline { center: block.center - second, half_size: size - second },
    Outline { center: block.center + first, half_size: size - first },
  )
}

// A tall window can see any distance north, so there each pixel finds its own house.
pub fn outskirts(at: Vec2, light: Light) -> Rgb {
  size = vec2(60, -north_edge)
  var block = Outline { center: ((at / size).map(floor) + 0.5) * size, half_size: size / 2 }
  while not is_one_house(block) {
    (first, second) = cut(block)
    block = if first.distance(at) < second.distance(at) { first } else { second }
  }

  house(block, at, light).rgb()
}

// A hipped roof of clay or slate, with a chimney, and a skylight that glows at night.
pub fn house(outline: Outline, at: Vec2, light: Light) -> Rgba {
  (local, luck) = (at - outline.center, hash(outline.center * 13))
  chimney_at = outline.half_size * vec2(luck - 0.5, -0.4)
  chimney = box_distance(local - chimney_at, vec2(0.45, 0.28))
  flue = box_distance(local - chimney_at, vec2(0.3, 0.13))
  shade = smoothstep(0.25, -0.1, box_distance(local - chimney_at - 0.25, vec2(0.45, 0.28)))
  skylight = box_distance(local - outline.half_size * vec2(0.2 - luck * 0.4, 0.62), vec2(0.32, 0.4))
  glass = light.sky.color * rgb(0.1, 0.15, 0.2)
    + lamplight * smoothstep(0, 0.1, light.sky.lamps * 0.7 - luck)
  albedo = (tiles(outline, local, light) * (1 - shade * 0.5))
    .mix(rgb(0.2, 0.16, 0.14), light.inside(chimney))
    .mix(rgb(0.02, 0.02, 0.025), light.inside(min(flue, skylight - 0.08)))
  (albedo * light.sky.color.mix(light.at(at), 0.45)).mix(glass, light.inside(skylight))
    .with_alpha(light.inside(outline.distance(at) - 0.05))
}

fn tiles(outline: Outline, local: Vec2, light: Light) -> Rgb {
  inset = outline.half_size - local.abs()
  Slope { rise, run, facing } = slope_at(outline, outline.center + local)

  clay = rgb(0.12, 0.042, 0.03).mix(rgb(0.12, 0.068, 0.045), hash(outline.center * 5))
  material = clay.mix(rgb(0.035, 0.05, 0.065), step(0.62, hash(outline.center * 3)))
  weathering = 0.7
    + hash(vec2(floor(run / 0.4), floor(rise / 0.4))) * 0.25
    + noise(outline.center + local * 0.6) * 0.3
  course = light.inside(from_seam(rise / 0.4) * 0.4 - 0.025)
  ridge = light.inside(
    min(abs(inset.x - inset.y) * 0.7, min(outline.half_size.x, outline.half_size.y) - rise) - 0.07
  )
  gutter = light.inside(rise - 0.14)
  material * weathering * mix((0.8 + facing * 0.35) * (1 - course * 0.35), 1.4, ridge)
    * (1 - gutter * 0.75)
}

// A ribbed lantern of colored glass.
pub fn gate(outline: Outline, color: Rgb, at: Vec2, light: Light) -> Rgba {
  local = at - outline.center
  edge = outline.distance(at)
  ribs = light.inside(min(min(from_seam(local.x), from_seam(local.y)) - 0.04, -edge - 0.15))
  pane = color * (0.42 + hash(local.map(floor)) * 0.22)
  pane.mix(color * 0.1, ribs).with_alpha(light.inside(edge))
}

// The wet cloth is thin enough to show the people who wait under it.
pub fn awning(outline: Outline, color: Rgb, at: Vec2, light: Light) -> Rgba {
  stripe = light.inside(from_seam(at.x + 0.25) - 0.25)
  scallop = (0.5 - from_seam(at.x * 2)).powi(2) * 0.7
  droop = smoothstep(0, outline.half_size.y, at.y - outline.center.y)
  cloth = color.mix(rgb(0.62, 0.58, 0.5), stripe) * (1 - droop * 0.35)
  (cloth * light.at(at)).with_alpha(
    light.inside(outline.distance(at + vec2(0, scallop))) * (0.5 + droop * 0.25)
  )
}

pub fn arcade(outline: Outline, at: Vec2, light: Light) -> Rgba {
  (local, edge) = (at - outline.center, outline.distance(at))
  rafter = from_seam((local.y + abs(local.x) * 0.3) / 1.3) * 1.3
  frame = light.inside(min(min(rafter, abs(local.x)) - 0.03, -edge - 0.12))
  glint = smoothstep(0.5, 0.9, noise(vec2(local.x * 0.5 + at.y * 0.6, light.time * 0.1)))
  color = rgb(0.2, 0.55, 0.55).mix(rgb(0.015, 0.09, 0.08), frame) * light.at(at)
  color.with_alpha(light.inside(edge) * max(frame, 0.1 + step(local.x, 0) * 0.08 + glint * 0.12))
}
