// A map of the effort that it takes to reach one exit from anywhere. People walk downhill on it.
// waypoints.stet says what efforts and rates are.
import shading { Vec2, abs, sqrt, vec2 }
import ../meters
import ../rules/geometry { Spot }
import ./waypoints { Leg, Stop, Waypoints }

const cell_millimeters = 500
const cell_width = meters.length(cell_millimeters)
pub const columns = geometry.width / cell_millimeters
pub const rows = geometry.depth / cell_millimeters
pub const cell_count = columns * rows

// No way that's open takes this much effort, however it winds.
const longest_open_way: F32 = 10_000

// A solid thing is costly but not impossible to cross, so those whose way is barred still have a
// route, and queue at the barricade. One cell of it outweighs any way round.
pub const solid_rate = 2 * longest_open_way / cell_width

// What a cell or a stop starts with. It's more than any way takes, even through solid things.
const not_yet_known: F32 = 1e9

// `by_way_of` adds at least 1/√2 of a cell's own effort to its best neighbor's. So a sweep can skip
// the square root where even this much, which is a little less, would be no better.
const least_share_added: F32 = 0.7

// A way is much better if it takes less than this share of the effort. Smaller gains mostly smooth
// a route that's known already, which isn't worth the time of another sweep.
const much_better: F32 = 0.9

// In meters. It's more than the walk to a waypoint from anywhere in its cell, so whoever is led to
// that cell finds it better to go on than to stay.
const across_a_cell: F32 = 0.8

// In meters. Someone on open ground only turns off it for a waypoint that's this near.
const turning_off: F32 = 1.5

// `to_go` has the effort from each cell, and `stops` from each waypoint that there was at the time.
// `turnings` are the stops that are worth leaving open ground for, since a passage leads on.
pub type RouteMap { to_go: List<F32>, stops: List<Stop>, turnings: List<Stop> }
  where to_go.size == cell_count

pub fn cell_of(spot: Spot) -> Int {
  spot.y / cell_millimeters * columns + spot.x / cell_millimeters
}

pub fn middle_of(cell: Int) -> Vec2 {
  (vec2(F32(cell % columns), F32(cell / columns)) + 0.5) * cell_width
}

// A waypoint for a new map.
pub fn new_stop(at: Spot, rate: F32) -> Stop { Stop { at, to_go: not_yet_known, rate } }

// `rates` has one for each cell. This is the fast sweeping method, whose routes run at any angle. A
// sweep settles those that head one way, and two rounds are enough for the square's own bends.
// Stalls can make any number more, so it goes on while it finds much better ways.
pub fn RouteMap.toward(
  gate: Spot,
  rates: [F32],
  take stops: List<Stop> = [],
  passages: [Leg] = [],
) -> RouteMap {
  require rates.size == cell_count

  crossing = rates.map(rate => rate * cell_width)
  var to_go = List.filled(cell_count, not_yet_known), turn = 0, is_improving = true
  to_go[cell_of(gate)] = 0
  while turn < 8 or is_improving {
    is_improving = sweep(edit to_go, crossing, turn % 2 == 0, turn % 4 < 2)
    if thread(edit to_go, rates, edit stops, passages) { is_improving = true }
    turn += 1
  }

  turnings = stops.filter(stop => stop.to_go < lesser(to_go[cell_of(stop.at)], longest_open_way))
  RouteMap { to_go, stops, turnings }
}

// `crossing` has the effort of crossing each cell. Returns whether it found a much better way from
// anywhere.
fn sweep(edit to_go: [F32], crossing: [F32], is_eastward: Bool, is_southward: Bool) -> Bool {
  var is_improving = false
  for row in 1..rows - 1 {
    start = (if is_southward { row } else { rows - 1 - row }) * columns
    for column in 1..columns - 1 {
      cell = start + (if is_eastward { column } else { columns - 1 - column })
      across = lesser(to_go[cell - 1], to_go[cell + 1])
      down = lesser(to_go[cell - columns], to_go[cell + columns])
      if lesser(across, down) + crossing[cell] * least_share_added < to_go[cell] {
        if lower(edit to_go[cell], by_way_of(across, down, crossing[cell])) { is_improving = true }
      }
    }
  }

  is_improving
}

// The same for the ways that turn off open ground at one waypoint, and come back to it at another.
fn thread(edit to_go: [F32], rates: [F32], edit stops: [Stop], passages: [Leg]) -> Bool {
  for edit stop in stops {
    cell = cell_of(stop.at)
    if rates[cell] < solid_rate { stop.to_go = lesser(stop.to_go, to_go[cell]) }
  }

  waypoints.settle(edit stops, passages)
  var is_improving = false
  for stop in stops {
    cell = cell_of(stop.at)
    if rates[cell] >= solid_rate or stop.to_go >= longest_open_way { continue }
    if lower(edit to_go[cell], stop.effort_after(across_a_cell)) { is_improving = true }
  }

  is_improving
}

// Keeps the lesser of two efforts, and returns whether the new one is much better.
fn lower(edit to_go: F32, other: F32) -> Bool {
  is_much_better = other < to_go * much_better
  to_go = lesser(to_go, other)
  is_much_better
}

// The effort from a cell, given that from its best neighbor on each axis and that of crossing it.
fn by_way_of(across: F32, down: F32, effort: F32) -> F32 {
  gap = abs(across - down)
  if gap >= effort { return lesser(across, down) + effort }
  (across + down + sqrt(2 * effort * effort - gap * gap)) / 2
}

// This is quicker than `min`, which has to allow for NaNs.
fn lesser(a: F32, b: F32) -> F32 {
  if a < b { a } else { b }
}

pub fn RouteMap.direction_at(self, spot: Spot) -> Vec2 {
  cell = inner_cell_of(spot)
  vec2(@downhill(cell, 1), @downhill(cell, columns)).normalize_or_zero()
}

// Whether there's a way to the gate. Someone who brushes a wall may be in a cell that counts as
// solid, so this looks at those beside it too.
pub fn RouteMap.is_open_from(self, spot: Spot) -> Bool {
  [0, -1, 1, -columns, columns].any(
    stride => @to_go[inner_cell_of(spot) + stride] < longest_open_way
  )
}

// The nearest cell that has a neighbor on every side.
fn inner_cell_of(spot: Spot) -> Int {
  (spot.y / cell_millimeters).clamp(1, rows - 2) * columns
    + (spot.x / cell_millimeters).clamp(1, columns - 2)
}

// Only the lower neighbor counts, so a wall on the other side doesn't throw the direction off.
fn RouteMap.downhill(self, cell: Int, stride: Int) -> F32 {
  (before, here, after) = (@to_go[cell - stride], @to_go[cell], @to_go[cell + stride])
  if before < after { -max(here - before, 0) } else { max(here - after, 0) }
}

// The waypoint to make for, if that's a better way to the gate than from cell to cell.
pub fn RouteMap.waypoint_from(self, spot: Spot, last: Spot?, around: Waypoints) -> Spot? {
  here = Stop { at: spot, to_go: lesser(@to_go[cell_of(spot)], longest_open_way) }
  (best, _) = if last is none and here.to_go < longest_open_way {
    around.best_way(here, @turnings, last, within: turning_off)
  } else {
    around.best_way(here, @stops, last)
  }

  if best == spot { none } else { best }
}
