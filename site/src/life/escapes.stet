// The ways out from under the stalls, and from the alleys between them. The route maps are too
// coarse to see an alley, and would lead people through counters that they can't step into. So
// here people go in straight lines, from one waypoint to the next, until they're on open ground.
import math
import shading { Vec2, vec2 }
import ../meters { Outline }
import ../rules/crowd { Person, body_radius }
import ../rules/geometry { Shape, Spot, are_clear_of }
import ../rules/plan { Exit, exit_count }
import ./route_map { cell_count, cell_of, columns }
import ./terrain { Terrain }

// In meters. It's enough to go from any waypoint of a stall to the next, or from under it to any.
const longest_leg: F32 = 6

// How far from a counter the nearest waypoints are, and how near to anything a leg may pass, in
// meters. Steps are rounded, so a leg needs a little to spare when it's begun, or it could be given
// up and taken again for ever.
const hug = meters.length(body_radius + 5)
const first_berth = meters.length(body_radius + 3)
const last_berth = meters.length(body_radius)

// Someone whose middle is this many millimeters from every counter is out of any alley.
const roomy = 550

// Efforts are in meters of walking.
const leg_effort: F32 = 0.05     // For each leg, so that nobody lingers at a waypoint.
const cramped_effort: F32 = 15   // For stopping short of roomy ground.
const trespass_effort: F32 = 20  // For cutting through a counter that only touches them.
const barred_effort: F32 = 200   // For each gate that's out of reach, if their own is.
const impossible: F32 = 1e6

// From a spot to its own cell, which comes first, and to the eight round it.
const round_about: List<Vec2> =
  List.filled_by(9, k => vec2(F32((k + 1) % 3 - 1), F32((k / 3 + 1) % 3 - 1)) * 0.5)

data Solid { shape: Shape, outline: Outline }
data Leg { from: Size, to: Size, effort: F32 }

// Two cells of the route maps have the same region if open ground joins them to each other and to a
// gate. `to_go` has the effort of getting out from each waypoint, for those bound for each exit.
pub type Escapes {
  counters: List<Shape>,
  solids: List<Solid>,
  regions: List<Exit?>,
  waypoints: List<Spot>,
  to_go: List<List<F32>> = [],
}

pub fn Escapes.new(counters: List<Shape>, terrain: Terrain) -> Escapes {
  solids = (counters + plan.obstacles).map(shape => Solid { shape, outline: meters.outline(shape) })
  waypoints = counters
    .flat_map(counter => waypoints_round(counter) + nooks_round(counter, solids))
    .filter(at => plan.has_space_for(at, body_radius))
  var escapes = Escapes { counters, solids, regions: regions_of(terrain), waypoints }
  legs = escapes.legs()
  escapes.to_go = Exit.all.map(goal => escapes.efforts_toward(goal, legs))
  escapes
}

pub fn Escapes.is_for(self, counters: [Shape]) -> Bool { @counters == counters }

// Two hug each corner, for squeezing round it. The rest stand far enough off that the route maps
// can tell if they're on open ground.
fn waypoints_round(counter: Shape) -> List<Spot> {
  Outline { center, half_size, .. } = meters.outline(counter)
  quarter = [
    half_size + vec2(hug, hug * 0.42),
    half_size + vec2(hug * 0.42, hug),
    half_size + vec2(0.6, 0.6),
    vec2(half_size.x + 0.6, half_size.y / 2),
    vec2(half_size.x / 2, half_size.y + 0.6),
  ]
  meters.quarters.flat_map(
    side => quarter.map(offset => meters.nearest_spot(center + offset * side))
  )
}

// The ends of each stretch of a counter's rim that has standing room. A pocket among the stalls may
// have no other waypoint.
fn nooks_round(counter: Shape, solids: [Solid]) -> List<Spot> {
  outline = meters.outline(counter)
  neighbors = solids.filter(
    solid => solid.shape != counter
      and solid.outline.is_near(outline.center, outline.half_size.x + 2 * hug)
  )
  quarter = quarter_of_rim(outline.half_size)
  var nooks = List<Spot>()
  for side in meters.quarters {
    rim = quarter.map(offset => outline.center + offset * side)
    has_room =
      rim.map(at => neighbors.all(solid => solid.outline.distance(at) >= first_berth + 0.001))
    for k in 1..rim.size {
      if has_room[k] != has_room[k - 1] {
        nooks.push(meters.nearest_spot(rim[if has_room[k] { k } else { k - 1 }]))
      }
    }
  }

  nooks
}

// Points a centimeter apart or less, from the middle of one side round the corner to the next.
fn quarter_of_rim(half_size: Vec2) -> List<Vec2> {
  List.filled_by(200, k => vec2(half_size.x * F32(k) / 200, half_size.y + hug))
    + List.filled_by(40, k => half_size + shading.direction(F32(40 - k) / 160 * math.tau) * hug)
    + List.filled_by(201, k => vec2(half_size.x + hug, half_size.y * F32(200 - k) / 200))
}

// A region is named after the first exit that it leads to.
fn regions_of(terrain: Terrain) -> List<Exit?> {
  var regions: List<Exit?> = List.filled(cell_count, none), ahead = List<Int>()
  for exit in Exit.all {
    ahead.push(cell_of(exit.gate()))
    while ahead.pop() is some(cell) {
      if regions[cell] is not none or terrain.patches[cell].is_blocked() { continue }
      regions[cell] = exit
      if cell % columns > 0 { ahead.push(cell - 1) }
      if cell % columns < columns - 1 { ahead.push(cell + 1) }
      if cell >= columns { ahead.push(cell - columns) }
      if cell < cell_count - columns { ahead.push(cell + columns) }
    }
  }

  regions
}

fn Escapes.legs(self) -> List<Leg> {
  var legs = List<Leg>()
  for from, start in @waypoints {
    for to, end in @waypoints {
      if @effort_between(start, end, first_berth) is some(effort) {
        legs.push(Leg { from, to, effort })
      }
    }
  }

  legs
}

// The effort of walking in a straight line. There's none if that's too far, or if it would come
// within `berth` of anything that it starts clear of.
fn Escapes.effort_between(self, from: Spot, to: Spot, berth: F32) -> F32? {
  (start, end) = (meters.point(from), meters.point(to))
  (middle, length) = (start.mix(end, 0.5), (end - start).length())
  if length > longest_leg { return none }

  var effort = length + leg_effort
  for solid in @solids {
    if not solid.outline.is_near(middle, length / 2 + berth) { continue }
    (gap, first_gap) = (solid.outline.distance_to_line(start, end), solid.outline.distance(start))
    if gap < min(berth, first_gap - 0.0001) and solid.shape.is_clear_of(from, body_radius) {
      return none
    }

    if gap <= 0 and first_gap > 0 { effort += trespass_effort }
  }

  effort
}

fn Escapes.efforts_toward(self, goal: Exit, legs: [Leg]) -> List<F32> {
  var to_go = @waypoints.map(at => @effort_of_stopping(at, goal)), is_settled = false
  while not is_settled {
    is_settled = true
    for leg in legs {
      if leg.effort + to_go[leg.to] < to_go[leg.from] {
        to_go[leg.from] = leg.effort + to_go[leg.to]
        is_settled = false
      }
    }
  }

  to_go
}

// The best place to come out is on open ground that leads to one's own gate. Failing that, it's
// wherever the fewest gates are barred, which is the square and not a pocket among the stalls.
fn Escapes.effort_of_stopping(self, at: Spot, goal: Exit) -> F32 {
  if not are_clear_of(@counters, at, body_radius) { return impossible }
  if not @leads_to(at, goal) {
    return barred_effort * F32(Exit.all.count(exit => not @leads_to(at, exit)))
  }

  if are_clear_of(@counters, at, roomy) { 0 } else { cramped_effort }
}

fn Escapes.leads_to(self, at: Spot, exit: Exit) -> Bool {
  @regions[cell_of(at)] is some(region) and @regions[cell_of(exit.gate())] == region
}

// Whether someone is under a counter, or has no open ground within a cell of them.
pub fn Escapes.is_caught(self, at: Spot) -> Bool {
  not are_clear_of(@counters, at, body_radius)
    or round_about.all(
      offset => @regions[cell_of(meters.nearest_spot(meters.point(at) + offset))] is none
    )
}

// Where someone should make for next. That's where they stand if they're boxed in, and it's none
// once they're as far out as they can get.
pub fn Escapes.next_stop(self, person: Person, last_stop: Spot?) -> Spot? {
  (stop, effort) = @best_way(person.at, person.goal, last_stop)
  if stop == person.at and effort < impossible { none } else { stop }
}

pub fn Escapes.has_way_to(self, goal: Exit, from: Spot) -> Bool {
  @best_way(from, goal, none).1 < barred_effort
}

// The first stop, and the effort of the whole way.
fn Escapes.best_way(self, from: Spot, goal: Exit, last_stop: Spot?) -> (Spot, F32) {
  var stop = from, least = @effort_of_stopping(from, goal)
  for k, to_go in @to_go[Int(goal)] {
    if to_go >= least { continue }
    berth = if last_stop == @waypoints[k] { last_berth } else { first_berth }
    effort = @effort_between(from, @waypoints[k], berth) else continue
    if effort + to_go < least { (stop, least) = (@waypoints[k], effort + to_go) }
  }

  (stop, least)
}
