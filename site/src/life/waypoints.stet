// Places round the stalls, and the straight walks between them. The cells of the route maps are
// too coarse to see an alley, but these are exact.
//
// Here, in the route maps and in the escapes, an *effort* is in meters of easy walking. A *rate* is
// the effort of going one meter, so it's 1 on open ground. A *penalty* is an effort that's added to
// put people off something.
import math
import shading { Vec2, vec2 }
import ../meters { Outline }
import ../rules/crowd { body_radius }
import ../rules/geometry { Shape, Spot, are_clear_of }
import ../rules/plan
import ./terrain { Terrain }

// In meters. It's enough to go from any waypoint of a stall to the next, or from under it to any.
const longest_leg: F32 = 6

// How far from a counter the nearest waypoints are, and how near to anything a leg may pass, in
// meters. Steps are rounded, so a leg needs a little to spare when it's begun, or it could be given
// up and taken again for ever.
const hug = meters.length(body_radius + 5)
const first_berth = meters.length(body_radius + 3)
const last_berth = meters.length(body_radius)

// This is just over tan 22.5°, which puts two waypoints on an octagon round a counter's corner. So
// the leg between them passes it no nearer than `hug`.
const octagon_offset: F32 = 0.42

// In meters. It's far enough from a counter that the route maps can tell if that's open ground.
const stand_off: F32 = 0.6

const leg_penalty: F32 = 0.05     // For each leg, so that nobody lingers at a waypoint.
const trespass_penalty: F32 = 20  // For cutting through a counter that only touches them.

// A way may also turn round something fixed, if that's within this many millimeters of a counter.
const beside_a_counter = 1500
const wall_corners: List<Spot> = plan.obstacles.flat_map(corners_of)

data Solid { shape: Shape, outline: Outline }

// A straight walk between two waypoints. `effort` is its length and its penalties, at a rate of 1.
pub data Leg { from: Size, to: Size, effort: F32 }

// A waypoint, and the effort of going on from it to somewhere. `rate` is for walking toward it.
pub data Stop { at: Spot, to_go: F32, rate: F32 = 1 }

// `passages` are the legs that start in a tight place, and aren't under a counter.
pub type Waypoints {
  pub readonly counters: List<Shape>,
  pub readonly spots: List<Spot>,
  pub readonly legs: List<Leg> = [],
  pub readonly passages: List<Leg> = [],
  solids: List<Solid>,
}

pub fn Waypoints.new(counters: List<Shape>, terrain: Terrain) -> Waypoints {
  solids = (counters + plan.obstacles).map(shape => Solid { shape, outline: meters.outline(shape) })
  round_stalls =
    counters.flat_map(counter => waypoints_round(counter) + nooks_round(counter, solids))
  round_walls = wall_corners.filter(at => not are_clear_of(counters, at, beside_a_counter))
  spots = (round_stalls + round_walls).filter(at => plan.has_space_for(at, body_radius))
  var all = Waypoints { counters, spots, solids }
  for from, start in spots {
    is_in_passage = terrain.is_tight(start) and are_clear_of(counters, start, body_radius)
    for to, end in spots {
      effort = all.effort_between(start, end, first_berth) else continue
      all.legs.push(Leg { from, to, effort })
      if is_in_passage { all.passages.push(Leg { from, to, effort }) }
    }
  }

  all
}

// Two hug each corner, for squeezing round it. The rest stand off from the counter.
fn waypoints_round(counter: Shape) -> List<Spot> {
  Outline { center, half_size, .. } = meters.outline(counter)
  quarter = [
    half_size + vec2(hug, hug * octagon_offset),
    half_size + vec2(hug * octagon_offset, hug),
    half_size + vec2(stand_off, stand_off),
    vec2(half_size.x + stand_off, half_size.y / 2),
    vec2(half_size.x / 2, half_size.y + stand_off),
  ]
  meters.quarters.flat_map(
    side => quarter.map(offset => meters.nearest_spot(center + offset * side))
  )
}

// The corners of a polygon that hugs a shape, and strays so little that it fits in a gap of 50 cm.
fn corners_of(shape: Shape) -> List<Spot> {
  Outline { center, half_size, rounding } = meters.outline(shape)
  count = if shape.rounding == 0 { 2 } else { 8 }
  turn = math.tau / 4 / F32(count)
  quarter = List.filled_by(
    count,
    k => half_size
      + shading.direction((F32(k) + 0.5) * turn) * ((rounding + hug) / (turn / 2).cos()),
  )
  meters.quarters.flat_map(
    side => quarter.map(offset => meters.nearest_spot(center + offset * side))
  )
}

// The ends of each stretch of a counter's rim that has standing room. A pocket among the stalls may
// have no other waypoint.
fn nooks_round(counter: Shape, solids: [Solid]) -> List<Spot> {
  outline = meters.outline(counter)
  neighbors = solids.filter(
    solid => solid.shape != counter
      and solid.outline.is_near(outline.center, outline.half_size.x + 2 * hug)
  )
  quarter = quarter_of_rim(outline.half_size)
  var nooks = List<Spot>()
  for side in meters.quarters {
    rim = quarter.map(offset => outline.center + offset * side)
    has_room =
      rim.map(at => neighbors.all(solid => solid.outline.distance(at) >= first_berth + 0.001))
    for k in 1..rim.size {
      if has_room[k] != has_room[k - 1] {
        nooks.push(meters.nearest_spot(rim[if has_room[k] { k } else { k - 1 }]))
      }
    }
  }

  nooks
}

// Points a centimeter apart or less, from the middle of one side round the corner to the next.
fn quarter_of_rim(half_size: Vec2) -> List<Vec2> {
  List.filled_by(200, k => vec2(half_size.x * F32(k) / 200, half_size.y + hug))
    + List.filled_by(40, k => half_size + shading.direction(F32(40 - k) / 160 * math.tau) * hug)
    + List.filled_by(201, k => vec2(half_size.x + hug, half_size.y * F32(200 - k) / 200))
}

// The effort of walking in a straight line. There's none if that's too far, or if it would come
// within `berth` of anything that it starts clear of. If it starts nearer, it mustn't touch it.
fn Waypoints.effort_between(self, from: Spot, to: Spot, berth: F32) -> F32? {
  (start, end) = (meters.point(from), meters.point(to))
  (middle, length) = (start.mix(end, 0.5), (end - start).length())
  if length > longest_leg { return none }

  var effort = length + leg_penalty
  for solid in @solids {
    if not solid.outline.is_near(middle, length / 2 + berth) { continue }
    (gap, first_gap) = (solid.outline.distance_to_line(start, end), solid.outline.distance(start))
    if gap < (if first_gap < berth { last_berth - 0.0001 } else { berth })
        and solid.shape.is_clear_of(from, body_radius) {
      return none
    }

    if gap <= 0 and first_gap > 0 { effort += trespass_penalty }
  }

  effort
}

pub fn Stop.effort_after(self, walk: F32) -> F32 { walk * @rate + @to_go }

// Lowers the effort from each stop to that of the best way on from it.
pub fn settle(edit stops: [Stop], legs: [Leg]) {
  var is_settled = false
  while not is_settled {
    is_settled = true
    for leg in legs {
      effort = stops[leg.to].effort_after(leg.effort)
      if effort < stops[leg.from].to_go {
        stops[leg.from].to_go = effort
        is_settled = false
      }
    }
  }
}

// The best stop to make for, of those `within` so many meters, and the effort of the whole way.
// That's where someone stands if no stop is better than staying `here`.
pub fn Waypoints.best_way(
  self,
  here: Stop,
  stops: [Stop],
  last_stop: Spot?,
  within: F32 = longest_leg,
) -> (Spot, F32) {
  var best = here.at, least = here.to_go
  for stop in stops {
    length = (meters.point(stop.at) - meters.point(here.at)).length()
    if length > within or stop.effort_after(length) >= least { continue }
    berth = if last_stop == stop.at { last_berth } else { first_berth }
    effort = stop.effort_after(@effort_between(here.at, stop.at, berth) else continue)
    if effort < least { (best, least) = (stop.at, effort) }
  }

  (best, least)
}
