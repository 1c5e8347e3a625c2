// The ways out from under the stalls, and from the alleys between them for those who have no way to
// their gate. The route maps would lead them through counters that they can't step into. So here
// people go in straight lines, from one waypoint to the next, until they're on open ground.
// waypoints.stet says what efforts and penalties are.
import shading { Vec2, vec2 }
import ../meters
import ../rules/crowd { Person, body_radius }
import ../rules/geometry { Spot, are_clear_of }
import ../rules/plan { Exit, exit_count }
import ./route_map { cell_count, cell_of, columns }
import ./terrain { Terrain }
import ./waypoints { Stop, Waypoints }

// Someone whose middle is this many millimeters from every counter is out of any alley.
const roomy = 550

// The penalties for where an escape ends. Each is far more than the one before.
const cramped_penalty: F32 = 15           // It's short of roomy ground.
const cut_off_penalty: F32 = 200          // For each gate that's out of reach, if their own is.
const under_a_counter_penalty: F32 = 1e6  // Any other end is better.

// From a spot to its own cell, which comes first, and to the eight round it.
const round_about: List<Vec2> =
  List.filled_by(9, k => vec2(F32((k + 1) % 3 - 1), F32((k / 3 + 1) % 3 - 1)) * 0.5)

// Two cells of the route maps have the same region if open ground or a passage joins them to each
// other and to a gate. `stops` has the effort of getting out from each waypoint, for those bound
// for each exit. Each method has to be given the waypoints that these were made from.
pub type Escapes { regions: List<Exit?>, stops: List<List<Stop>> = [] }

pub fn Escapes.new(around: Waypoints, terrain: Terrain) -> Escapes {
  var escapes = Escapes { regions: regions_of(terrain, around) }
  escapes.stops = Exit.all.map(goal => escapes.stops_toward(goal, around))
  escapes
}

// A region is named after the first exit that it leads to.
fn regions_of(terrain: Terrain, around: Waypoints) -> List<Exit?> {
  var regions: List<Exit?> = List.filled(cell_count, none), ahead = List<Int>()
  var is_joined = List.filled(around.spots.size, false)
  for exit in Exit.all {
    ahead.push(cell_of(exit.gate()))
    while not ahead.is_empty() {
      flood(edit regions, edit ahead, exit, terrain)
      for leg in around.passages {
        if not is_joined[leg.from]
            and (is_joined[leg.to] or regions[cell_of(around.spots[leg.to])] == exit) {
          is_joined[leg.from] = true
          ahead.push(cell_of(around.spots[leg.from]))
        }
      }
    }
  }

  regions
}

// Names all the open ground that's joined to the cells `ahead`.
fn flood(edit regions: [Exit?], edit ahead: List<Int>, exit: Exit, terrain: Terrain) {
  while ahead.pop() is some(cell) {
    if regions[cell] is not none or terrain.patches[cell].is_blocked() { continue }
    regions[cell] = exit
    if cell % columns > 0 { ahead.push(cell - 1) }
    if cell % columns < columns - 1 { ahead.push(cell + 1) }
    if cell >= columns { ahead.push(cell - columns) }
    if cell < cell_count - columns { ahead.push(cell + columns) }
  }
}

fn Escapes.stops_toward(self, goal: Exit, around: Waypoints) -> List<Stop> {
  var stops = around.spots.map(at => Stop { at, to_go: @penalty_for_stopping(at, goal, around) })
  waypoints.settle(edit stops, around.legs)
  stops
}

// The best place to come out is on open ground that leads to one's own gate. Failing that, it's
// wherever the fewest gates are barred, which is the square and not a pocket among the stalls.
fn Escapes.penalty_for_stopping(self, at: Spot, goal: Exit, around: Waypoints) -> F32 {
  if not are_clear_of(around.counters, at, body_radius) { return under_a_counter_penalty }
  if not @leads_to(at, goal) {
    return cut_off_penalty * F32(Exit.all.count(exit => not @leads_to(at, exit)))
  }

  if are_clear_of(around.counters, at, roomy) { 0 } else { cramped_penalty }
}

fn Escapes.leads_to(self, at: Spot, exit: Exit) -> Bool {
  @regions[cell_of(at)] is some(region) and @regions[cell_of(exit.gate())] == region
}

// Whether someone is under a counter, or has no open ground within a cell of them.
pub fn Escapes.is_caught(self, at: Spot, around: Waypoints) -> Bool {
  not are_clear_of(around.counters, at, body_radius)
    or round_about.all(
      offset => @regions[cell_of(meters.nearest_spot(meters.point(at) + offset))] is none
    )
}

// Where someone should make for next. That's where they stand if they're boxed in, and it's none
// once they're as far out as they can get.
pub fn Escapes.next_stop(self, person: Person, last_stop: Spot?, around: Waypoints) -> Spot? {
  (stop, effort) = @best_way(person.at, person.goal, last_stop, around)
  if stop == person.at and effort < under_a_counter_penalty { none } else { stop }
}

pub fn Escapes.has_way_to(self, goal: Exit, from: Spot, around: Waypoints) -> Bool {
  @best_way(from, goal, none, around).1 < cut_off_penalty
}

// The first stop, and the effort of the whole way.
fn Escapes.best_way(
  self,
  from: Spot,
  goal: Exit,
  last_stop: Spot?,
  around: Waypoints,
) -> (Spot, F32) {
  here = Stop { at: from, to_go: @penalty_for_stopping(from, goal, around) }
  around.best_way(here, @stops[Int(goal)], last_stop)
}
