// Which way someone heads. On open ground they follow a route map from cell to cell. Among the
// stalls they go in straight legs, each to a next stop.
part of world

// Brings the terrain, the waypoints and the escapes up to date, and one of the route maps.
fn World.survey(edit self) {
  @terrain.furnish(@market.outlines(), @walkways.outlines())
  if @waypoints.counters != @market.counters {
    @waypoints = Waypoints(@market.counters, @terrain)
    @escapes = Escapes(@waypoints, @terrain)
  }

  @routes.refresh_next(@terrain, @waypoints, @weather, @crowd.people)
}

fn World.map_of(self, id: Id) -> read RouteMap {
  @routes.map_for(@person(id).goal, manners.way_for(@person(id), @walkers[id]))
}

// Someone looks for a way through to their gate first, and failing that for a way out. Once they've
// begun either, they keep looking for its next stop until there's none.
fn World.find_next_stop(self, id: Id) -> NextStop? {
  (person, last) = (@person(id), @walkers[id].next_stop)
  through: Spot? = if last is some(:threading(at)) { at } else { none }
  if (through is not none or @terrain.is_tight(person.at))
      and are_clear_of(@market.counters, person.at, body_radius)
      and @map_of(id).waypoint_from(person.at, through, @waypoints) is some(at) {
    return :threading(at)
  }

  out: Spot? = if last is some(:escaping(at)) { at } else { none }
  if out is none and not @escapes.is_caught(person.at, @waypoints) { return none }
  :escaping(try @escapes.next_stop(person, out, @waypoints))
}

// The direction of someone's way to their gate.
fn World.route_of(self, id: Id) -> Vec2 {
  at = @person(id).at
  match @walkers[id].next_stop {
    some(:threading(stop)) => (meters.point(stop) - meters.point(at)).normalize_or_zero()
    else => @map_of(id).direction_at(at)
  }
}

// Whether someone has a way to their gate, and is taking it.
fn World.is_under_way(self, id: Id) -> Bool {
  if @walkers[id].is_waiting { return false }
  match @walkers[id].next_stop {
    none => @map_of(id).is_open_from(@person(id).at)
    some(:threading(_)) => true
    some(:escaping(_)) => false
  }
}
