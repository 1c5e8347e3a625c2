// How someone's next step is chosen. They want to go at some velocity, are steered round those whom
// they give way to, and then find a footing. Each of the three depends on their next stop.
part of world

// Where someone would step, and how fast they'd be going. `last_stop` was their next a tick ago.
fn World.next_step(
  self,
  me: Body,
  route: Vec2,
  nearby: [Body],
  last_stop: NextStop?,
) -> (Spot, Vec2) {
  moved = @steer(me, @wanted_velocity(me, route, nearby), nearby)
  (from, to) = (@person(me.id).at, @footing(me, moved.at, last_stop))
  (if pinches.is_crossed(from, to, @market.counters) { from } else { to }, moved.velocity)
}

// Nobody overshoots a stop.
fn World.wanted_velocity(self, me: Body, route: Vec2, nearby: [Body]) -> Vec2 {
  walker = @walkers[me.id]
  if walker.next_stop is some(:escaping(stop)) {
    return steering.at_most((meters.point(stop) - me.at) / tick_seconds, walker.pace)
  }

  wanted = if nearby.first_where(other => other.id == me.host) is some(host) {
    steering.tuck_in(me, host)
  } else {
    walker.wanted_velocity(@person(me.id), route)
  }

  some(:threading(stop)) = walker.next_stop else return wanted
  steering.at_most(wanted, (meters.point(stop) - me.at).length() / tick_seconds)
}

fn World.steer(self, body: Body, wanted: Vec2, nearby: [Body]) -> Body {
  var me = copy body
  walker = @walkers[me.id]

  // A leg may have only millimeters to spare, so whoever is left alone keeps exactly to it.
  if walker.next_stop is not none { me.velocity = steering.kept_toward(wanted, me.velocity) }
  if walker.is_held_up() or walker.next_stop is some(:escaping(_)) {
    few = nearby.filter(other => @gives_way(me, other))
    steering.steer(me, wanted, few, tick_seconds, insists: walker.insists())
  } else {
    steering.steer(me, wanted, nearby, tick_seconds, insists: walker.insists())
  }
}

// Most people give way to everyone. This is for those who are held up, or are escaping.
fn World.gives_way(self, me: Body, other: Body) -> Bool {
  walker = @walkers[me.id]
  match walker.next_stop {
    // Among the stalls they shove past anyone now and then, or two could jam in a gap.
    some(_) if walker.insists() => false

    // A way out may only take one at a time, so whoever is nearer to it goes first.
    some(:escaping(stop)) =>
      (other.at - meters.point(stop)).length() < (me.at - meters.point(stop)).length()

    // They still queue behind those who are going their way, but edge past the rest. Two could
    // never pass in an alley otherwise, nor anyone get out of a barricade's queue.
    else => @walkers[other.id].heading.dot(walker.heading) > 0
  }
}

// A step either goes straight to where someone was steered, or is slid out of whatever is there.
// On open ground it's always slid. On a leg they try one, and take the other if the crowd would
// refuse that.
fn World.footing(self, me: Body, steered_to: Vec2, last_stop: NextStop?) -> Spot {
  (person, stop) = (@person(me.id), @walkers[me.id].next_stop)
  is_squeezing = stop is some(:threading(_))
  slid = meters.nearest_spot(
    steering.keep_out_of(@terrain.solids, me.at, steered_to, is_squeezing: is_squeezing)
  )
  if stop is none { return slid }

  // Being slid aside could cost someone who's escaping their one way out.
  straight = meters.nearest_spot(steered_to)
  tries_sliding = is_squeezing or @is_freed_at(slid, person, last_stop)
  (first, second) = if tries_sliding { (slid, straight) } else { (straight, slid) }
  if crowd.can_step(person.at, first, @market.counters) { first } else { second }
}

// Someone whom a stall has only just brushed is slid clear, and doesn't cut through it. Partway
// through an escape, that has to leave them a way to their gate.
fn World.is_freed_at(self, spot: Spot, person: Person, last_stop: NextStop?) -> Bool {
  not are_clear_of(@market.counters, person.at, body_radius)
    and are_clear_of(@market.counters, spot, body_radius)
    and plan.has_space_for(spot, body_radius)
    and (last_stop is not some(:escaping(_)) or @escapes.has_way_to(person.goal, spot, @waypoints))
}
