// The whole waterfront, which moves on a tick at a time. It knows nothing of the page or the GPU.
// This file has the tick and the claims about it. Its parts choose where each person tries to step.
import random { Rng }
import shading { Vec2, vec2 }
import ../meters
import ../rules/airspace { canopy_radius }
import ../rules/crowd {
  Crowd, Id, Person, body_radius, canopy_of, capacity, host_of, is_nearer_gate,
}
import ../rules/geometry { Shape, Spot, are_clear_of }
import ../rules/plan { exit_count }
import ./escapes { Escapes }
import ./ferry { Ferry }
import ./manners
import ./market { Market }
import ./neighbors { Body, Neighbors }
import ./outcomes { Outcomes }
import ./pinches
import ./route_map { RouteMap }
import ./routes { Routes }
import ./steering
import ./terrain { Terrain }
import ./walker { NextStop, Walker }
import ./walkways { Walkways }
import ./waypoints { Waypoints }
import ./weather { Weather }

part wayfinding, footwork

pub const ticks_per_second = 30
pub const tick_seconds: F32 = 1 / F32(ticks_per_second)

// A day lasts eight minutes, and the first one begins in the afternoon.
const ticks_per_hour = 20 * ticks_per_second
const first_hour = 14

const ticks_per_route = 4
const ticks_per_thought = 6

// An id goes to someone else once its owner has left, so the last sight of them is kept in its
// place.
pub type Followed = crossing(Id) | gone(Person, Walker)

// `walkers` goes by the same ids as the crowd. `leavers` counts those who've left by each exit.
pub type World {
  pub readonly crowd: Crowd,
  pub readonly walkers: List<Walker>,
  pub readonly ferries: List<Ferry>,
  pub readonly leavers: List<Outcomes> = List.filled(exit_count, Outcomes {}),
  pub readonly ticks: Int = 0,
  pub readonly is_trial: Bool = false,
  pub weather: Weather,
  pub market: Market,
  pub walkways: Walkways,
  pub readonly terrain: Terrain,
  pub readonly followed: Followed? = none,
  waypoints: Waypoints,
  routes: Routes,
  escapes: Escapes,
  rng: Rng,
} where leavers.size == exit_count
  // Whoever has left is counted at their exit as just one of dry, wet and late.
  claim every k, outcomes in @leavers {
    outcomes.gone() == @crowd.exited[k] and outcomes.not_out == 0
  }
  // No ferry sails off with anyone still aboard.
  claim every boat in @ferries { boat.is_empty_if_leaving() }
  // A trial's ferries don't go back for more.
  claim every boat in @ferries { not @is_trial or boat.voyage is :docked }
  // Only a tick touches the crowd or the ferries, so nothing can go round its claims.
  claim every pub method except [tick] {
    identical(@crowd, old @crowd) and identical(@ferries, old @ferries)
  }

pub fn World.new(seed: Int) -> World {
  terrain = Terrain()
  around = Waypoints([], terrain)
  World {
    crowd: Crowd(),
    walkers: List.filled(capacity, Walker {}),
    weather: Weather(),
    market: Market(),
    walkways: Walkways(),
    routes: Routes(terrain),
    escapes: Escapes(around, terrain),
    waypoints: around,
    terrain,
    rng: random.new(seed),
    // The Petrel is half empty to begin with, so that the two take turns to sail.
    ferries: [
      Ferry { berth: :west, voyage: :docked, aboard: ferry.passengers / 2 },
      Ferry { berth: :east, voyage: :docked },
    ],
  }
}

pub fn World.for_trial() -> World {
  (west, east) = (
    Ferry { berth: :west, voyage: :docked, aboard: ferry.trial_passengers },
    Ferry { berth: :east, voyage: :docked, aboard: ferry.trial_passengers },
  )
  World { ..World(0), is_trial: true, ferries: [west, east] }
}

pub fn World.hour(self) -> F32 {
  F32((@ticks + first_hour * ticks_per_hour) % (24 * ticks_per_hour)) / F32(ticks_per_hour)
}

// Follows whoever is nearest to a point, or nobody if there's no point or no one near it.
pub fn World.follow(edit self, point: Vec2?) {
  @followed = none
  at = point else return
  nearest = @bodies().min_by(body => (body.at - at).length()) else return
  if (nearest.at - at).length() < 2 { @followed = :crossing(nearest.id) }
}

pub fn World.tick(edit self) {
  // The crowd is always told of the stalls just as they stand.
  claim before Crowd.open(_, _, stalls) { stalls == old @market.counters }
  claim before Crowd.step(_, _, _, stalls) { stalls == old @market.counters }
  claim @market.counters == old @market.counters and @walkways.roofs == old @walkways.roofs

  // No umbrella is left open over a stall, and every guest is nearer to their own gate.
  claim every id: Id {
    is_in_order(@crowd.people[id], (old @crowd.people)[id], @market.counters)
  }

  // Everyone who boards a ferry is still aboard or has landed, and nobody else lands.
  claim @passengers_so_far()
    == (old self).passengers_so_far()
      + ferry.passengers * (old @ferries).count(boat => boat.is_at_far_end())

  @ticks += 1
  @weather.step(tick_seconds)
  if not @is_trial {
    for edit boat in @ferries { boat.step(tick_seconds) }
  }

  if @ticks % ticks_per_route == 0 { @survey() }
  everyone = Neighbors.of(@bodies())
  var nearby = List<Body>()
  for turn, me in everyone.bodies {
    invariant every id: Id {
      (old @crowd.people)[id] is not none or @crowd.people[id] is none
    }

    invariant every k, body in everyone.bodies {
      if k < turn {
        is_in_order(@crowd.people[body.id], (old @crowd.people)[body.id], @market.counters)
      } else {
        is_unmoved(@crowd.people[body.id], (old @crowd.people)[body.id])
      }
    }

    everyone.gather(me.at, edit nearby, except: me.id)
    if (@ticks + me.id) % ticks_per_thought == 0 { @think(me, nearby) }
    @walk(me, nearby)
    @see_out(me.id)
  }

  for k in 0..@ferries.size { @unload(k, everyone) }
}

fn World.bodies(self) -> List<Body> {
  claim every id: Id {
    @crowd.people[id] is none or any body in result { body.id == id }
  }

  claim result.all_distinct(body => body.id)

  var bodies = List<Body>()
  for id, slot in @crowd.people {
    invariant every done in 0..id {
      @crowd.people[done] is none or any body in bodies { body.id == done }
    }

    invariant bodies.all_distinct(body => body.id) and every body in bodies { body.id < id }

    person = slot else continue
    bodies.push(Body {
      id,
      at: meters.point(person.at),
      velocity: @walkers[id].velocity,
      cover: person.cover,
      host: @walkers[id].host,
    })
  }

  bodies
}

pub fn World.person(self, id: Id) -> Person {
  @crowd.people[id] else panic("nobody in the square has this id")
}

fn World.think(edit self, me: Body, nearby: [Body]) {
  claim is_unmoved(@crowd.people[me.id], (old @crowd.people)[me.id])
  claim leaves_others_be(me.id, @crowd, old @crowd)

  (person, route) = (@person(me.id), @route_of(me.id))
  edit walker = @walkers[me.id]
  walker.rain = if @terrain.seems_roofed(me.at) { 0 } else { @weather.rain_at(me.at) }
  walker.press = shading.mix(walker.press, manners.press_on(me, nearby, @terrain), 0.3)
  walker.is_waiting =
    manners.wants_to_wait(person, walker, route, @terrain, @weather.rain_at(me.at))
  if not manners.wants_umbrella_up(person, walker) {
    @crowd.fold(me.id)
  } else if walker.fumbling == 0 {
    _ = @crowd.open(me.id, @market.counters)
  }

  @consider_hosts(me, route, nearby)
}

// The rules part a guest who isn't getting closer. This has them go sooner if the host turns aside.
fn World.consider_hosts(edit self, me: Body, route: Vec2, nearby: [Body]) {
  claim is_unmoved(@crowd.people[me.id], (old @crowd.people)[me.id])
  claim leaves_others_be(me.id, @crowd, old @crowd)

  person = @person(me.id)
  edit walker = @walkers[me.id]
  is_keen = manners.wants_a_host(person, walker)
  walker.host = none
  match person.cover {
    :umbrella(_) => {}
    :bare => if is_keen { walker.host = manners.choose_host(me, route, nearby) }
    :guest_of(host) => {
      is_content = is_keen
        and nearby.any(other => other.id == host and manners.is_worth_staying_with(other, route))
      if is_content { walker.host = host } else { @crowd.part(me.id) }
    }
  }

  if walker.host is some(host) { _ = @crowd.join(me.id, host) }
}

fn World.walk(edit self, me: Body, nearby: [Body]) {
  claim is_in_order(@crowd.people[me.id], (old @crowd.people)[me.id], @market.counters)
  claim leaves_others_be(me.id, @crowd, old @crowd)

  // Nobody goes on steering by a stranger's umbrella after a step that brought them no closer.
  claim if @walkers.get(me.id) is some(walker) and walker.host is not none {
    @crowd.people[me.id] is some(now)
      and (old @crowd.people)[me.id] is some(was)
      and is_nearer_gate(now, was)
  }

  // Only someone who ends the step with no umbrella, no host and no roof gets wetter.
  claim if @walkers.get(me.id) is some(walker)
      and (old @walkers).get(me.id) is some(earlier)
      and walker.soaking > earlier.soaking {
    @crowd.people[me.id] is some(now)
      and now.cover is :bare
      and has_no_roof(now.at, @market.counters, @walkways.roofs)
  }

  (person, last_stop) = (@person(me.id), @walkers[me.id].next_stop)
  @walkers[me.id].next_stop = @find_next_stop(me.id)
  route = @route_of(me.id)
  @walkers[me.id].heading = if @is_under_way(me.id) { route } else { Vec2.zero() }
  (wish, velocity) = @next_step(me, route, nearby, last_stop)
  @crowd.step(me.id, wish, @market.counters)

  // The crowd has parted a guest who got no closer, but they'd still steer for the host's shoulder.
  if not person.is_brought_closer_by(@person(me.id).at) { @walkers[me.id].host = none }
  @walkers[me.id].stride(meters.point(@person(me.id).at) - me.at, velocity, tick_seconds)

  // People only look at the sky now and then, but a roof keeps the rain off at once.
  if @is_roofed(@person(me.id).at) { @walkers[me.id].rain = 0 }
  @walkers[me.id].weather(@person(me.id), tick_seconds)
}

// This is exact and up to date, unlike `Terrain.seems_roofed`.
fn World.is_roofed(self, spot: Spot) -> Bool {
  @market.is_roofed(spot) or @walkways.is_roofed(spot) or plan.is_roofed(spot)
}

fn World.see_out(edit self, id: Id) {
  claim @crowd.people[id] is none or @crowd.people[id] == (old @crowd.people)[id]
  claim leaves_others_be(id, @crowd, old @crowd)

  person = @person(id)
  if not @crowd.leave(id) { return }
  @leavers[Int(person.goal)].count_out(@walkers[id])
  if @followed == Followed.crossing(id) { @followed = :gone(person, @walkers[id]) }
}

// A passenger steps off only where the jetty is clear, so a jam ashore holds the ferry up.
fn World.unload(edit self, which: Int, everyone: Neighbors) {
  claim @passengers_so_far() == (old self).passengers_so_far()
  claim only_adds_newcomers(@crowd, old @crowd)

  var nearby = List<Body>()
  for jetty in @ferries[which].jetties() {
    if not @ferries[which].is_unloading() or not @rng.chance(0.3) { continue }
    at = vec2(meters.length(jetty + @rng.between(-1600, 1600)), 45.7)
    everyone.gather(at, edit nearby)
    if nearby.any(other => (other.at - at).length() < 0.55) { continue }
    var own_lot = @ferries[which].lot_in_trial(@ferries[which].aboard - 1)
    edit lot = if @is_trial { own_lot } else { @rng }
    person = Person { at: meters.nearest_spot(at), goal: @ferries[which].draw_goal(edit lot) }
    id = @crowd.land(person.at, person.goal) else continue
    @walkers[id] = Walker(person, edit lot)
    @ferries[which].aboard -= 1
  }
}

// ## For the claims

pub spec fn World.passengers_so_far(self) -> Int {
  @crowd.landed + @ferries.sum(boat => Int(boat.aboard))
}

// Someone's umbrella is clear of the stalls if it's up, and they've got closer if they're a guest.
spec fn is_in_order(now: Person?, before: Person?, stalls: [Shape]) -> Bool {
  person = now else return true
  match person.cover {
    :bare => true
    :umbrella(_) => are_clear_of(stalls, person.at, canopy_radius)
    :guest_of(_) => before is some(was) and is_nearer_gate(person, was)
  }
}

// A stall's canopy reaches 90 cm beyond its counter.
spec fn has_no_roof(at: Spot, stalls: [Shape], glass_roofs: [Shape]) -> Bool {
  (every roof in plan.awnings { is_outside(at, roof, 0) })
    and (every roof in plan.arcades { is_outside(at, roof, 0) })
    and (every roof in glass_roofs { is_outside(at, roof, 0) })
    and (every stall in stalls { is_outside(at, stall, 900) })
}

spec fn is_outside(at: Spot, box: Shape, margin: Int) -> Bool {
  at.x <= box.center.x - box.half_width - margin
    or at.x >= box.center.x + box.half_width + margin
    or at.y <= box.center.y - box.half_depth - margin
    or at.y >= box.center.y + box.half_depth + margin
}

spec fn is_unmoved(now: Person?, before: Person?) -> Bool {
  now?.at == before?.at and now?.goal == before?.goal
}

// Someone's turn moves nobody else, opens or folds nobody else's umbrella, and makes nobody else a
// guest.
spec fn leaves_others_be(actor: Id, now: Crowd, before: Crowd) -> Bool {
  every id: Id {
    id == actor
      or (is_unmoved(now.people[id], before.people[id])
        and canopy_of(now.people[id]) == canopy_of(before.people[id])
        and (host_of(now.people[id]) is none or host_of(before.people[id]) is not none))
  }
}

spec fn only_adds_newcomers(now: Crowd, before: Crowd) -> Bool {
  every id: Id {
    now.people[id] == before.people[id]
      or (before.people[id] is none and now.people[id]?.cover == crowd.Cover.bare)
  }
}
