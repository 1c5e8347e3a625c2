import math
import ../rules/geometry { East, South, Spot }
import ../rules/plan { Exit }
import ./layouts { first_stalls_at, stalls_at, walkways_at }
import ./mazes

fn World.run(edit self, seconds: Int) {
  for _ in 0..seconds * ticks_per_second { @tick() }
}

test "people cross from the ferries to every exit, and none goes missing" {
  set_time_limit(180s)
  var world = World(1)
  world.run(50)
  expect world.crowd.landed > 1000
  expect world.crowd.exited.all(count => count >= 10)
  expect world.headcount() == 3000
}

// Everyone who's aboard, in the square or counted at an exit.
fn World.headcount(self) -> Int {
  @ferries.sum(boat => Int(boat.aboard)) + @crowd.present() + @crowd.exited.sum()
}

test "none goes missing when the ferries come back with a second load" {
  set_time_limit(180s)
  var world = World(10), boarded = 30 + 120
  world.ferries[0].aboard = 30
  world.ferries[1].aboard = 120
  for _ in 0..65 * ticks_per_second {
    before = world.ferries
    world.tick()
    for k, boat in world.ferries {
      if before[k].voyage is :leaving(_) and boat.voyage is :arriving(_) { boarded += 2000 }
      if before[k].voyage is :arriving(_) and boat.voyage is :arriving(_) {
        expect boat.aboard == 2000
      }
    }

    expect world.headcount() == boarded
  }

  expect boarded == 4150
  expect world.ferries.all(boat => boat.is_unloading() and boat.aboard < 1950)
}

test "passengers stay aboard while the square is full, and land as places come free" {
  set_time_limit(180s)
  var world = World(11)

  // They stand well back from the jetties, and too far from the exits for anyone to get out yet.
  for k in 0..5000 {
    if world.crowd.present() == capacity { break }
    _ = world.crowd.land(
      meters.nearest_spot(vec2(10 + F32(k % 125) * 0.6, 14 + F32(k / 125) * 0.6)),
      :station,
    )
  }

  world.run(1)
  expect (world.crowd.present(), world.crowd.landed) == (3000, 3000)
  expect world.ferries.map(boat => boat.aboard) == [1000, 2000]

  for id in 0..5 { world.crowd.step(id, Exit.station.gate(), []) }
  world.run(1)
  expect (world.crowd.present(), world.crowd.landed, world.crowd.exited.sum()) == (3000, 3005, 5)
  expect world.headcount() == 6000
}

// Of the people in an area who have umbrellas, how many in a hundred have them up.
fn World.percent_open(self, area: geometry.Shape) -> Int {
  owners = @bodies()
    .filter(body => @walkers[body.id].has_umbrella and meters.outline(area).is_near(body.at, 0))
  100 * owners.count(body => body.cover is :umbrella(_)) / owners.size
}

test "umbrellas bloom in the open, shut on the jetties, and are put away when the rain stops" {
  set_time_limit(180s)
  (open_ground, jetties) =
    (plan.box(9_000, 10_000, 87_000, 36_000), plan.box(0, 43_000, 96_000, 46_000))
  var world = World(2)
  world.run(30)
  expect world.percent_open(open_ground) > 50
  expect world.percent_open(jetties) < 15
  world.weather.set(0, 0)
  world.run(1)
  expect world.percent_open(open_ground) == 0
}

fn distance_to_gate(person: Person) -> F64 {
  F64(person.at.x - person.goal.x).hypot(F64(person.at.y - person.goal.y))
}

test "strangers share umbrellas for seconds at a time, and each tick brings every guest closer" {
  set_time_limit(180s)
  var world = World(3), shared_ticks = 0, joinings = 0
  for _ in 0..30 * ticks_per_second {
    before = world.crowd.people
    world.tick()
    for id, slot in world.crowd.people {
      // It goes for anyone who's steering by an umbrella, whether or not they count as its guest.
      if world.walkers[id].host is not none and slot is some(now) and before[id] is some(was) {
        expect distance_to_gate(now) < distance_to_gate(was)
      }

      if slot is some(now) and now.cover is :guest_of(_) and before[id] is some(was) {
        expect distance_to_gate(now) < distance_to_gate(was)
        shared_ticks += 1
        if was.cover != now.cover { joinings += 1 }
      }
    }
  }

  expect joinings > 100
  expect shared_ticks / joinings > 2 * ticks_per_second
}

test "people wait out a downpour under cover, and move on when it ends" {
  set_time_limit(180s)
  var world = World(4)
  world.weather.set(0, 100)
  world.run(30)
  waiting = world.bodies().filter(body => world.walkers[body.id].is_waiting)
  expect waiting.count(body => world.terrain.seems_roofed(body.at) and body.velocity.length() < 0.5)
    > 50
  world.weather.set(0, 0)
  world.run(1)
  expect world.bodies().all(body => not world.walkers[body.id].is_waiting)
}

test "whatever is dragged through the crowd, everyone gets out in the end" {
  set_time_limit(600s)
  var world = World(5), rng = random.new(5)
  world.market.set(market.most_stalls)
  world.weather.set(weather.most_showers, 100)
  for edit boat in world.ferries { boat.aboard = 400 }
  for k in 0..40 {
    (x, y) = rng.float32_pair()
    world.market.move(k % market.most_stalls, vec2(10 + x * 76, 10 + y * 28))
    world.weather.move(k % weather.most_showers, vec2(y * 96, x * 46))
    world.run(1)
  }

  world.ferries.clear()
  world.run(200)
  expect (world.crowd.present(), world.crowd.exited.sum()) == (0, 800)
}

test "stalls across a lane hold everyone back until they're moved" {
  set_time_limit(600s)
  var world = World(6)
  world.market.move(0, vec2(22, 7.1))
  world.run(55)
  expect world.crowd.exited[Int(Exit.old_town)] == 0
  world.market.move(0, vec2(17, 27))
  world.run(15)
  expect world.crowd.exited[Int(Exit.old_town)] > 50
}

// A world with no ferries, and stalls at these places. A hundred latecomers are about to run at the
// Old Town's lane, whose mouth is from (20.5, 6) to (23.5, 6).
fn rush_at(stalls: [Vec2]) -> World {
  var world = World(14)
  world.ferries.clear()
  for k, at in stalls { world.market.move(k, at) }
  world.run(2)
  for k in 0..100 {
    at = vec2((if k % 2 == 0 { 11 } else { 28 }) + F32(k / 10) * 0.55, 6.3 + F32(k % 10 / 2) * 0.55)
    id = world.crowd.land(meters.nearest_spot(at), :old_town) else panic("there's room")
    world.walkers[id] = Walker { luck: F32(k) / 100, seconds_left: 0 }
  }

  world
}

test "a stall still bars a lane when it stands a hand's breadth from the wall" {
  set_time_limit(180s)
  var world = rush_at([vec2(22, 7.3)])
  world.run(30)
  expect world.crowd.exited.sum() == 0
}

test "someone who's pinched between two stalls gets out, whichever of them was moved" {
  var world = downpour_on([vec2(20, 33)])
  (pinching, standing) = each((0, 1), (1, 0))
  world.market.move(standing, vec2(20, 33 - 1.1 - 0.25))
  world.market.move(pinching, vec2(20, 33 + 1.1 + 0.1))
  world.run(10)
  expect (meters.point(world.person(0).at) - vec2(20, 33)).length() > 5
}

fn World.is_under_a_counter(self, id: Id) -> Bool {
  not are_clear_of(@market.counters, @person(id).at, crowd.body_radius)
}

// A world with no rain and no ferries, and one person in it.
fn alone_at(at: Vec2, goal: Exit) -> World {
  var world = World(15)
  world.ferries.clear()
  world.weather.set(0, 0)
  _ = world.crowd.land(meters.nearest_spot(at), goal)
  world
}

// The second of these has others on its west, its east and its north.
const block = [vec2(20, 33), vec2(23.8, 33), vec2(27.6, 33), vec2(23.8, 30.8)]

test "someone under a block of stalls leaves by the side that's open, and goes on to their gate" {
  set_time_limit(180s)
  var world = alone_at(vec2(23.8, 33), :station)
  world.market = first_stalls_at(block)
  while world.is_under_a_counter(0) {
    expect world.ticks < 15 * ticks_per_second
    world.tick()
  }

  expect world.person(0).at.y >= 34_320
  while world.ticks < 90 * ticks_per_second { world.tick() }
  expect world.crowd.exited[Int(Exit.station)] == 1
}

test "someone who's boxed in stays put and counted, until a way opens" {
  set_time_limit(180s)
  var world = alone_at(vec2(23.8, 33), :station)
  world.market = first_stalls_at(block + [vec2(23.8, 35.2)])
  world.run(60)
  expect (meters.point(world.person(0).at) - vec2(23.8, 33)).length() < 0.3
  expect (world.crowd.present(), world.crowd.exited.sum()) == (1, 0)
  world.market.move(4, vec2(23.8, 39.5))
  world.run(15)
  expect not world.is_under_a_counter(0)
}

test "nobody is left under a block of stalls that's put down on the busy square" {
  set_time_limit(600s)
  var world = World(1)
  world.run(40)  // This is the page as it opens.
  world.market = first_stalls_at([
    vec2(20, 9), vec2(23.8, 9), vec2(20, 11.2), vec2(23.8, 11.2), vec2(20, 13.4), vec2(23.8, 13.4),
  ])
  expect world.bodies().count(body => world.is_under_a_counter(body.id)) > 5
  world.run(60)
  expect world.bodies().filter(body => world.is_under_a_counter(body.id)).map(body => body.at) == []
}

test "someone under a barricade comes out on their gate's side, unless it only brushed them" {
  set_time_limit(180s)
  (y, goal, gets_there) =
    each((7.9, Exit.old_town, true), (6.3, Exit.trams, true), (8.3, Exit.old_town, false))
  var world = alone_at(vec2(22, F32(y)), goal)
  world.walkers[0].velocity = Vec2.zero()
  world.market = first_stalls_at([vec2(22, 7.1)])
  world.run(30)
  expect (world.crowd.exited.sum() == 1) == gets_there
}

test "someone who's under two stalls leaves through the one that isn't boxed in" {
  set_time_limit(180s)
  var world = alone_at(vec2(23.8, 34), :station)
  world.walkers[0].velocity = Vec2.zero()
  world.market = first_stalls_at(block + [vec2(23.8, 35.2)])
  world.run(15)
  expect not world.is_under_a_counter(0)
}

test "someone in an alley between stalls finds its end, if it's 45 cm wide or more" {
  set_time_limit(180s)
  half_gap = F32(each(225, 250, 350, 450)) / 1000
  var world = alone_at(vec2(23.8, 33), :station)
  (north, south) = (31.9 - half_gap, 34.1 + half_gap)
  world.market =
    first_stalls_at([vec2(22, north), vec2(25.8, north), vec2(22, south), vec2(25.8, south)])
  world.run(15)
  expect world.person(0).at.y < 28_000
}

// Crowds all the stalls round the first, some flush and some with gaps of up to a meter.
fn World.heap_stalls(edit self, around: Vec2, edit rng: Rng) {
  @market.set(market.most_stalls)
  @market.move(0, around)
  middle = @market.outlines()[0].center
  for k in 1..market.most_stalls {
    (slide, width) = rng.float32_pair()
    (gap, shift) = (if rng.chance(0.4) { 0 } else { width * width }, (slide * 2 - 1).powi(3))
    beside = if k <= 4 or rng.chance(0.4) {
      middle
    } else {
      @market.outlines()[rng.between(1, 4)].center
    }

    offset = if k % 2 == 0 { vec2(3.8 + gap, shift * 2.2) } else { vec2(shift * 3.8, 2.2 + gap) }
    @market.move(k, beside + offset * (if k / 2 % 2 == 0 { 1 } else { -1 }))
  }
}

// How far someone could get from where they are: nowhere, clear of every counter, or right away.
type Reach = nowhere | clear | away

const right_away = 14_000

// A slow model, which tries every walk in steps of 4 cm. A walk has to keep 23 cm from whatever
// they aren't touching, which is a centimeter more than the rules ask.
fn World.reach_of(self, id: Id) -> Reach {
  start = @person(id).at
  solids =
    (@market.counters + plan.obstacles).filter(solid => not solid.is_clear_of(start, right_away))
  var seen = Set.of([start]), ahead: List<Spot> = [start], reach = Reach.nowhere
  while ahead.pop() is some(from) {
    if not start.is_within(right_away, from) { return :away }
    if are_clear_of(solids, from, 230) { reach = :clear }
    for (across, down) in [(0, -40), (0, 40), (-40, 0), (40, 0)] {
      to = Spot {
        x: East.of(from.x + across) else continue,
        y: South.of(from.y + down) else continue,
      }

      if not seen.has(to)
          and solids.all(solid => solid.is_clear_of(to, 230) or not solid.is_clear_of(from, 220)) {
        seen.add(to)
        ahead.push(to)
      }
    }
  }

  reach
}

// Heaps stand in the open, and against walls, the water, lanes, trees, flower beds and the
// fountain.
fn walk_out_of_heap(seed: Int) -> Reach {
  var world = World(16), rng = random.new(seed)
  world.ferries.clear()
  world.weather.set(0, rng.below(2) * 100)
  (x, y) = rng.float32_pair()
  world.heap_stalls(vec2(5 + x * 50, 5 + y * 38), edit rng)
  for _ in 0..ticks_per_route { world.tick() }

  (across, down) = rng.float32_pair()
  under = world.market.outlines()[0]
  start = meters.nearest_spot(under.center + (vec2(across, down) * 2 - 1) * under.half_size)
  id = world.crowd.land(start, :buses) else return :nowhere
  world.walkers[id] = Walker(world.person(id), edit rng)
  reach = world.reach_of(id)
  if reach == :nowhere { return reach }
  while world.is_under_a_counter(id) {
    expect world.ticks < 15 * ticks_per_second
    world.tick()
  }

  // Nobody dawdles under a roof once the rain has stopped.
  world.weather.set(0, 0)
  while reach == :away and start.is_within(right_away, world.person(id).at) {
    expect world.ticks < 60 * ticks_per_second
    world.tick()
  }

  reach
}

test "under any heap of stalls, whoever could walk out does, and gets away if they could" (
  seed: Int,
) {
  set_time_limit(600s)
  _ = walk_out_of_heap(seed)
}

test "the heaps that have caught someone out before" {
  set_time_limit(180s)

  // These have an alley with 6 mm to spare, a notch, and a pocket that's a step off the only way.
  expect [78, 522, 1641].all(seed => walk_out_of_heap(seed) == :away)

  // These only have a small pocket to step into.
  expect [1668, 3899].all(seed => walk_out_of_heap(seed) == :clear)

  // The shortest ways out of these graze a corner.
  expect [429, 435, 2327, 2446].all(seed => walk_out_of_heap(seed) != :nowhere)
}

test "a crowd that has a heap put down on it doesn't jam in the gaps" {
  set_time_limit(600s)
  seed = each(18, 20, 35, 45)
  var world = World(seed), rng = random.new(seed)
  world.weather.set(2, rng.below(2) * 65 + 35)
  world.run(25)
  (x, y) = rng.float32_pair()
  world.heap_stalls(vec2(14 + x * 68, 18 + y * 18), edit rng)
  world.ferries.clear()
  expect world.bodies().count(body => world.is_under_a_counter(body.id)) >= 20
  world.run(15)
  expect world.bodies()
    .all(body => not world.is_under_a_counter(body.id) or world.reach_of(body.id) == :nowhere)
  world.weather.set(0, 0)
  world.run(120)
  expect world.bodies().all(body => world.reach_of(body.id) != :away)
}

test "only those who leave after their deadlines are counted late" {
  var world = World(8)
  world.ferries.clear()
  for seconds_left in [-5, 5, 9] {
    id = world.crowd.land(Exit.buses.gate(), :buses) else panic("there's room")
    world.walkers[id].seconds_left = F32(seconds_left)
  }

  world.tick()
  expect (world.crowd.exited.sum(), world.leavers.sum(outcomes => outcomes.late)) == (3, 1)
  expect world.leavers[Int(Exit.buses)] == Outcomes { dry: 2, late: 1 }
}

test "hundreds queue at a barricade without being crushed" {
  set_time_limit(600s)
  var world = World(1)
  world.market.move(0, vec2(46.1, 7.1))
  world.market.move(1, vec2(49.9, 7.1))
  world.run(75)
  queue = world.bodies().filter(body => (body.at - vec2(48, 8)).length() < 12)
  expect queue.size > 250
  expect queue.all(a => queue.all(b => a.id == b.id or (a.at - b.at).length() > 0.25))
}

test "two stalls that touch bar the Station's lane, and the other exits carry on" {
  set_time_limit(600s)
  var world = World(1)
  world.market.move(0, vec2(46.1, 7.1))
  world.market.move(1, vec2(49.9, 7.1))
  expect world.market.counters[..2].map(counter => counter.center)
    == [Spot { x: 46_100, y: 7_100 }, Spot { x: 49_900, y: 7_100 }]
  world.run(90)
  for exit in Exit.all {
    count = world.crowd.exited[Int(exit)]
    expect if exit == :station { count == 0 } else { count > 100 }
  }
}

test "people who meet from both sides of a narrow gap sort themselves out" {
  set_time_limit(600s)
  var world = World(6)
  world.ferries.clear()
  world.market.move(0, vec2(31.296, 7.649))
  world.market.move(1, vec2(33.599, 10.155))
  world.run(2)
  standoff = [
    (vec2(33.251, 6.24), Exit.station),
    (vec2(33.712, 6.24), Exit.trams),
    (vec2(34.196, 6.24), Exit.old_town),
    (vec2(33.499, 6.688), Exit.old_town),
    (vec2(33.999, 6.678), Exit.old_town),
  ]
  for (at, goal) in standoff {
    id = world.crowd.land(meters.nearest_spot(at), goal) else panic("there's room")
    world.walkers[id] = Walker { luck: F32(id) / 5, seconds_left: 0, velocity: Vec2.zero() }
  }

  world.run(120)
  expect world.crowd.present() == 0
}

// A world with no ferries, where it's pouring. Someone who hates that stands at each of the places.
fn downpour_on(places: [Vec2]) -> World {
  var world = World(9)
  world.ferries.clear()
  world.weather.set(0, 100)
  for at in places {
    id = world.crowd.land(meters.nearest_spot(at), :station) else panic("there's room")
    world.walkers[id] = Walker { has_umbrella: true, dislike: 1 }
  }

  world
}

fn World.are_open(self) -> List<Bool> { @bodies().map(body => body.cover is :umbrella(_)) }

// The routes haven't heard of the stall yet, so neither knows that its canopy would keep them dry.
test "nobody opens an umbrella into a stall that has just been wheeled up" {
  var world = downpour_on([vec2(20 + 1.9 + 0.6, 33), vec2(20 - 1.9 - 0.599, 33)])
  world.market.move(0, vec2(20, 33))
  for body in world.bodies() { world.think(body, []) }
  expect world.are_open() == [true, false]
}

test "an umbrella snaps shut within a tick of a stall being dropped on it" {
  var world = downpour_on([vec2(20, 33), vec2(26, 33)])
  expect world.crowd.open(0, []) and world.crowd.open(1, [])
  world.market.move(0, vec2(20, 33))
  world.tick()
  expect world.are_open() == [false, true]
}

test "a guest who's being led away from their gate lets go, and doesn't tag along" {
  var world = downpour_on([vec2(48, 33), vec2(49, 33)])
  expect world.crowd.open(0, [])
  world.crowd.step(1, meters.nearest_spot(vec2(48.7, 33)), [])
  expect world.crowd.join(1, 0)
  world.walkers[0].velocity = vec2(0, 1.5)
  world.walkers[1] = Walker { dislike: 1, host: 0, velocity: vec2(0, 1.5) }
  world.tick()
  expect world.person(1).cover is :bare
  expect world.walkers[1].host is none
}

// An owner, their guest, someone under an arcade and someone in the open, in a drizzle of 100.
fn four_in_the_rain() -> World {
  var world = downpour_on([vec2(48, 36), vec2(49, 36), vec2(31, 34.5), vec2(74, 36)])
  for id in 1..4 { world.walkers[id] = Walker { dislike: 1 } }
  world.walkers[3].dislike = 0
  expect world.crowd.open(0, [])
  world.crowd.step(1, meters.nearest_spot(vec2(48.52, 36)), [])
  expect world.crowd.join(1, 0)
  world.walkers[1].host = 0
  world
}

test "the rain wets whoever is in the open, and not an owner, a guest or someone under a roof" {
  var world = four_in_the_rain()
  world.run(5)
  expect world.person(0).cover == crowd.Cover.umbrella(1)
  expect world.walkers[..3].map(walker => walker.soaking) == [0, 0, 0]
  expect (world.walkers[3].soaking - 0.16).abs() < 0.01
}

test "a stranger's canopy keeps no rain off someone who isn't its guest" {
  var world = downpour_on([vec2(48, 36), vec2(49, 36)])
  world.walkers[1] = Walker { dislike: 0 }
  expect world.crowd.open(0, [])
  for _ in 0..5 * ticks_per_second {
    world.crowd.step(1, Spot { ..world.person(0).at, x: world.person(0).at.x + 450 }, [])
    for id in 0..2 { world.walkers[id].velocity = vec2(0, -1) }
    world.tick()
    expect world.person(0).cover == crowd.Cover.umbrella(none)
    expect world.person(1).at.is_within(canopy_radius, world.person(0).at)
  }

  expect (world.walkers[1].soaking - 0.16).abs() < 0.01
}

test "someone gets no wetter from the moment that they step under a roof" {
  var world = downpour_on([vec2(31, 35.1 + F32(each(0..6)) * 0.05)])
  world.walkers[0] = Walker { dislike: 1, rain: 0.8 }
  while world.person(0).at.y >= 35_000 { world.tick() }
  soaking = world.walkers[0].soaking
  world.run(1)
  expect soaking > 0 and world.walkers[0].soaking == soaking
}

test "nobody opens an umbrella under a roof" {
  var world = downpour_on([vec2(31, 34.5), vec2(48, 34.5)])
  world.run(1)
  expect world.are_open() == [false, true]
}

test "on a busy square, a tick wets only those who end it with no cover of any kind" {
  set_time_limit(180s)
  var world = World(17), wettings = 0
  world.weather.set(2, 100)
  for _ in 0..25 * ticks_per_second {
    before = world.walkers.map(walker => walker.soaking)
    world.tick()
    for me in world.bodies() {
      if world.walkers[me.id].soaking <= before[me.id] { continue }
      expect me.cover is :bare and not world.terrain.roofs.any(roof => roof.is_near(me.at, -0.001))
      wettings += 1
    }
  }

  expect wettings > 10_000
}

// The crowd goes by one guest to an umbrella, but it's the world that has to turn the others away.
test "whoever finds that an umbrella is taken gives it up within a fifth of a second" {
  set_time_limit(180s)
  var world = World(12), ticks_in_vain = List.filled(capacity, 0), disappointments = 0
  world.weather.set(0, 100)
  for _ in 0..20 * ticks_per_second {
    hosts = world.walkers.map(walker => walker.host)
    world.tick()
    for me in world.bodies() {
      if me.host != hosts[me.id] { ticks_in_vain[me.id] = 0 }
      is_taken = me.host is some(host)
        and world.crowd.people[host]?.cover is some(:umbrella(some(guest)))
        and guest != me.id
      ticks_in_vain[me.id] = if is_taken { ticks_in_vain[me.id] + 1 } else { 0 }
      expect ticks_in_vain[me.id] <= 6
      if ticks_in_vain[me.id] == 1 { disappointments += 1 }
    }
  }

  expect disappointments > 10
}

// The crowd only looks at where a step ends, so a long one could cross a wall. This measures in
// meters, and so shares none of the rules' geometry.
test "with stalls flying about, nobody leaps or walks into a counter, and no canopy cuts one" {
  set_time_limit(180s)
  var world = World(13), rng = random.new(13), brushes = 0
  world.market.set(market.most_stalls)
  world.weather.set(0, 100)
  for second in 0..30 {
    (x, y) = rng.float32_pair()
    world.market.move(second % market.most_stalls, vec2(10 + x * 76, 25 + y * 15))
    counters = world.market.outlines()
    for tick in 0..ticks_per_second {
      before = world.crowd.people
      world.tick()
      for me in world.bodies() {
        // A newcomer may have the id of someone who left in this very tick.
        if world.walkers[me.id].walked == 0 { continue }
        from = meters.point((before[me.id] else panic("only a newcomer wasn't here")).at)
        expect (me.at - from).length() < 0.6
        for counter in counters {
          if not counter.is_near(me.at, 0.7) { continue }

          // People notice within four ticks that a stall has moved.
          if tick >= 4 and counter.distance(from) > 0 { expect counter.distance(me.at) > 0 }
          if me.cover is :umbrella(_) {
            expect counter.distance(me.at) > 0.599
            brushes += 1
          }
        }
      }
    }
  }

  expect brushes > 10
}

// They have no umbrella, and ten minutes to spare.
fn caught_short_of_the_station() -> World {
  var world = downpour_on([vec2(48, 17)])
  world.market.set(0)
  world.walkers[0] = Walker { dislike: 0.5, velocity: Vec2.zero() }
  world.walkers[0].seconds_left += 600 - world.walkers[0].spare_seconds(world.person(0))
  world
}

test "someone waits dry under a walkway, and goes on through the rain once it's packed away" {
  var world = caught_short_of_the_station()
  world.walkways = walkways_at([vec2(48, 12)])
  world.run(30)
  expect world.walkers[0].is_waiting and world.walkways.roofs[0].covers(world.person(0).at)
  expect world.walkers[0].soaking == 0
  world.walkways.set(0)
  world.run(1)
  expect world.walkers[0].soaking > 0
  world.run(14)
  expect world.crowd.exited[Int(Exit.station)] == 1

  var without = caught_short_of_the_station()
  without.run(5)
  expect 0.15 <= without.walkers[0].soaking <= 0.17
}

test "a walkway that's put over an owner and their guest folds the umbrella, and keeps both dry" {
  var world = four_in_the_rain()
  for _ in 0..ticks_per_second + each(0..12) { world.tick() }
  expect world.person(1).cover == crowd.Cover.guest_of(0)
  world.walkways = walkways_at([vec2(world.bodies()[0].at.x, 32.5)])
  world.run(1)
  expect world.person(0).cover is :bare and world.person(1).cover is :bare
  expect world.walkers[1].host is none
  expect world.walkers[..2].map(walker => walker.soaking) == [0, 0]
}

test "someone who minds the rain goes out of their way for a walkway, wherever it's been moved to" {
  walkway = vec2(each(17, 25), 26)
  var world = downpour_on([]), ticks_under = 0
  world.market.set(0)
  world.walkways = walkways_at([vec2(42 - walkway.x, 26)])
  world.run(2)
  world.walkways.move(0, walkway)
  world.run(2)
  _ = world.crowd.land(meters.nearest_spot(vec2(21, 36)), :old_town)
  world.walkers[0] = Walker { dislike: 0.25 }
  while world.person(0).at.y > 18_000 {
    world.tick()
    if world.walkways.is_roofed(world.person(0).at) { ticks_under += 1 }
  }

  expect ticks_under > 6 * ticks_per_second
}

test "with walkways flying about a busy square, nobody who's under one gets wetter" {
  set_time_limit(180s)
  var world = World(18), rng = random.new(18), sheltered = 0
  world.weather.set(2, 100)
  world.walkways.set(walkways.most_walkways)
  for tick in 0..20 * ticks_per_second {
    (x, y) = rng.float32_pair()
    if tick % 7 == 0 { world.walkways.move(rng.below(8), vec2(x * 96, 25 + y * 15)) }
    if tick % 23 == 0 { world.walkways.turn(rng.below(8)) }
    (before, roofs) = (world.walkers.map(walker => walker.soaking), world.walkways.outlines())
    world.tick()
    for me in world.bodies() {
      if roofs.any(roof => roof.is_near(me.at, -0.001)) {
        expect world.walkers[me.id].soaking <= before[me.id]
        sheltered += 1
      }
    }
  }

  expect sheltered > 10_000
}

// ## Getting through

// A world with no ferries and nobody in it, whose routes have heard of the stalls.
fn empty_with(stalls: Market) -> World {
  var world = World(15)
  world.ferries.clear()
  world.weather.set(0, 0)
  world.market = stalls
  world.run(2)
  world
}

test "someone in the open corner between two stalls walks round them" {
  set_time_limit(180s)
  var world = empty_with(stalls_at([vec2(34.8, 20.8), vec2(38.6, 18.6)]))
  _ = world.crowd.land(Spot { x: 36_940, y: 19_940 }, :station)
  world.run(60)
  expect world.crowd.exited[Int(Exit.station)] == 1
}

test "the slow model measures a gap to the millimeter, and sees only the lane that it narrows" {
  counters = stalls_at([vec2(45.85, 7.1), vec2(50.15, 7.1)]).counters
  jetty = Spot { x: 26_000, y: 45_000 }
  expect mazes.has_way(counters, jetty, Exit.station.gate(), 500)
  expect Exit.all.filter(exit => not mazes.has_way(counters, jetty, exit.gate(), 501)) == [:station]
}

// In meters. Stalls are placed to the nearest millimeter, so these leave one to spare.
const gaps: List<F32> = [0.001, 0.001, 0.2, 0.4, 0.438, 0.501, 0.501, 0.501, 0.6, 0.9, 1.3]

// They're few and far apart, and all go one way, so that nobody is jostled out of a corner.
fn leave_corners_of_maze(seed: Int) {
  var rng = random.new(seed)
  var world = empty_with(mazes.draw_maze(gaps, edit rng))
  goal = Exit.all[rng.below(exit_count)]
  for _ in 0..20 {
    start = mazes.draw_corner(world.market.counters, edit rng)
    if mazes.has_way(world.market.counters, start, goal.gate(), 500)
        and world.bodies().all(other => (other.at - meters.point(start)).length() > 1) {
      id = world.crowd.land(start, goal) else panic("there's room")
      world.walkers[id] = Walker(world.person(id), edit rng)
    }
  }

  while world.crowd.present() > 0 {
    expect world.ticks < 240 * ticks_per_second
    world.tick()
  }
}

test "from any corner of any maze, whoever has a way of 50 cm to their gate gets there" (
  seed: Int,
) {
  set_time_limit(600s)
  leave_corners_of_maze(seed)
}

test "someone goes through a gap in a long row of stalls, and not round it, wherever the gap lies" {
  set_time_limit(180s)
  (half_gap, middle) = (F32(each(25, 45)) / 100, 70 + F32(each(0..5)) / 10)
  row = List
    .filled_by(4, k => half_gap + 1.9 + 3.8 * F32(k))
    .flat_map(offset => [vec2(middle - offset, 30), vec2(middle + offset, 30)])
  var world = empty_with(stalls_at(row))
  _ = world.crowd.land(Spot { x: 72_000, y: 38_000 }, :offices)
  world.run(12)
  expect world.person(0).at.y < 28_000
}

// If the gap were shut, they'd have to come out on the square's side.
test "someone under a barricade that has a gap comes out by the nearer side, and goes through it" {
  set_time_limit(180s)
  var world = empty_with(stalls_at([vec2(45.85, 7.1), vec2(50.15, 7.1)]))
  _ = world.crowd.land(Spot { x: 45_850, y: 6_300 }, :trams)
  while world.is_under_a_counter(0) { world.tick() }
  expect world.person(0).at.y < 6_000
  world.run(60)
  expect world.crowd.exited[Int(Exit.trams)] == 1
}

test "people who meet head on in an alley of 50 cm get past each other" {
  set_time_limit(180s)
  var world =
    empty_with(stalls_at([vec2(45.85, 7.1), vec2(45.85, 9.3), vec2(50.15, 7.1), vec2(50.15, 9.3)]))
  for k in 0..each(1, 5) {
    _ = world.crowd.land(Spot { x: 48_000, y: 5_500 - k * 600 }, :trams)
    _ = world.crowd.land(Spot { x: 48_000, y: 11_000 + k * 600 }, :station)
  }

  world.run(90)
  expect world.crowd.present() == 0
}

// Sixty people of every kind start all over a maze. Some may have no way out, and get in the way.
fn crowd_through_maze(seed: Int) {
  var rng = random.new(seed)
  var world = empty_with(mazes.draw_maze(gaps, edit rng)), with_a_way = List<Id>()
  world.weather.set(0, rng.below(2) * 100)
  counters = copy world.market.counters
  for _ in 0..60 {
    (start, goal) = (mazes.draw_spot(counters, edit rng), Exit.all[rng.below(exit_count)])
    id = world.crowd.land(start, goal) else panic("there's room")
    world.walkers[id] = Walker(world.person(id), edit rng)
    if mazes.has_way(counters, start, goal.gate(), 500) { with_a_way.push(id) }
  }

  first = copy world.crowd.people
  while with_a_way.any(id => world.crowd.people[id] is not none) {
    expect world.ticks < 300 * ticks_per_second
    world.tick()
  }

  for id, slot in first {
    was = slot else continue
    expect mazes.has_way(counters, was.at, world.crowd.people[id]?.at else was.goal.gate(), 440)
  }
}

test "in a crowded maze, a way of 50 cm gets anyone there, and nobody takes one under 44" (
  seed: Int,
) {
  set_time_limit(600s)
  crowd_through_maze(seed)
}

// A gap between two corners has no depth, so a single step could cross it.
test "however a stall's corner is set by a house's, a rush never gets through less than 44 cm" (
  seed: Int,
) {
  set_time_limit(600s)
  var rng = random.new(seed)
  (gap, angle) = (F32(rng.between(400, 438)) / 1000, F32(rng.between(5, 85)) / 360 * math.tau)
  offset = shading.direction(angle) * gap
  var world = rush_at([
    if rng.chance(0.5) { vec2(21.6 - offset.x, 7.1 + offset.y) } else { vec2(22.4, 7.1) + offset },
  ])
  world.run(15)
  expect world.crowd.present() == 100 and world.bodies().all(body => body.at.y > 6)
}

// A search of two thousand mazes found these. The ways turn round the corner of a house, of a jetty
// and of a flower bed, and the last passes the mouth of an alley that's 444 mm wide.
test "the mazes that have caught someone out before" {
  set_time_limit(180s)
  for (stalls, start, goal) in [
    (
      [vec2(22.38, 7.601), vec2(20.631, 10.351), vec2(18.589, 13.052), vec2(16.463, 7.916)],
      vec2(23.316, 11.039),
      Exit.old_town,
    ),
    (
      [vec2(36.836, 40.474), vec2(40.836, 40.187), vec2(39.196, 37.986), vec2(43.638, 37.699)],
      vec2(39.489, 41.726),
      Exit.old_town,
    ),
    (
      [vec2(40.982, 40.399), vec2(40.916, 37.499), vec2(54.647, 40.899), vec2(36.946, 37.757)],
      vec2(51.701, 41.504),
      Exit.offices,
    ),
    (
      [vec2(31.003, 17.101), vec2(27.202, 14.9), vec2(22.958, 14.4), vec2(23.943, 17.101)],
      vec2(25.079, 15.432),
      Exit.old_town,
    ),
  ] {
    var world = empty_with(stalls_at(stalls))
    _ = world.crowd.land(meters.nearest_spot(start), goal)
    while world.crowd.exited.sum() == 0 {
      expect world.ticks < 120 * ticks_per_second
      world.tick()
    }
  }
}

test "someone who runs at a gap between corners with millimeters to spare doesn't dither there" {
  set_time_limit(180s)
  (east, south) = each((0.134, 0.433), (0.433, 0.134), (0.32, 0.32))
  second = vec2(48.8 + F32(east), 9.3 + F32(south))
  var world = empty_with(stalls_at([vec2(45, 7.1), second, second + vec2(3.8, -2.2)]))
  _ = world.crowd.land(Spot { x: each(42_000, 46_000), y: 14_000 }, :station)
  world.walkers[0].seconds_left = 0
  world.run(15)
  expect world.crowd.exited[Int(Exit.station)] == 1
}

// The waypoint at (67.998, 14.31) is 2 mm from the next cell, and people wander by their luck.
test "nobody keeps turning back for a waypoint that they've just passed" {
  set_time_limit(180s)
  var world =
    empty_with(stalls_at([vec2(70.498, 13.76), vec2(66.22, 11.407), vec2(72.697, 16.237)]))
  _ = world.crowd.land(Spot { x: 68_000, y: 14_318 }, :buses)
  world.walkers[0] = Walker { luck: F32(each(0..12)) / 12, velocity: Vec2.zero() }
  world.run(3)
  expect not world.person(0).at.is_within(2_000, Spot { x: 68_000, y: 14_318 })
}

test "two who reach the mouth of an alley together don't jam in it" {
  set_time_limit(180s)
  leave_corners_of_maze(8)
}
