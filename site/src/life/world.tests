// Tests of a whole tick. Those of getting past the stalls are in wayfinding.tests and
// footwork.tests, which share the helpers here.
import ../rules/plan { Exit }
import ./layouts { walkways_at }

// ## Setting a scene

// The opening layout with no ferries, no showers and nobody in it.
fn empty_square(drizzle: weather.Percent = 0) -> World {
  var world = World(0)
  world.ferries.clear()
  world.weather.set(0, drizzle)
  world
}

// An empty square whose routes have had time to hear of these stalls.
fn square_with(stalls: Market) -> World {
  var world = empty_square()
  world.market = stalls
  world.run(2)
  world
}

// The first to be put in an empty square has the id 0, the next 1, and so on.
fn World.put_someone(edit self, at: Vec2, goal: Exit, walker: Walker = Walker {}) {
  id = @crowd.land(meters.nearest_spot(at), goal) else panic("there's room")
  @walkers[id] = walker
}

fn World.run(edit self, seconds: Int) {
  for _ in 0..seconds * ticks_per_second { @tick() }
}

// Ticks until something is so, which has to be before the world is this many seconds old.
fn World.run_until(edit self, deadline: Int, is_done: fn(World) -> Bool) {
  while not is_done(self) {
    expect @ticks < deadline * ticks_per_second
    @tick()
  }
}

// ## Landing and leaving

// Everyone who's aboard, in the square or counted at an exit.
fn World.headcount(self) -> Int {
  @ferries.sum(boat => Int(boat.aboard)) + @crowd.present() + @crowd.exited.sum()
}

test "people cross from the ferries to every exit, and none goes missing" {
  set_time_limit(180s)
  var world = World(1)
  world.run(50)
  expect world.crowd.landed > 1000
  expect world.crowd.exited.all(count => count >= 10)
  expect world.headcount() == 3000
}

test "none goes missing when the ferries come back with a second load" {
  set_time_limit(180s)
  var world = World(10), boarded = 30 + 120
  world.ferries[0].aboard = 30
  world.ferries[1].aboard = 120
  for _ in 0..65 * ticks_per_second {
    before = world.ferries
    world.tick()
    for k, boat in world.ferries {
      if before[k].voyage is :leaving(_) and boat.voyage is :arriving(_) { boarded += 2000 }
      if before[k].voyage is :arriving(_) and boat.voyage is :arriving(_) {
        expect boat.aboard == 2000
      }
    }

    expect world.headcount() == boarded
  }

  expect boarded == 4150
  expect world.ferries.all(boat => boat.is_unloading() and boat.aboard < 1950)
}

test "passengers stay aboard while the square is full, and land as places come free" {
  set_time_limit(180s)
  var world = World(11)

  // They stand well back from the jetties, and too far from the exits for anyone to get out yet.
  for k in 0..5000 {
    if world.crowd.present() == capacity { break }
    _ = world.crowd.land(
      meters.nearest_spot(vec2(10 + F32(k % 125) * 0.6, 14 + F32(k / 125) * 0.6)),
      :station,
    )
  }

  world.run(1)
  expect (world.crowd.present(), world.crowd.landed) == (3000, 3000)
  expect world.ferries.map(boat => boat.aboard) == [1000, 2000]

  for id in 0..5 { world.crowd.step(id, Exit.station.gate(), []) }
  world.run(1)
  expect (world.crowd.present(), world.crowd.landed, world.crowd.exited.sum()) == (3000, 3005, 5)
  expect world.headcount() == 6000
}

test "only those who leave after their deadlines are counted late" {
  var world = empty_square()
  for seconds_left in [-5, 5, 9] {
    world.put_someone(meters.point(Exit.buses.gate()), :buses, walker: Walker {
      seconds_left: F32(seconds_left),
    })
  }

  world.tick()
  expect (world.crowd.exited.sum(), world.leavers.sum(outcomes => outcomes.late)) == (3, 1)
  expect world.leavers[Int(Exit.buses)] == Outcomes { dry: 2, late: 1 }
}

// ## Umbrellas and guests

// It's pouring, and someone who hates that stands at each of the places with an umbrella.
fn downpour_on(places: [Vec2]) -> World {
  var world = empty_square(drizzle: 100)
  for at in places {
    world.put_someone(at, :station, walker: Walker { has_umbrella: true, dislike: 1 })
  }

  world
}

fn World.are_open(self) -> List<Bool> { @bodies().map(body => body.cover is :umbrella(_)) }

// Of the people in an area who have umbrellas, how many in a hundred have them up.
fn World.percent_open(self, area: geometry.Shape) -> Int {
  owners = @bodies()
    .filter(body => @walkers[body.id].has_umbrella and meters.outline(area).is_near(body.at, 0))
  100 * owners.count(body => body.cover is :umbrella(_)) / owners.size
}

fn distance_to_gate(person: Person) -> F64 {
  F64(person.at.x - person.goal.x).hypot(F64(person.at.y - person.goal.y))
}

test "umbrellas bloom in the open, shut on the jetties, and are put away when the rain stops" {
  set_time_limit(180s)
  (open_ground, jetties) =
    (plan.box(9_000, 10_000, 87_000, 36_000), plan.box(0, 43_000, 96_000, 46_000))
  var world = World(2)
  world.run(30)
  expect world.percent_open(open_ground) > 50
  expect world.percent_open(jetties) < 15
  world.weather.set(0, 0)
  world.run(1)
  expect world.percent_open(open_ground) == 0
}

test "nobody opens an umbrella under a roof" {
  var world = downpour_on([vec2(31, 34.5), vec2(48, 34.5)])
  world.run(1)
  expect world.are_open() == [false, true]
}

// The routes haven't heard of the stall yet, so neither knows that its canopy would keep them dry.
test "nobody opens an umbrella into a stall that has just been wheeled up" {
  var world = downpour_on([vec2(20 + 1.9 + 0.6, 33), vec2(20 - 1.9 - 0.599, 33)])
  world.market.move(0, vec2(20, 33))
  for body in world.bodies() { world.think(body, []) }
  expect world.are_open() == [true, false]
}

test "an umbrella snaps shut within a tick of a stall being dropped on it" {
  var world = downpour_on([vec2(20, 33), vec2(26, 33)])
  expect world.crowd.open(0, []) and world.crowd.open(1, [])
  world.market.move(0, vec2(20, 33))
  world.tick()
  expect world.are_open() == [false, true]
}

test "strangers share umbrellas for seconds at a time, and each tick brings every guest closer" {
  set_time_limit(180s)
  var world = World(3), shared_ticks = 0, joinings = 0
  for _ in 0..30 * ticks_per_second {
    before = world.crowd.people
    world.tick()
    for id, slot in world.crowd.people {
      // It goes for anyone who's steering by an umbrella, whether or not they count as its guest.
      if world.walkers[id].host is not none and slot is some(now) and before[id] is some(was) {
        expect distance_to_gate(now) < distance_to_gate(was)
      }

      if slot is some(now) and now.cover is :guest_of(_) and before[id] is some(was) {
        expect distance_to_gate(now) < distance_to_gate(was)
        shared_ticks += 1
        if was.cover != now.cover { joinings += 1 }
      }
    }
  }

  expect joinings > 100
  expect shared_ticks / joinings > 2 * ticks_per_second
}

test "a guest who's being led away from their gate lets go, and doesn't tag along" {
  var world = downpour_on([vec2(48, 33), vec2(49, 33)])
  expect world.crowd.open(0, [])
  world.crowd.step(1, meters.nearest_spot(vec2(48.7, 33)), [])
  expect world.crowd.join(1, 0)
  world.walkers[0].velocity = vec2(0, 1.5)
  world.walkers[1] = Walker { dislike: 1, host: 0, velocity: vec2(0, 1.5) }
  world.tick()
  expect world.person(1).cover is :bare
  expect world.walkers[1].host is none
}

// The crowd goes by one guest to an umbrella, but it's the world that has to turn the others away.
test "whoever finds that an umbrella is taken gives it up within a fifth of a second" {
  set_time_limit(180s)
  var world = World(12), ticks_in_vain = List.filled(capacity, 0), disappointments = 0
  world.weather.set(0, 100)
  for _ in 0..20 * ticks_per_second {
    hosts = world.walkers.map(walker => walker.host)
    world.tick()
    for me in world.bodies() {
      if me.host != hosts[me.id] { ticks_in_vain[me.id] = 0 }
      is_taken = me.host is some(host)
        and world.crowd.people[host]?.cover is some(:umbrella(some(guest)))
        and guest != me.id
      ticks_in_vain[me.id] = if is_taken { ticks_in_vain[me.id] + 1 } else { 0 }
      expect ticks_in_vain[me.id] <= 6
      if ticks_in_vain[me.id] == 1 { disappointments += 1 }
    }
  }

  expect disappointments > 10
}

// ## Getting wet

// An owner, their guest, someone under an arcade and someone in the open, in a drizzle of 100.
fn four_in_the_rain() -> World {
  var world = downpour_on([vec2(48, 36), vec2(49, 36), vec2(31, 34.5), vec2(74, 36)])
  for id in 1..4 { world.walkers[id] = Walker { dislike: 1 } }
  world.walkers[3].dislike = 0
  expect world.crowd.open(0, [])
  world.crowd.step(1, meters.nearest_spot(vec2(48.52, 36)), [])
  expect world.crowd.join(1, 0)
  world.walkers[1].host = 0
  world
}

test "the rain wets whoever is in the open, and not an owner, a guest or someone under a roof" {
  var world = four_in_the_rain()
  world.run(5)
  expect world.person(0).cover == crowd.Cover.umbrella(1)
  expect world.walkers[..3].map(walker => walker.soaking) == [0, 0, 0]
  expect (world.walkers[3].soaking - 0.16).abs() < 0.01
}

test "a stranger's canopy keeps no rain off someone who isn't its guest" {
  var world = downpour_on([vec2(48, 36), vec2(49, 36)])
  world.walkers[1] = Walker { dislike: 0 }
  expect world.crowd.open(0, [])
  for _ in 0..5 * ticks_per_second {
    world.crowd.step(1, Spot { ..world.person(0).at, x: world.person(0).at.x + 450 }, [])
    for id in 0..2 { world.walkers[id].velocity = vec2(0, -1) }
    world.tick()
    expect world.person(0).cover == crowd.Cover.umbrella(none)
    expect world.person(1).at.is_within(canopy_radius, world.person(0).at)
  }

  expect (world.walkers[1].soaking - 0.16).abs() < 0.01
}

test "someone gets no wetter from the moment that they step under a roof" {
  var world = downpour_on([vec2(31, 35.1 + F32(each(0..6)) * 0.05)])
  world.walkers[0] = Walker { dislike: 1, rain: 0.8 }
  while world.person(0).at.y >= 35_000 { world.tick() }
  soaking = world.walkers[0].soaking
  world.run(1)
  expect soaking > 0 and world.walkers[0].soaking == soaking
}

test "on a busy square, a tick wets only those who end it with no cover of any kind" {
  set_time_limit(180s)
  var world = World(17), wettings = 0
  world.weather.set(2, 100)
  for _ in 0..25 * ticks_per_second {
    before = world.walkers.map(walker => walker.soaking)
    world.tick()
    for me in world.bodies() {
      if world.walkers[me.id].soaking <= before[me.id] { continue }
      expect me.cover is :bare and not world.terrain.roofs.any(roof => roof.is_near(me.at, -0.001))
      wettings += 1
    }
  }

  expect wettings > 10_000
}

test "people wait out a downpour under cover, and move on when it ends" {
  set_time_limit(180s)
  var world = World(4)
  world.weather.set(0, 100)
  world.run(30)
  waiting = world.bodies().filter(body => world.walkers[body.id].is_waiting)
  expect waiting.count(body => world.terrain.seems_roofed(body.at) and body.velocity.length() < 0.5)
    > 50
  world.weather.set(0, 0)
  world.run(1)
  expect world.bodies().all(body => not world.walkers[body.id].is_waiting)
}

// ## Walkways

// They have no umbrella, and ten minutes to spare.
fn caught_short_of_the_station() -> World {
  var world = downpour_on([vec2(48, 17)])
  world.market.set(0)
  world.walkers[0] = Walker { dislike: 0.5, velocity: Vec2.zero() }
  world.walkers[0].seconds_left += 600 - world.walkers[0].spare_seconds(world.person(0))
  world
}

test "someone waits dry under a walkway, and goes on through the rain once it's packed away" {
  var world = caught_short_of_the_station()
  world.walkways = walkways_at([vec2(48, 12)])
  world.run(30)
  expect world.walkers[0].is_waiting and world.walkways.roofs[0].covers(world.person(0).at)
  expect world.walkers[0].soaking == 0
  world.walkways.set(0)
  world.run(1)
  expect world.walkers[0].soaking > 0
  world.run(14)
  expect world.crowd.exited[Int(Exit.station)] == 1

  var without = caught_short_of_the_station()
  without.run(5)
  expect 0.15 <= without.walkers[0].soaking <= 0.17
}

test "a walkway that's put over an owner and their guest folds the umbrella, and keeps both dry" {
  var world = four_in_the_rain()
  for _ in 0..ticks_per_second + each(0..12) { world.tick() }
  expect world.person(1).cover == crowd.Cover.guest_of(0)
  world.walkways = walkways_at([vec2(world.bodies()[0].at.x, 32.5)])
  world.run(1)
  expect world.person(0).cover is :bare and world.person(1).cover is :bare
  expect world.walkers[1].host is none
  expect world.walkers[..2].map(walker => walker.soaking) == [0, 0]
}

test "someone who minds the rain goes out of their way for a walkway, wherever it's been moved to" {
  walkway = vec2(each(17, 25), 26)
  var world = empty_square(drizzle: 100), ticks_under = 0
  world.market.set(0)
  world.walkways = walkways_at([vec2(42 - walkway.x, 26)])
  world.run(2)
  world.walkways.move(0, walkway)
  world.run(2)
  world.put_someone(vec2(21, 36), :old_town, walker: Walker { dislike: 0.25 })
  while world.person(0).at.y > 18_000 {
    world.tick()
    if world.walkways.is_roofed(world.person(0).at) { ticks_under += 1 }
  }

  expect ticks_under > 6 * ticks_per_second
}

test "with walkways flying about a busy square, nobody who's under one gets wetter" {
  set_time_limit(180s)
  var world = World(18), rng = random.new(18), sheltered = 0
  world.weather.set(2, 100)
  world.walkways.set(walkways.most_walkways)
  for tick in 0..20 * ticks_per_second {
    (x, y) = rng.float32_pair()
    if tick % 7 == 0 { world.walkways.move(rng.below(8), vec2(x * 96, 25 + y * 15)) }
    if tick % 23 == 0 { world.walkways.turn(rng.below(8)) }
    (before, roofs) = (world.walkers.map(walker => walker.soaking), world.walkways.outlines())
    world.tick()
    for me in world.bodies() {
      if roofs.any(roof => roof.is_near(me.at, -0.001)) {
        expect world.walkers[me.id].soaking <= before[me.id]
        sheltered += 1
      }
    }
  }

  expect sheltered > 10_000
}

// ## Stalls that move through the crowd

test "whatever is dragged through the crowd, everyone gets out in the end" {
  set_time_limit(600s)
  var world = World(5), rng = random.new(5)
  world.market.set(market.most_stalls)
  world.weather.set(weather.most_showers, 100)
  for edit boat in world.ferries { boat.aboard = 400 }
  for k in 0..40 {
    (x, y) = rng.float32_pair()
    world.market.move(k % market.most_stalls, vec2(10 + x * 76, 10 + y * 28))
    world.weather.move(k % weather.most_showers, vec2(y * 96, x * 46))
    world.run(1)
  }

  world.ferries.clear()
  world.run(200)
  expect (world.crowd.present(), world.crowd.exited.sum()) == (0, 800)
}

// The crowd only looks at where a step ends, so a long one could cross a wall. This measures in
// meters, and so shares none of the rules' geometry.
test "with stalls flying about, nobody leaps or walks into a counter, and no canopy cuts one" {
  set_time_limit(180s)
  var world = World(13), rng = random.new(13), brushes = 0
  world.market.set(market.most_stalls)
  world.weather.set(0, 100)
  for second in 0..30 {
    (x, y) = rng.float32_pair()
    world.market.move(second % market.most_stalls, vec2(10 + x * 76, 25 + y * 15))
    counters = world.market.outlines()
    for tick in 0..ticks_per_second {
      before = world.crowd.people
      world.tick()
      for me in world.bodies() {
        // A newcomer may have the id of someone who left in this very tick.
        if world.walkers[me.id].walked == 0 { continue }
        from = meters.point((before[me.id] else panic("only a newcomer wasn't here")).at)
        expect (me.at - from).length() < 0.6
        for counter in counters {
          if not counter.is_near(me.at, 0.7) { continue }

          // People notice within four ticks that a stall has moved.
          if tick >= 4 and counter.distance(from) > 0 { expect counter.distance(me.at) > 0 }
          if me.cover is :umbrella(_) {
            expect counter.distance(me.at) > 0.599
            brushes += 1
          }
        }
      }
    }
  }

  expect brushes > 10
}

// ## Following

test "only someone who's within 2 m of the place that's asked for is followed" {
  var world = empty_square()
  world.put_someone(vec2(48, 33), :station)
  world.follow(vec2(49.9, 33))
  expect world.followed == Followed.crossing(0)
  world.follow(vec2(50.1, 33))
  expect world.followed is none
}
