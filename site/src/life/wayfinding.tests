import ../rules/plan { Exit }
import ./heaps { Reach, draw_heap, jams, reach_of, right_away, traps }
import ./layouts { first_stalls_at, stalls_at }
import ./mazes

// ## Gaps, corners and alleys

test "someone in the open corner between two stalls walks round them" {
  set_time_limit(180s)
  var world = square_with(stalls_at([vec2(34.8, 20.8), vec2(38.6, 18.6)]))
  world.put_someone(vec2(36.94, 19.94), :station)
  world.run(60)
  expect world.crowd.exited[Int(Exit.station)] == 1
}

test "someone goes through a gap in a long row of stalls, and not round it, wherever the gap lies" {
  set_time_limit(180s)
  (half_gap, middle) = (F32(each(25, 45)) / 100, 70 + F32(each(0..5)) / 10)
  row = List
    .filled_by(4, k => half_gap + 1.9 + 3.8 * F32(k))
    .flat_map(offset => [vec2(middle - offset, 30), vec2(middle + offset, 30)])
  var world = square_with(stalls_at(row))
  world.put_someone(vec2(72, 38), :offices)
  world.run(12)
  expect world.person(0).at.y < 28_000
}

// The waypoint at (67.998, 14.31) is 2 mm from the next cell, and people wander by their luck.
test "nobody keeps turning back for a waypoint that they've just passed" {
  set_time_limit(180s)
  var world =
    square_with(stalls_at([vec2(70.498, 13.76), vec2(66.22, 11.407), vec2(72.697, 16.237)]))
  walker = Walker { luck: F32(each(0..12)) / 12, velocity: Vec2.zero() }
  world.put_someone(vec2(68, 14.318), :buses, walker: walker)
  world.run(3)
  expect not world.person(0).at.is_within(2_000, Spot { x: 68_000, y: 14_318 })
}

// ## Mazes

// In meters. Stalls are placed to the nearest millimeter, so these leave one to spare.
const gaps: List<F32> = [0.001, 0.001, 0.2, 0.4, 0.438, 0.501, 0.501, 0.501, 0.6, 0.9, 1.3]

// Someone whose temperament and deadline are drawn as a passenger's are.
fn World.put_passenger(edit self, at: Spot, goal: Exit, edit rng: Rng) {
  @put_someone(meters.point(at), goal, walker: Walker(Person { at, goal }, edit rng))
}

// They're few and far apart, and all go one way, so that nobody is jostled out of a corner.
test "from any corner of any maze, whoever has a way of 50 cm to their gate gets there" (
  seed: Int,
) {
  set_time_limit(600s)
  var rng = random.new(seed)
  var world = square_with(mazes.draw_maze(gaps, edit rng))
  goal = Exit.all[rng.below(exit_count)]
  for _ in 0..20 {
    start = mazes.draw_corner(world.market.counters, edit rng)
    if mazes.has_way(world.market.counters, start, goal.gate(), 500)
        and world.bodies().all(other => (other.at - meters.point(start)).length() > 1) {
      world.put_passenger(start, goal, edit rng)
    }
  }

  world.run_until(240, now => now.crowd.present() == 0)
}

// Sixty people of every kind start all over a maze. Some may have no way out, and get in the way.
test "in a crowded maze, a way of 50 cm gets anyone there, and nobody takes one under 44" (
  seed: Int,
) {
  set_time_limit(600s)
  var rng = random.new(seed)
  var world = square_with(mazes.draw_maze(gaps, edit rng)), with_a_way = List<Id>()
  world.weather.set(0, rng.below(2) * 100)
  counters = copy world.market.counters
  for id in 0..60 {
    (start, goal) = (mazes.draw_spot(counters, edit rng), Exit.all[rng.below(exit_count)])
    world.put_passenger(start, goal, edit rng)
    if mazes.has_way(counters, start, goal.gate(), 500) { with_a_way.push(id) }
  }

  first = copy world.crowd.people
  world.run_until(300, now => with_a_way.all(id => now.crowd.people[id] is none))
  for id, slot in first {
    was = slot else continue
    expect mazes.has_way(counters, was.at, world.crowd.people[id]?.at else was.goal.gate(), 440)
  }
}

// A search of two thousand mazes found these. The ways turn round the corner of a house, of a jetty
// and of a flower bed, and the last passes the mouth of an alley that's 444 mm wide.
test "the mazes that have caught someone out before" {
  set_time_limit(180s)
  for (stalls, start, goal) in [
    (
      [vec2(22.38, 7.601), vec2(20.631, 10.351), vec2(18.589, 13.052), vec2(16.463, 7.916)],
      vec2(23.316, 11.039),
      Exit.old_town,
    ),
    (
      [vec2(36.836, 40.474), vec2(40.836, 40.187), vec2(39.196, 37.986), vec2(43.638, 37.699)],
      vec2(39.489, 41.726),
      Exit.old_town,
    ),
    (
      [vec2(40.982, 40.399), vec2(40.916, 37.499), vec2(54.647, 40.899), vec2(36.946, 37.757)],
      vec2(51.701, 41.504),
      Exit.offices,
    ),
    (
      [vec2(31.003, 17.101), vec2(27.202, 14.9), vec2(22.958, 14.4), vec2(23.943, 17.101)],
      vec2(25.079, 15.432),
      Exit.old_town,
    ),
  ] {
    var world = square_with(stalls_at(stalls))
    world.put_someone(start, goal)
    world.run_until(120, now => now.crowd.exited.sum() == 1)
  }
}

// ## Under the stalls

const standing_still = Walker { velocity: vec2(0, 0) }

fn World.is_under_a_counter(self, id: Id) -> Bool {
  not are_clear_of(@market.counters, @person(id).at, crowd.body_radius)
}

// The second of these has others on its west, its east and its north.
const block = [vec2(20, 33), vec2(23.8, 33), vec2(27.6, 33), vec2(23.8, 30.8)]

test "someone under a block of stalls leaves by the side that's open, and goes on to their gate" {
  set_time_limit(180s)
  var world = empty_square()
  world.put_someone(vec2(23.8, 33), :station)
  world.market = first_stalls_at(block)
  world.run_until(15, now => not now.is_under_a_counter(0))
  expect world.person(0).at.y >= 34_320
  while world.ticks < 90 * ticks_per_second { world.tick() }
  expect world.crowd.exited[Int(Exit.station)] == 1
}

test "someone who's boxed in stays put and counted, until a way opens" {
  set_time_limit(180s)
  var world = empty_square()
  world.put_someone(vec2(23.8, 33), :station)
  world.market = first_stalls_at(block + [vec2(23.8, 35.2)])
  world.run(60)
  expect (meters.point(world.person(0).at) - vec2(23.8, 33)).length() < 0.3
  expect (world.crowd.present(), world.crowd.exited.sum()) == (1, 0)
  world.market.move(4, vec2(23.8, 39.5))
  world.run(15)
  expect not world.is_under_a_counter(0)
}

test "someone who's under two stalls leaves through the one that isn't boxed in" {
  set_time_limit(180s)
  var world = empty_square()
  world.put_someone(vec2(23.8, 34), :station, walker: standing_still)
  world.market = first_stalls_at(block + [vec2(23.8, 35.2)])
  world.run(15)
  expect not world.is_under_a_counter(0)
}

test "someone in an alley between stalls finds its end, if it's 45 cm wide or more" {
  set_time_limit(180s)
  half_gap = F32(each(225, 250, 350, 450)) / 1000
  var world = empty_square()
  world.put_someone(vec2(23.8, 33), :station)
  (north, south) = (31.9 - half_gap, 34.1 + half_gap)
  world.market =
    first_stalls_at([vec2(22, north), vec2(25.8, north), vec2(22, south), vec2(25.8, south)])
  world.run(15)
  expect world.person(0).at.y < 28_000
}

test "someone under a barricade comes out on their gate's side, unless it only brushed them" {
  set_time_limit(180s)
  (y, goal, gets_there) =
    each((7.9, Exit.old_town, true), (6.3, Exit.trams, true), (8.3, Exit.old_town, false))
  var world = empty_square()
  world.put_someone(vec2(22, F32(y)), goal, walker: standing_still)
  world.market = first_stalls_at([vec2(22, 7.1)])
  world.run(30)
  expect (world.crowd.exited.sum() == 1) == gets_there
}

// If the gap were shut, they'd have to come out on the square's side.
test "someone under a barricade that has a gap comes out by the nearer side, and goes through it" {
  set_time_limit(180s)
  var world = square_with(stalls_at([vec2(45.85, 7.1), vec2(50.15, 7.1)]))
  world.put_someone(vec2(45.85, 6.3), :trams)
  while world.is_under_a_counter(0) { world.tick() }
  expect world.person(0).at.y < 6_000
  world.run(60)
  expect world.crowd.exited[Int(Exit.trams)] == 1
}

test "nobody is left under a block of stalls that's put down on the busy square" {
  set_time_limit(600s)
  var world = World(1)
  world.run(40)  // This is the page as it opens.
  world.market = stalls_at(layouts.block_by_the_old_town)
  expect world.bodies().count(body => world.is_under_a_counter(body.id)) > 5
  world.run(60)
  expect world.bodies().filter(body => world.is_under_a_counter(body.id)).map(body => body.at) == []
}

// ## Heaps

// Has someone walk out from under a heap as far as the slow model says that they could, and returns
// how far that is.
fn walk_out_of(heap: Market, drizzle: weather.Percent, at: Vec2, walker: Walker) -> Reach {
  start = meters.nearest_spot(at)
  reach = reach_of(heap.counters, start)
  if reach == :nowhere { return reach }

  var world = empty_square(drizzle: drizzle)
  world.market = heap
  for _ in 0..ticks_per_route { world.tick() }
  world.put_someone(at, :buses, walker: walker)
  world.run_until(15, now => not now.is_under_a_counter(0))

  // Nobody dawdles under a roof once the rain has stopped.
  world.weather.set(0, 0)
  if reach == :away {
    world.run_until(60, now => not start.is_within(right_away, now.person(0).at))
  }

  reach
}

// Heaps stand in the open, and against walls, the water, lanes, trees, flower beds and the
// fountain.
test "under any heap of stalls, whoever could walk out does, and gets away if they could" (
  seed: Int,
) {
  set_time_limit(600s)
  var rng = random.new(seed)
  drizzle = rng.below(2) * 100
  (x, y) = rng.float32_pair()
  heap = draw_heap(vec2(5 + x * 50, 5 + y * 38), edit rng)
  (across, down) = rng.float32_pair()
  under = heap.outlines()[0]
  at = under.center + (vec2(across, down) * 2 - 1) * under.half_size
  person = Person { at: meters.nearest_spot(at), goal: :buses }
  if plan.has_space_for(person.at, body_radius) {
    _ = walk_out_of(heap, drizzle, at, Walker(person, edit rng))
  }
}

test "the heaps that have caught someone out before" {
  set_time_limit(180s)
  trap = traps[each(0..traps.size)]
  expect walk_out_of(stalls_at(trap.stalls), trap.drizzle, trap.at, trap.walker) == trap.reach
}

test "a crowd that has a heap put down on it doesn't jam in the gaps" {
  set_time_limit(600s)
  jam = jams[each(0..jams.size)]
  var world = World(jam.seed)
  world.weather.set(2, jam.drizzle)
  world.run(25)
  world.market = stalls_at(jam.stalls)
  world.ferries.clear()
  expect world.bodies().count(body => world.is_under_a_counter(body.id)) >= 20
  world.run(15)
  expect world.bodies().all(
    body => not world.is_under_a_counter(body.id)
      or reach_of(world.market.counters, world.person(body.id).at) == :nowhere
  )
  world.weather.set(0, 0)
  world.run(120)
  expect world.bodies()
    .all(body => reach_of(world.market.counters, world.person(body.id).at) != :away)
}
