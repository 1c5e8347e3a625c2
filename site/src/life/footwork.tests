import math
import ../rules/plan { Exit }
import ./layouts { first_stalls_at, stalls_at }

// ## Barricades

// A hundred latecomers are about to run at the Old Town's lane, whose mouth is from (20.5, 6) to
// (23.5, 6). The first stall stands at the given place.
fn rush_at(stall: Vec2) -> World {
  var world = square_with(first_stalls_at([stall]))
  for k in 0..100 {
    at = vec2((if k % 2 == 0 { 11 } else { 28 }) + F32(k / 10) * 0.55, 6.3 + F32(k % 10 / 2) * 0.55)
    world.put_someone(at, :old_town, walker: Walker { luck: F32(k) / 100, seconds_left: 0 })
  }

  world
}

test "stalls across a lane hold everyone back until they're moved" {
  set_time_limit(600s)
  var world = World(6)
  world.market.move(0, vec2(22, 7.1))
  world.run(55)
  expect world.crowd.exited[Int(Exit.old_town)] == 0
  world.market.move(0, vec2(17, 27))
  world.run(15)
  expect world.crowd.exited[Int(Exit.old_town)] > 50
}

test "two stalls that touch bar the Station's lane, and the other exits carry on" {
  set_time_limit(600s)
  var world = World(1)
  world.market.move(0, vec2(46.1, 7.1))
  world.market.move(1, vec2(49.9, 7.1))
  expect world.market.counters[..2].map(counter => counter.center)
    == [Spot { x: 46_100, y: 7_100 }, Spot { x: 49_900, y: 7_100 }]
  world.run(90)
  for exit in Exit.all {
    count = world.crowd.exited[Int(exit)]
    expect if exit == :station { count == 0 } else { count > 100 }
  }
}

test "hundreds queue at a barricade without being crushed" {
  set_time_limit(600s)
  var world = World(1)
  world.market.move(0, vec2(46.1, 7.1))
  world.market.move(1, vec2(49.9, 7.1))
  world.run(75)
  queue = world.bodies().filter(body => (body.at - vec2(48, 8)).length() < 12)
  expect queue.size > 250
  expect queue.all(a => queue.all(b => a.id == b.id or (a.at - b.at).length() > 0.25))
}

test "a stall still bars a lane when it stands a hand's breadth from the wall" {
  set_time_limit(180s)
  var world = rush_at(vec2(22, 7.3))
  world.run(30)
  expect world.crowd.exited.sum() == 0
}

// A gap between two corners has no depth, so a single step could cross it.
test "however a stall's corner is set by a house's, a rush never gets through less than 44 cm" (
  seed: Int,
) {
  set_time_limit(600s)
  var rng = random.new(seed)
  (gap, angle) = (F32(rng.between(400, 438)) / 1000, F32(rng.between(5, 85)) / 360 * math.tau)
  offset = shading.direction(angle) * gap
  var world = rush_at(
    if rng.chance(0.5) { vec2(21.6 - offset.x, 7.1 + offset.y) } else { vec2(22.4, 7.1) + offset }
  )
  world.run(15)
  expect world.crowd.present() == 100 and world.bodies().all(body => body.at.y > 6)
}

// ## Squeezing past

test "someone who's pinched between two stalls gets out, whichever of them was moved" {
  var world = empty_square(drizzle: 100)
  world.put_someone(vec2(20, 33), :station, walker: Walker { has_umbrella: true, dislike: 1 })
  (pinching, standing) = each((0, 1), (1, 0))
  world.market.move(standing, vec2(20, 33 - 1.1 - 0.25))
  world.market.move(pinching, vec2(20, 33 + 1.1 + 0.1))
  world.run(10)
  expect (meters.point(world.person(0).at) - vec2(20, 33)).length() > 5
}

test "someone who runs at a gap between corners with millimeters to spare doesn't dither there" {
  set_time_limit(180s)
  (east, south) = each((0.134, 0.433), (0.433, 0.134), (0.32, 0.32))
  second = vec2(48.8 + F32(east), 9.3 + F32(south))
  var world = square_with(stalls_at([vec2(45, 7.1), second, second + vec2(3.8, -2.2)]))
  world.put_someone(vec2(each(42, 46), 14), :station, walker: Walker { seconds_left: 0 })
  world.run(15)
  expect world.crowd.exited[Int(Exit.station)] == 1
}

test "people who meet from both sides of a narrow gap sort themselves out" {
  set_time_limit(600s)
  var world = square_with(first_stalls_at([vec2(31.296, 7.649), vec2(33.599, 10.155)]))
  standoff = [
    (vec2(33.251, 6.24), Exit.station),
    (vec2(33.712, 6.24), Exit.trams),
    (vec2(34.196, 6.24), Exit.old_town),
    (vec2(33.499, 6.688), Exit.old_town),
    (vec2(33.999, 6.678), Exit.old_town),
  ]
  for k, (at, goal) in standoff {
    world.put_someone(at, goal, walker: Walker {
      luck: F32(k) / 5,
      seconds_left: 0,
      velocity: Vec2.zero(),
    })
  }

  world.run(120)
  expect world.crowd.present() == 0
}

test "people who meet head on in an alley of 50 cm get past each other" {
  set_time_limit(180s)
  var world =
    square_with(stalls_at([vec2(45.85, 7.1), vec2(45.85, 9.3), vec2(50.15, 7.1), vec2(50.15, 9.3)]))
  for k in 0..each(1, 5) {
    world.put_someone(vec2(48, 5.5 - F32(k) * 0.6), :trams)
    world.put_someone(vec2(48, 11 + F32(k) * 0.6), :station)
  }

  world.run(90)
  expect world.crowd.present() == 0
}

// The mouth is at (54.5, 38.9), between the first two stalls. These two once jostled each other
// back from it for good.
test "two who reach the mouth of an alley together don't jam in it" {
  set_time_limit(180s)
  var world = square_with(stalls_at([
    vec2(52.253, 37.626), vec2(56.653, 37.616), vec2(54.901, 40.726), vec2(58.968, 40.317),
    vec2(56.034, 34.925), vec2(41.145, 40.3), vec2(41, 37.662), vec2(45.238, 37.194),
    vec2(41.643, 34.594),
  ]))
  from_the_east = Walker {
    luck: 0.13879925,
    pace: 1.319715,
    seconds_left: 129.94861,
    dislike: 0.4005659,
  }

  from_the_west = Walker {
    luck: 0.5981649,
    pace: 1.284559,
    seconds_left: 99.377495,
    dislike: 0.94175774,
  }

  world.put_someone(vec2(56.122, 39.171), :old_town, walker: from_the_east)
  world.put_someone(vec2(52.951, 38.982), :old_town, walker: from_the_west)
  world.run_until(240, now => now.crowd.present() == 0)
}
