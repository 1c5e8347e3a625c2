const moment: F32 = 1.0 / 30.0

fn walking(id: crowd.Id, at: Vec2, velocity: Vec2) -> Body { Body { id, at, velocity } }

// Walks two people on for six seconds, checks that both get by, and returns how near they came.
fn nearest_pass(first: Body, second: Body) -> F32 {
  var a = first, b = second, nearest: F32 = 100
  for _ in 0..180 {
    (a, b) = (steer(a, first.velocity, [b], moment), steer(b, second.velocity, [a], moment))
    nearest = min(nearest, (a.at - b.at).length())
  }

  expect (a.at - first.at).length() > 6.5 and (b.at - second.at).length() > 6.5
  nearest
}

test "two people who meet head on, or at a crossing, pass without touching" {
  other = each(walking(1, vec2(4, 0), vec2(-1.5, 0)), walking(1, vec2(0, 4), vec2(0, -1.5)))
  expect nearest_pass(walking(0, vec2(-4, 0), vec2(1.5, 0)), other) > 2 * body_radius
}

test "nobody swerves for someone who's going to miss them" {
  me = walking(0, vec2(0, 0), vec2(1.5, 0))
  other = each(walking(1, vec2(1.5, 1), vec2(-1.5, 0)), walking(1, vec2(1, 0), vec2(2, 0)))
  expect steer(me, me.velocity, [other], moment).velocity == me.velocity
}

test "someone who walks into a wall slides along it" {
  wall = Outline { center: vec2(10, 0), half_size: vec2(10, 5) }
  expect (keep_out_of([wall], vec2(2.9, 5.3), vec2(3, 5.1)) - vec2(3, 5.24)).length() < 0.001
  expect keep_out_of([wall], vec2(2.9, 5.3), vec2(3, 5.3)) == vec2(3, 5.3)
}

test "two umbrellas pass without their rims meeting" {
  first = Body { ..walking(0, vec2(-4, 0), vec2(1.5, 0)), cover: :umbrella(none) }
  second = Body { ..walking(1, vec2(0, 4), vec2(0, -1.5)), cover: :umbrella(none) }
  expect nearest_pass(first, second) >= 1.2
}
