import ../rules/geometry { Spot }

const commuter = Person { at: Spot { x: 48_000, y: 32_000 }, goal: :station }

test "an umbrella goes up for rain, and comes down for a crush or a run" {
  walker = Walker { has_umbrella: true, dislike: 0.6, rain: 0.3 }
  expect not wants_umbrella_up(commuter, Walker { ..walker, rain: 0 })
  expect wants_umbrella_up(commuter, walker)
  expect not wants_umbrella_up(commuter, Walker { ..walker, has_umbrella: false, rain: 1 })
  expect not wants_umbrella_up(commuter, Walker { ..walker, dislike: 0.15 })
  expect not wants_umbrella_up(commuter, Walker { ..walker, seconds_left: 0 })
  expect not wants_umbrella_up(commuter, Walker { ..walker, press: 4 })
  expect wants_umbrella_up(commuter, Walker { ..walker, press: 4, rain: 1 })
}

test "a guest picks the nearest free umbrella that's going their way" {
  (north, east) = (shading.vec2(0, -1), shading.vec2(1, 0))
  me = Body { id: 0, at: Vec2.zero(), velocity: north }
  nearby = [
    Body { id: 1, at: east * 0.5, velocity: north },
    Body { id: 2, at: east * 0.8, velocity: north, cover: :umbrella(9) },
    Body { id: 3, at: east * 0.9, velocity: east, cover: :umbrella(none) },
    Body { id: 4, at: east * 1.9, velocity: north, cover: :umbrella(none) },
    Body { id: 5, at: east * 1.2, velocity: north, cover: :umbrella(none) },
  ]
  expect choose_host(me, north, nearby) == 5
  expect choose_host(me, east, nearby) == 3
  expect choose_host(me, -north, nearby) is none
}
