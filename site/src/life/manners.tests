import ../rules/geometry { Spot }

const commuter = Person { at: Spot { x: 48_000, y: 32_000 }, goal: :station }

test "an umbrella goes up for rain, and comes down for a crush or a run" {
  walker = Walker { has_umbrella: true, dislike: 0.6, rain: 0.3 }
  expect not wants_umbrella_up(commuter, Walker { ..walker, rain: 0 })
  expect wants_umbrella_up(commuter, walker)
  expect not wants_umbrella_up(commuter, Walker { ..walker, has_umbrella: false, rain: 1 })
  expect not wants_umbrella_up(commuter, Walker { ..walker, dislike: 0.15 })
  expect not wants_umbrella_up(commuter, Walker { ..walker, seconds_left: 0 })
  expect not wants_umbrella_up(commuter, Walker { ..walker, press: 4 })
  expect wants_umbrella_up(commuter, Walker { ..walker, press: 4, rain: 1 })
}
