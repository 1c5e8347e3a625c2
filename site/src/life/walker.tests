const commuter = Person { at: meters.nearest_spot(vec2(48, 30.5)), goal: :station }

test "someone strolls with time in hand, and runs without it" {
  (early, late) = (Walker { seconds_left: 60 }, Walker { seconds_left: 15 })
  expect early.spare_seconds(commuter) == 35
  expect (early.wanted_velocity(commuter, vec2(0, -1)).length() - 1.5).abs() < 0.01
  expect late.wanted_velocity(commuter, vec2(0, -1)).length() > 2.8
}
