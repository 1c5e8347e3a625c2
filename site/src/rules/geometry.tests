const middle = Spot { x: 10_000, y: 10_000 }

test "a spot at exactly the distance isn't within it" {
  other = Spot { x: 10_300, y: 9_600 }
  expect not middle.is_within(500, other)
  expect middle.is_within(501, other)
}

test "a circle may touch a rectangle's side or corner, but not cross it" {
  box = Shape { center: middle, half_width: 2000, half_depth: 1000 }
  touching =
    each(Spot { x: 12_500, y: 10_000 }, Spot { x: 9_000, y: 8_500 }, Spot { x: 7_700, y: 11_400 })
  expect box.is_clear_of(touching, 500)
  expect not box.is_clear_of(touching, 501)
  expect not box.is_clear_of(middle, 1)
}

test "a shape with only a rounding is a circle" {
  circle = Shape { center: middle, half_width: 0, half_depth: 0, rounding: 4000 }
  expect circle.is_clear_of(Spot { x: 13_000, y: 14_000 }, 1000)
  expect not circle.is_clear_of(Spot { x: 13_000, y: 14_000 }, 1001)
}
