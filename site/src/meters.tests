test "a spot comes back from meters unchanged" (spot: Spot) {
  expect nearest_spot(point(spot)) == spot
}

test "an outline's distance is positive outside and negative inside" {
  pill = Outline { center: vec2(10, 10), half_size: vec2(2, 0), rounding: 1 }
  expect pill.distance(vec2(15, 14)) == 4
  expect pill.distance(vec2(9, 10.5)) == -0.5
}
