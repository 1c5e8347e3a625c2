test "a spot comes back from meters unchanged" (spot: Spot) {
  expect nearest_spot(point(spot)) == spot
}

test "an outline's distance is positive outside and negative inside" {
  pill = Outline { center: vec2(10, 10), half_size: vec2(2, 0), rounding: 1 }
  expect pill.distance(vec2(15, 14)) == 4
  expect pill.distance(vec2(9, 10.5)) == -0.5
}

test "a walk comes as near to an outline as its nearest point does" (ends: (i8, i8, i8, i8)) {
  box = Outline { center: vec2(1, -1), half_size: vec2(2, 1), rounding: 0.5 }
  (from, to) = (vec2(F32(ends.0), F32(ends.1)) / 16, vec2(F32(ends.2), F32(ends.3)) / 16)
  var nearest: F32 = 100
  for k in 0..=2000 {
    nearest = min(nearest, box.distance(from.mix(to, F32(k) / 2000)))
  }

  expect (box.distance_to_line(from, to) - max(nearest, -0.5)).abs() < 0.01
}
