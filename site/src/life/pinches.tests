const stall = plan.box(20_000, 30_000, 23_800, 32_200)

// The other stall's corner is 264 mm east of this one's, and so far south.
fn is_crossed_at_corners(south: Int) -> Bool {
  other = plan.box(24_064, 32_200 + south, 27_864, 34_400 + south)
  is_crossed(Spot { x: 24_100, y: 32_250 }, Spot { x: 23_770, y: 32_500 }, [stall, other])
}

test "corners pinch if they're less than 44 cm apart" {
  expect is_crossed_at_corners(351) and not is_crossed_at_corners(352)
}

test "something round pinches by its edge, and not by its middle" {
  (from, to) = (Spot { x: 12_600, y: 13_100 }, Spot { x: 12_100, y: 13_600 })
  expect is_crossed(from, to, [plan.box(12_447, 13_447, 16_247, 15_647)])
  expect not is_crossed(from, to, [plan.box(12_448, 13_448, 16_248, 15_648)])
}

test "someone who's under a counter may walk out past one that touches it" {
  neighbor = plan.box(23_800, 30_000, 27_600, 32_200)
  expect not is_crossed(Spot { x: 23_500, y: 31_050 }, Spot { x: 23_500, y: 31_150 }, [
    stall,
    neighbor,
  ])
}
