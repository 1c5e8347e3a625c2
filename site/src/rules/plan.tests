test "each gate can be stood at, and counts only for its own exit" {
  exit = each(Exit.all)
  expect has_space_for(exit.gate(), 400)
  expect Exit.all.filter(other => other.is_reached_from(exit.gate())) == [exit]
  expect Exit.all.size == exit_count
}

test "a jetty can be stood on, and the water beside it can't" {
  x = each(jetties)
  expect has_space_for(Spot { x, y: 45_000 }, 2_000)
  expect not has_space_for(Spot { x: x + each(-2_100, 2_100), y: 45_000 }, 1)
}

test "all along the harbor, there's space only on the jetties" {
  y = each(42_000, 44_000, 45_999)
  for x in 0..geometry.width by 10 {
    is_on_a_jetty = [15, 26, 37, 59, 70, 81].any(middle => (x - middle * 1000).abs() <= 1_780)
    expect has_space_for(Spot { x, y }, 220) == is_on_a_jetty
  }
}

test "an exit is reached only in its own lane, so nobody is counted out in the open square" {
  exit = each(Exit.all)
  for x in 0..geometry.width by 250 {
    for y in 0..geometry.depth by 250 {
      spot = Spot { x, y }
      if exit.is_reached_from(spot) {
        expect square.is_clear_of(spot, 2_000) and spot.is_within(5_000, exit.gate())
      }
    }
  }
}
