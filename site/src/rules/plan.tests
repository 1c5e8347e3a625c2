test "each gate can be stood at, and counts only for its own exit" {
  exit = each(Exit.all)
  expect has_space_for(exit.gate(), 400)
  expect Exit.all.filter(other => other.is_reached_from(exit.gate())) == [exit]
  expect Exit.all.size == exit_count
}

test "a jetty can be stood on, and the water beside it can't" {
  x = each(jetties)
  expect has_space_for(Spot { x, y: 45_000 }, 2_000)
  expect not has_space_for(Spot { x: x + each(-2_100, 2_100), y: 45_000 }, 1)
}
