fn after(take ferry: Ferry, seconds: Int) -> Ferry {
  for _ in 0..seconds * 10 { ferry.step(0.1) }
  ferry
}

test "a ferry stays at its berth while anyone is aboard" {
  expect after(Ferry { berth: :west, voyage: :arriving(1), aboard: 1 }, 600).is_unloading()
}

test "an empty ferry sails, and comes back full" {
  empty = Ferry { berth: :east, voyage: :docked, aboard: 0 }
  expect after(empty, 20).voyage is :leaving(_)
  expect not after(empty, 40).is_unloading()
  expect after(empty, 50) == Ferry { berth: :east, voyage: :docked, aboard: 2000 }
}

test "neither end comes nearer to the quay than it lies at the berth" {
  ferry = Ferry { berth: each(Berth.all), voyage: :leaving(F32(each(0..=20)) / 20) }
  expect ferry.center().y - half_size.x * ferry.angle().sin().abs() >= 49.09
}
