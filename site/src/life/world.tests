fn World.run(edit self, seconds: Int) {
  for _ in 0..seconds * ticks_per_second { @tick() }
}

test "people cross from the ferries to every exit, and none goes missing" {
  set_time_limit(180s)
  var world = World(1)
  world.run(50)
  expect world.crowd.landed > 1000
  expect world.crowd.exited.all(count => count >= 10)
  expect world.ferries.sum(boat => Int(boat.aboard))
      + world.crowd.present()
      + world.crowd.exited.sum()
    == 3000
}
