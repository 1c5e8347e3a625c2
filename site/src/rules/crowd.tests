// A spot in the open, this far east and south of the place where these tests begin.
fn spot(east: Int, south: Int) -> Spot { Spot { x: 48_000 + east, y: 32_000 + south } }

// People who are all bound for the station, which is due north. Their ids count up from 0.
fn crowd_at(spots: [Spot]) -> Crowd {
  var crowd = Crowd()
  for at in spots { _ = crowd.land(at, :station) }
  crowd
}

test "someone is counted at their own exit, and at no other" {
  var crowd = crowd_at([spot(0, 0)])
  crowd.step(0, Exit.trams.gate(), [])
  expect not crowd.leave(0)
  crowd.step(0, Exit.station.gate(), [])
  expect crowd.leave(0)
  expect not crowd.leave(0)
  expect (crowd.landed, crowd.present()) == (1, 0)
  expect crowd.exited == [0, 0, 1, 0, 0]
}

test "nobody lands in the harbor or in a full square" {
  var crowd = Crowd()
  expect crowd.land(Spot { x: 48_000, y: 44_000 }, :buses) is none
  for id in 0..capacity { expect crowd.land(spot(0, 0), :buses) == id }
  expect crowd.land(spot(0, 0), :buses) is none
  expect crowd.landed == capacity
}

test "a step into the fountain isn't taken" {
  var crowd = crowd_at([spot(0, 0)])
  crowd.step(0, plan.fountain.center, [])
  expect crowd.people[0]?.at == spot(0, 0)
}

test "an umbrella opens rim to rim with another, but no nearer" {
  var crowd = crowd_at([spot(0, 0), spot(1200, 0), spot(-1199, 0)])
  expect crowd.open(0, [])
  expect crowd.open(1, [])
  expect not crowd.open(2, [])
  crowd.fold(0)
  expect crowd.open(2, [])
}

test "an umbrella doesn't open into a stranger, a stall or a wall" {
  var crowd = crowd_at([spot(0, 0), spot(599, 0), spot(5000, 0), Spot { x: 30_000, y: 6_500 }])
  stall = Shape { center: spot(6500, 0), half_width: 1000, half_depth: 1000 }
  expect not crowd.open(each(0, 1, 2, 3), [stall])
  expect crowd.open(2, [])
}

test "an umbrella that's carried into another snaps shut" {
  var crowd = crowd_at([spot(0, 0), spot(2000, 0)])
  expect crowd.open(0, []) and crowd.open(1, [])
  crowd.step(1, spot(1200, 0), [])
  expect crowd.people[1]?.is_open() == true
  crowd.step(1, spot(1199, 0), [])
  expect crowd.people[1] == Person { at: spot(1199, 0), goal: :station }
  expect crowd.people[0]?.is_open() == true
}
