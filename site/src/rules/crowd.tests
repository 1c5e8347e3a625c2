// A spot in the open, this far east and south of the place where these tests begin.
fn spot(east: Int, south: Int) -> Spot { Spot { x: 48_000 + east, y: 32_000 + south } }

// People who are all bound for the station, which is due north. Their ids count up from 0.
fn crowd_at(spots: [Spot]) -> Crowd {
  var crowd = Crowd()
  for at in spots { _ = crowd.land(at, :station) }
  crowd
}

test "someone is counted at their own exit, and at no other" {
  var crowd = crowd_at([spot(0, 0)])
  crowd.step(0, Exit.trams.gate(), [])
  expect not crowd.leave(0)
  crowd.step(0, Exit.station.gate(), [])
  expect crowd.leave(0)
  expect not crowd.leave(0)
  expect (crowd.landed, crowd.present()) == (1, 0)
  expect crowd.exited == [0, 0, 1, 0, 0]
}

test "nobody lands in the harbor or in a full square" {
  var crowd = Crowd()
  expect crowd.land(Spot { x: 48_000, y: 44_000 }, :buses) is none
  for id in 0..capacity { expect crowd.land(spot(0, 0), :buses) == id }
  expect crowd.land(spot(0, 0), :buses) is none
  expect crowd.landed == capacity
}

test "a step into the fountain isn't taken" {
  var crowd = crowd_at([spot(0, 0)])
  crowd.step(0, plan.fountain.center, [])
  expect crowd.people[0]?.at == spot(0, 0)
}

test "a step into a stall isn't taken, but one that's dropped on someone can be walked out of" {
  var crowd = crowd_at([spot(0, 0), spot(1300, 0)])
  stall = Shape { center: spot(1500, 0), half_width: 1000, half_depth: 1000 }
  crowd.step(0, spot(280, 0), [stall])
  crowd.step(0, spot(281, 0), [stall])
  crowd.step(1, spot(1400, 0), [stall])
  expect (crowd.people[0]?.at, crowd.people[1]?.at) == (spot(280, 0), spot(1400, 0))
}

test "an umbrella opens rim to rim with another, but no nearer" {
  var crowd = crowd_at([spot(0, 0), spot(1200, 0), spot(-1199, 0)])
  expect crowd.open(0, [])
  expect crowd.open(1, [])
  expect not crowd.open(2, [])
  crowd.fold(0)
  expect crowd.open(2, [])
}

test "an umbrella doesn't open into a stranger, a stall or a wall" {
  var crowd = crowd_at([spot(0, 0), spot(599, 0), spot(5000, 0), Spot { x: 30_000, y: 6_500 }])
  stall = Shape { center: spot(6500, 0), half_width: 1000, half_depth: 1000 }
  expect not crowd.open(each(0, 1, 2, 3), [stall])
  expect crowd.open(2, [])
}

test "an umbrella doesn't open over any part of a stranger" {
  (apart, has_room) = each((650, false), (819, false), (820, true))
  var crowd = crowd_at([spot(0, 0), spot(apart, 0)])
  expect crowd.open(0, []) == has_room
}

test "an umbrella that's carried into another snaps shut" {
  var crowd = crowd_at([spot(0, 0), spot(2000, 0)])
  expect crowd.open(0, []) and crowd.open(1, [])
  crowd.step(1, spot(1200, 0), [])
  expect crowd.people[1]?.is_open() == true
  crowd.step(1, spot(1199, 0), [])
  expect crowd.people[1] == Person { at: spot(1199, 0), goal: :station }
  expect crowd.people[0]?.is_open() == true
}

test "an umbrella is carried over a stranger's head, but snaps shut at a stall" {
  var crowd = crowd_at([spot(0, 0), spot(1000, 0)])
  stall = Shape { center: spot(2500, 0), half_width: 1000, half_depth: 1000 }
  expect crowd.open(0, [stall])
  crowd.step(0, spot(900, 0), [stall])
  expect covers(crowd) == [:umbrella(none), :bare]
  crowd.step(0, spot(901, 0), [stall])
  expect covers(crowd) == [:bare, :bare]
}

// Person 0 is the host, 1 is the guest, and 2 stands just as near on the other side.
fn sharing() -> Crowd {
  var crowd = crowd_at([spot(0, 0)])
  expect crowd.open(0, [])
  for east in [700, -700] { _ = crowd.land(spot(east, 0), :station) }
  expect crowd.join(1, 0)
  crowd
}

fn covers(crowd: Crowd) -> List<Cover> { crowd.people.filter_map(person => person?.cover) }

test "an umbrella takes a second guest only once the first has gone" {
  var crowd = sharing()
  expect not crowd.join(2, 0)
  expect not crowd.join(2, 1)
  crowd.part(each(0, 1))
  expect crowd.join(2, 0)
  expect covers(crowd) == [:umbrella(2), :bare, :guest_of(0)]
}

test "a guest stays while the two walk toward the guest's gate" {
  var crowd = sharing()
  for k in 1..20 {
    crowd.step(0, spot(0, -50 * k), [])
    crowd.step(1, spot(700, -50 * k), [])
  }

  expect covers(crowd) == [:umbrella(1), :guest_of(0), :bare]
}

test "a guest leaves on standing still, or on a step away from the gate" {
  var crowd = sharing()
  crowd.step(1, each(spot(700, 0), spot(700, 1), spot(701, 0)), [])
  expect covers(crowd) == [:umbrella(none), :bare, :bare]
}

test "a host who strides off leaves the guest behind" {
  var crowd = sharing()
  crowd.step(0, spot(0, -500), [])
  expect covers(crowd) == [:umbrella(none), :bare, :bare]
}

test "folding an umbrella turns its guest out" {
  var crowd = sharing()
  crowd.fold(0)
  expect covers(crowd) == [:bare, :bare, :bare]
}

test "a guest who goes out by the gate frees the place under the umbrella" {
  var crowd = crowd_at([Spot { x: 48_000, y: 3_000 }, spot(0, 0)])
  expect crowd.open(0, [])
  crowd.step(1, Spot { x: 48_000, y: 2_300 }, [])
  expect crowd.join(1, 0) and crowd.leave(1)
  expect covers(crowd) == [:umbrella(none)]
}
