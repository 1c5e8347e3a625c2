test "every pitch is somewhere that a stall can stand" {
  expect pitches.size == most_stalls
  expect pitches.all(pitch => can_stand_at(meters.nearest_spot(pitch)))
}

test "a stall goes where it's dragged, but stops short of the harbor and the fountain" {
  var market = Market()
  market.move(0, vec2(26, 23))
  expect market.outlines()[0].center == vec2(26, 23)
  market.move(0, vec2(48, 23))
  expect 42 < market.outlines()[0].center.x <= 42.7
  market.move(1, vec2(24.5, 60))
  expect 40 < market.outlines()[1].center.y <= 40.9
}

test "dragging a stall that has been packed away does nothing" {
  var market = Market()
  market.move(first_stalls, vec2(26, 23))
  expect market == Market()
}

test "a stall stops short of another, and can be dragged on past it" {
  var market = Market()
  market.move(0, vec2(24.5, 27))
  expect market.counters[0].center.y == 27_000 and 20_600 <= market.counters[0].center.x <= 20_700
  market.move(0, vec2(28.3, 27))
  expect market.counters[0].center == Spot { x: 28_300, y: 27_000 }
  expect market.counters[1..] == Market().counters[1..]
}

test "a new stall whose pitch is taken stands beside it" {
  var market = Market()
  market.move(0, vec2(39, 34))
  before = market.counters
  market.set(7)
  expect market.counters.size == 7 and market.counters[..6] == before
  offset = market.outlines()[6].center - vec2(39, 34)
  expect 2.199 < offset.length() <= 2.7 and offset.y.abs() > 2.199
}
