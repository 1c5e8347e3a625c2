test "every pitch is somewhere that a stall can stand" {
  expect pitches.size == most_stalls
  expect pitches.all(pitch => can_stand_at(meters.nearest_spot(pitch)))
}

test "a stall goes where it's dragged, but stops short of the harbor and the fountain" {
  var market = Market()
  market.move(0, vec2(26, 23))
  expect market.outlines()[0].center == vec2(26, 23)
  market.move(0, vec2(48, 23))
  expect 42 < market.outlines()[0].center.x <= 42.7
  market.move(1, vec2(24.5, 60))
  expect 40 < market.outlines()[1].center.y <= 40.9
}

test "dragging a stall that has been packed away does nothing" {
  var market = Market()
  market.move(first_stalls, vec2(26, 23))
  expect market == Market()
}
