test "it pours under a shower, and drizzles elsewhere" {
  var weather = Weather()
  weather.set(1, 50)
  expect weather.showers.size == 1
  expect weather.rain_at(weather.showers[0].center) == 1
  expect weather.rain_at(vec2(90, 10)) == 0.4
}

test "a shower can't be moved out of the viewer's reach" {
  var weather = Weather()
  weather.move(0, vec2(-3, 0))
  weather.move(1, vec2(99, 59))
  expect weather.showers.map(shower => shower.center) == [vec2(0, 2), vec2(96, 54)]
}

test "showers are still over the square after an hour" {
  var weather = Weather()
  weather.set(most_showers, 0)
  for _ in 0..36_000 {
    weather.step(0.1)
    expect weather.showers.all(shower => 5 < shower.center.x < 91 and 6 < shower.center.y < 42)
  }
}

test "two showers that are dropped together drift apart" {
  var weather = Weather()
  weather.move(0, vec2(44, 24))
  weather.move(1, vec2(52, 24))
  for _ in 0..500 { weather.step(0.1) }
  expect (weather.showers[0].center - weather.showers[1].center).length() > 24
}
