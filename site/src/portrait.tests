test "whoever is followed is followed to their gate, and isn't mistaken for a later passenger" {
  set_time_limit(180s)
  var square = World(7)
  for _ in 0..60 { square.tick() }
  chosen = square.person(3)
  square.follow(meters.point(chosen.at))
  expect Portrait.of(square)?.at == meters.point(chosen.at)
  while square.followed is some(:crossing(_)) { square.tick() }
  for _ in 0..60 { square.tick() }
  last = Portrait.of(square) else panic("the portrait stays")
  expect last.doing == :arrived and chosen.goal.is_reached_from(meters.nearest_spot(last.at))
  square.follow(shading.vec2(48, 55))
  expect Portrait.of(square) is none
}

test "a portrait says why an umbrella is down, and how the deadline stands" {
  person = Person { at: meters.nearest_spot(shading.vec2(48, 32)), goal: :station }
  crushed = paint(person, Walker { has_umbrella: true, rain: 1, press: 9, seconds_left: 70.5 })
  expect crushed.doing == :squeezed and crushed.deadline() == "in 70 s"
  expect Portrait { ..crushed, doing: :arrived }.deadline() == "70 s early"
  expect paint(person, Walker { has_umbrella: true, rain: 0.05 }).doing == :unbothered
  late = paint(person, Walker { seconds_left: -0.5 })
  expect late.doing == :running and late.deadline() == "1 s late"
}
