import shading { vec2 }

fn prop_at(x: F32, reach: F32 = 100, walkways: [Outline] = []) -> Prop? {
  showers =
    [vec2(60, 20), vec2(20, 20)].map(center => Shower { center, radius: 10, drift: Vec2.zero() })
  under(
    vec2(x, 20),
    showers,
    [Outline { center: vec2(22, 20), half_size: vec2(2, 1) }],
    walkways,
    reach,
  )?.prop
}

test "a cloud is picked before a stall, and a stall before the rain round it" {
  expect prop_at(21) == Prop.shower(1)
  expect prop_at(24.5) == Prop.stall(0)
  expect prop_at(27) == Prop.shower(1)
  expect prop_at(27, reach: 5) is none
  expect prop_at(30) is none
}

test "a cloud or a stall is picked before a walkway, and a walkway before the rain round a cloud" {
  walkways = [44, 22].map(x => Outline { center: vec2(F32(x), 20), half_size: vec2(6, 2) })
  expect prop_at(19, walkways: walkways) == Prop.shower(1)
  expect prop_at(24.5, walkways: walkways) == Prop.stall(0)
  expect prop_at(27, walkways: walkways) == Prop.walkway(1)
  expect prop_at(28.5, walkways: walkways) == Prop.shower(1)
}
