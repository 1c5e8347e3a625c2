import shading { vec2 }

fn prop_at(x: F32, reach: F32 = 100) -> Prop? {
  showers =
    [vec2(60, 20), vec2(20, 20)].map(center => Shower { center, radius: 10, drift: Vec2.zero() })
  under(
    vec2(x, 20),
    showers,
    [Outline { center: vec2(22, 20), half_size: vec2(2, 1) }],
    reach,
  )?.prop
}

test "a cloud is picked before a stall, and a stall before the rain round it" {
  expect prop_at(21) == Prop.shower(1)
  expect prop_at(24.5) == Prop.stall(0)
  expect prop_at(27) == Prop.shower(1)
  expect prop_at(27, reach: 5) is none
  expect prop_at(30) is none
}
