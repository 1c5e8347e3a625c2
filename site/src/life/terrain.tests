import shading { vec2 }

test "a stall blocks its counter and roofs its edges, until it's taken away" {
  var terrain = Terrain()
  terrain.set_stalls([Outline { center: vec2(20, 30), half_size: vec2(2, 1) }])
  expect terrain.is_blocked(vec2(21, 30))
  expect terrain.is_roofed(vec2(20, 31.6)) and not terrain.is_blocked(vec2(20, 31.6))
  expect not terrain.is_roofed(vec2(20, 32.2))
  terrain.set_stalls([])
  expect terrain == Terrain()
}
