import shading { vec2 }

test "a stall blocks its counter and roofs its edges, until it's taken away" {
  var terrain = Terrain()
  terrain.furnish([Outline { center: vec2(20, 30), half_size: vec2(2, 1) }], [])
  expect terrain.is_blocked(vec2(21, 30))
  expect terrain.seems_roofed(vec2(20, 31.6)) and not terrain.is_blocked(vec2(20, 31.6))
  expect not terrain.seems_roofed(vec2(20, 32.2))
  terrain.furnish([], [])
  expect terrain == Terrain()
}

test "a walkway roofs the ground and is in nobody's way, until it's taken away" {
  var terrain = Terrain()
  walkway = Outline { center: vec2(20, 30), half_size: vec2(2, 6) }
  terrain.furnish([], [walkway])
  expect terrain.seems_roofed(vec2(21.9, 35.9)) and not terrain.seems_roofed(vec2(22.1, 30))
  expect terrain.roofs.has(walkway) and terrain.solids == Terrain().solids
  expect terrain.patches.map(patch => patch.rate) == Terrain().patches.map(patch => patch.rate)
  terrain.furnish([], [])
  expect terrain == Terrain()
}
