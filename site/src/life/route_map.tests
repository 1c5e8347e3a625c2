test "on even ground, the route runs straight at the gate" {
  gate = Spot { x: 48_250, y: 20_250 }
  map = RouteMap.toward(gate, List.filled(cell_count, F32(1)))
  for k in 0..12 {
    outward = shading.direction(F32(k) * 0.53)
    start = meters.nearest_spot(meters.point(gate) + outward * 15)
    expect map.direction_at(start).dot(outward) < -0.99
  }
}
