import random { Rng }

test "on even ground, the route runs straight at the gate" {
  gate = Spot { x: 48_250, y: 20_250 }
  map = RouteMap.toward(gate, List.filled(cell_count, F32(1)))
  for k in 0..12 {
    outward = shading.direction(F32(k) * 0.53)
    start = meters.nearest_spot(meters.point(gate) + outward * 15)
    expect map.direction_at(start).dot(outward) < -0.99
  }
}

// The rates of a maze that fills the map, and the cell at the middle of each of its rooms. Every
// room is joined to every other, by just one way.
fn maze_of(room_size: Int, edit rng: Rng) -> (List<F32>, List<Int>) {
  var rates = List.filled(cell_count, solid_rate)
  var rooms: List<Int> = [2 * columns + 2], trail = copy rooms
  rates[rooms[0]] = 1
  while trail.last() is some(room) {
    strides = [1, -1, columns, -columns].filter(stride => {
      (column, row) = (
        room % columns + stride % columns * room_size,
        room / columns + stride / columns * room_size,
      )
      0 < column < columns - 1 and 0 < row < rows - 1 and rates[room + stride * room_size] > 1
    })

    if strides.is_empty() {
      _ = trail.pop()
      continue
    }

    stride = strides[rng.below(strides.size)]
    for k in 1..=room_size { rates[room + stride * k] = 1 }
    rooms.push(room + stride * room_size)
    trail.push(room + stride * room_size)
  }

  (rates, rooms)
}

test "however a way winds, the route follows it to the gate, and never leads into a wall" (
  seed: Int,
) {
  var rng = random.new(seed)
  (rates, rooms) = maze_of(rng.between(4, 30), edit rng)
  (gate, start) = (rooms[rng.below(rooms.size)], rooms[rng.below(rooms.size)])
  map = RouteMap.toward(meters.nearest_spot(middle_of(gate)), rates)
  var cell = start, passed = Set<Int>()
  while cell != gate {
    expect rates[cell] == 1 and not passed.has(cell)
    passed.add(cell)
    cell = cell_of(
      meters.nearest_spot(
        middle_of(cell) + map.direction_at(meters.nearest_spot(middle_of(cell))) * 0.5
      )
    )
  }
}
