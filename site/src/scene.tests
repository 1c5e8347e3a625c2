import shading { srgb }

test "each figure stands where its person does, and has their exit's color" {
  var square = World(1)
  for _ in 0..150 { square.tick() }
  (people, figures) = (square.crowd.people.filter_map(slot => slot), Scene.of(square).figures)
  expect figures.size == people.size and people.size > 100
  for k, person in people {
    expect meters.nearest_spot(figures[k].at) == person.at
    expect figures[k].is_guest == (person.cover is :guest_of(_))
    expect (figures[k].color == srgb(0x2fd6b5)) == (person.goal == :trams)
    expect figures[k].color == paint.color_of(person.goal)
  }
}

test "a canopy blooms just while its umbrella is up, and is gone five ticks after it's folded" {
  set_time_limit(180s)
  var square = World(1), ticks_up = List.filled(3000, 0), ticks_down = List.filled(3000, 5)
  var in_bloom = 0, shrinking = 0
  for _ in 0..400 {
    square.tick()
    var figures = Scene.of(square).figures
    for id, slot in reverse square.crowd.people {
      person = slot else continue
      bloom = (figures.pop() else panic("everyone has a figure")).bloom
      ticks_up[id] = if person.is_open() { ticks_up[id] + 1 } else { 0 }
      ticks_down[id] = if person.is_open() { 0 } else { ticks_down[id] + 1 }
      expect 0 <= bloom <= 1
      if ticks_up[id] > 0 { expect bloom > 0 }
      if ticks_up[id] > 15 {
        expect bloom == 1
        in_bloom += 1
      }

      if ticks_down[id] >= 5 { expect bloom == 0 }
      if ticks_down[id] == 1 and bloom > 0 { shrinking += 1 }
    }
  }

  expect in_bloom > 1000 and shrinking > 10
}

test "the stalls are shown where the rules have them, even before the next tick" {
  var square = World(1)
  square.market.set(1)
  square.market.move(0, shading.vec2(20, 33))
  expect Scene.of(square).counters
    == [Outline { center: shading.vec2(20, 33), half_size: shading.vec2(1.9, 1.1) }]
}
