import shading { srgb }

test "each figure stands where its person does, and has their exit's color" {
  var square = World(1)
  for _ in 0..150 { square.tick() }
  (people, figures) = (square.crowd.people.filter_map(slot => slot), Scene.of(square).figures)
  expect figures.size == people.size and people.size > 100
  for k, person in people {
    expect meters.nearest_spot(figures[k].at) == person.at
    expect figures[k].is_guest == (person.cover is :guest_of(_))
    expect (figures[k].color == srgb(0x2fd6b5)) == (person.goal == :trams)
    expect figures[k].color == paint.color_of(person.goal)
  }
}
