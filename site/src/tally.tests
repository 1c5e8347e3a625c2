test "an umbrella is counted whether or not it's shared, and each guest once" {
  var square = World(1)
  for _ in 0..400 { square.tick() }
  var alone = 0, hosts = 0
  for slot in square.crowd.people {
    match (slot else continue).cover {
      :umbrella(none) => alone += 1
      :umbrella(some(_)) => hosts += 1
      else => {}
    }
  }

  tally = Tally.of(square)
  expect alone > hosts > 0
  expect (tally.umbrellas, tally.guests) == (alone + hosts, hosts)
}
