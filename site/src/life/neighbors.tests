test "it finds the same people as looking at everyone" (places: List<(u8, u8)>) {
  corner = each(Vec2.zero(), shading.vec2(88, 38))
  bodies = List.filled_by(min(places.size, 100), id => Body {
    id,
    at: corner + shading.vec2(F32(places[id].0), F32(places[id].1)) / 32,
    velocity: Vec2.zero(),
  })

  neighbors = Neighbors.of(bodies)
  var found = List<Body>()
  for me in bodies {
    neighbors.gather(me.at, edit found, except: me.id)
    expect found.sorted_by(body => body.id)
      == bodies.filter(other => other.id != me.id and (other.at - me.at).length_squared() < 4)
  }
}
