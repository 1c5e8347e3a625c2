type Nearby = Int where 0 <= it < 5000

test "the grid finds room just where a search of every umbrella does" (
  offsets: List<(Nearby, Nearby)>,
) {
  (left, top) = each((0, 0), (geometry.width - 5000, geometry.depth - 5000))
  var airspace = Airspace(), taken = List<Spot>()
  for owner, (x, y) in offsets {
    spot = Spot { x: left + x, y: top + y }
    is_free = taken.all(other => spot.distance_squared(other) >= 1200 * 1200)
    expect airspace.has_room_for(owner, spot) == is_free
    if airspace.has_room_for(owner, spot) {
      airspace.occupy(spot, owner)
      taken.push(spot)
    }
  }
}
