// Layouts of stalls for the tests.
import shading { Vec2 }
import ../meters
import ./market { Market }

pub fn stalls_at(places: [Vec2]) -> Market {
  var stalls = Market()
  stalls.set(0)
  for k, at in places {
    stalls.set(k + 1)
    stalls.move(k, at)
  }

  expect stalls.counters.map(counter => counter.center) == places.map(meters.nearest_spot)
  stalls
}
