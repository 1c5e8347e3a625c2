// Stalls and walkways that stand just where a test wants them.
import shading { Vec2, vec2 }
import ../meters
import ./market { Market }
import ./walkways { Walkways }

// One walkway leads up from each jetty, and two more to the Station and the Old Town.
pub const eight_walkways = [
  vec2(15, 36), vec2(26, 36), vec2(37, 36), vec2(59, 36), vec2(70, 36), vec2(81, 36), vec2(48, 12),
  vec2(22, 12),
]

// A stall at each of these bars one of the jetties.
pub const across_the_jetties: List<Vec2> = [15, 26, 37, 59, 70, 81].map(x => vec2(F32(x), 40.9))

pub const block_by_the_old_town = [
  vec2(20, 9), vec2(23.8, 9), vec2(20, 11.2), vec2(23.8, 11.2), vec2(20, 13.4), vec2(23.8, 13.4),
]

pub fn stalls_at(places: [Vec2]) -> Market {
  var stalls = Market()
  stalls.set(0)
  for k, at in places {
    stalls.set(k + 1)
    stalls.move(k, at)
  }

  expect stalls.counters.map(counter => counter.center) == places.map(meters.nearest_spot)
  stalls
}

// The same, with the rest of the six that the page opens with left where they are.
pub fn first_stalls_at(places: [Vec2]) -> Market {
  stalls_at(places + Market().outlines()[places.size..].map(counter => counter.center))
}

pub fn walkways_at(places: [Vec2]) -> Walkways {
  var all = Walkways()
  for k, at in places { put_walkway(edit all, k, at) }
  all
}

// Drags a walkway to a place where it can stand. If it's one more than there are, it's added first.
pub fn put_walkway(edit all: Walkways, which: Size, at: Vec2) {
  all.set(max(all.roofs.size, which + 1))
  all.move(which, at)
  expect all.roofs[which].center == meters.nearest_spot(at)
}
