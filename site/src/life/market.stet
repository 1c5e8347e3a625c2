// The market stalls. Each is a counter that's in the way, under a wider canopy that keeps the rain
// off.
import shading { Vec2, vec2 }
import ../meters { Outline }
import ../rules/geometry { Shape, Spot, are_apart }
import ../rules/plan
import ./placing

pub const most_stalls = 12
pub const first_stalls = 6
pub const overhang = meters.length(overhang_millimeters)

const half_width = 1900
const half_depth = 1100
const overhang_millimeters = 900

// How finely a place is sought for a new stall, in millimeters.
const search_step = 250

pub type StallCount = Int where 0 <= it <= most_stalls

// The first few stand in pairs, with a narrow way between.
const pitches = [
  vec2(17.5, 27), vec2(24.5, 27), vec2(72.5, 24), vec2(79.5, 24), vec2(44.3, 13), vec2(51.7, 13),
  vec2(39, 34), vec2(57, 34), vec2(19, 15), vec2(77, 14), vec2(14, 35), vec2(77, 34),
]

pub type Market { pub readonly counters: List<Shape> = [] }
  // No two counters ever overlap, though they may touch.
  claim every a in 0..@counters.size {
    every b in 0..@counters.size { a == b or are_apart(@counters[a], @counters[b]) }
  }
  claim every counter in @counters {
    counter == Shape { center: counter.center, half_width, half_depth }
  }

pub fn Market.new() -> Market {
  var market = Market {}
  market.set(first_stalls)
  market
}

pub fn Market.set(edit self, stalls: StallCount) {
  // There are as many as were asked for, and those that stay don't move.
  claim @counters.size == stalls
  claim every k in 0..min(stalls, (old @counters).size) { @counters[k] == (old @counters)[k] }

  @counters.truncate(stalls)
  for k in @counters.size..stalls {
    pitch = meters.nearest_spot(pitches[k])
    center = if has_room_at(pitch, @counters) {
      pitch
    } else {
      nearest_room_on_grid(pitch, @counters)
    }

    @counters.push(counter_at(center))
  }
}

// Tries a grid of places, with extra lines where a stall would just touch another or the square's
// edge. Those find a slot that it only just fits. Unlike a walkway's search this isn't exact, and
// there's always a place, since stalls are small and few.
fn nearest_room_on_grid(pitch: Spot, others: [Shape]) -> Spot {
  claim has_room_at(result, others)

  (square, centers) = (plan.square, others.map(counter => counter.center))
  columns = lines(square.center.x, square.half_width, centers.map(at => Int(at.x)), half_width)
  rows = lines(square.center.y, square.half_depth, centers.map(at => Int(at.y)), half_depth)
  var best: Spot? = none
  for y in rows {
    for x in columns {
      spot = Spot { x, y }
      if best is some(rival) and rival.distance_squared(pitch) <= spot.distance_squared(pitch) {
        continue
      }

      if has_room_at(spot, others) { best = spot }
    }
  }

  best else panic("the square has room for many more stalls than there are")
}

// The grid's lines along one axis, on which the square reaches `half_room` either side of `middle`.
fn lines(middle: Int, half_room: Int, centers: [Int], half_size: Int) -> List<Int> {
  (first, last) = (middle - half_room + half_size, middle + half_room - half_size)
  var all = centers.flat_map(center => [center - 2 * half_size, center + 2 * half_size])
  for line in first..last by search_step { all.push(line) }
  all.filter(line => first <= line < last) + [last]
}

// Wheels a stall as near to `to` as it can stand, on the line from where it is. It may have been
// packed away while it was held.
pub fn Market.move(edit self, which: Size, to: Vec2) {
  // It moves no other stall.
  claim @counters.size == (old @counters).size
  claim every k in 0..@counters.size { k == which or @counters[k] == (old @counters)[k] }

  if which >= @counters.size { return }
  from = @counters[which].center
  center =
    placing.stop_at(from, to, spot => has_room_at(spot, @counters, except: which)) else return
  @counters[which].center = center
}

// Stands the stalls as they are in `best`. Any beyond its number are extra, and are left standing.
pub fn Market.put_back(edit self, best: Market) {
  // Each of the best is exactly where it was, and keeps its place in the order, and so its color.
  claim @counters.size == max(best.counters.size, (old @counters).size)
  claim every k, counter in best.counters { @counters[k] == counter }

  // An extra one moves only if it's in the way of one of those.
  claim every k in best.counters.size..(old @counters).size {
    @counters[k] == (old @counters)[k]
      or any counter in best.counters { not are_apart(counter, (old @counters)[k]) }
  }

  @counters = placing.put_back(
    best.counters,
    @counters,
    (extra, others) => nearest_room_on_grid(extra.center, others),
  )
}

fn counter_at(center: Spot) -> Shape { Shape { center, half_width, half_depth } }

// Counters may touch, but not overlap.
fn has_room_at(spot: Spot, others: [Shape], except: Size? = none) -> Bool {
  spec are_counters = every other in others { other.rounding == 0 }
  claim if are_counters {
    result
      == (can_stand_at(spot) and every k, other in others {
        except == k or are_apart(other, Shape { center: spot, half_width, half_depth })
      })
  }

  placing.in_the_way_of(counter_at(spot), others, except) is none and can_stand_at(spot)
}

// A stall can be pushed right across the mouth of a lane or a jetty, but not into one.
fn can_stand_at(spot: Spot) -> Bool {
  placing.is_in_square(counter_at(spot))
    and [half_depth - half_width, half_width - half_depth].all(
      end => plan.has_space_for(Spot { ..spot, x: spot.x + end }, half_depth)
    )
}

// People are slid past the stalls one after another, so even their order would sway a trial.
pub fn Market.in_order_of_place(self) -> Market {
  claim is_permutation(result.counters, @counters)

  Market { counters: @counters.sorted_by(counter => (counter.center.x, counter.center.y)) }
}

pub fn Market.outlines(self) -> List<Outline> { @counters.map(meters.outline) }

pub fn Market.is_roofed(self, spot: Spot) -> Bool {
  @counters.any(counter => counter.covers(spot, margin: overhang_millimeters))
}

pub fn canopy_over(counter: Outline) -> Outline {
  Outline { ..counter, half_size: counter.half_size + overhang }
}
