// Random heaps of stalls, and a slow model of who could walk out from under one.
import random { Rng }
import shading { Vec2, vec2 }
import ../rules/geometry { East, Shape, South, Spot, are_clear_of }
import ../rules/plan
import ./market { Market }

// Crowds all the stalls round the first, some flush and some with gaps of up to a meter.
pub fn draw_heap(around: Vec2, edit rng: Rng) -> Market {
  var stalls = Market()
  stalls.set(market.most_stalls)
  stalls.move(0, around)
  middle = stalls.outlines()[0].center
  for k in 1..market.most_stalls {
    (slide, width) = rng.float32_pair()
    (gap, shift) = (if rng.chance(0.4) { 0 } else { width * width }, (slide * 2 - 1).powi(3))
    beside = if k <= 4 or rng.chance(0.4) {
      middle
    } else {
      stalls.outlines()[rng.between(1, 4)].center
    }

    offset = if k % 2 == 0 { vec2(3.8 + gap, shift * 2.2) } else { vec2(shift * 3.8, 2.2 + gap) }
    stalls.move(k, beside + offset * (if k / 2 % 2 == 0 { 1 } else { -1 }))
  }

  stalls
}

// How far someone could get from where they are: nowhere, clear of every counter, or right away.
pub type Reach = nowhere | clear | away

pub const right_away = 14_000

// A slow model, which tries every walk in steps of 4 cm. A walk has to keep 23 cm from whatever
// they aren't touching, which is a centimeter more than the rules ask.
pub fn reach_of(counters: [Shape], start: Spot) -> Reach {
  solids = (counters + plan.obstacles).filter(solid => not solid.is_clear_of(start, right_away))
  var seen = Set.of([start]), ahead: List<Spot> = [start], reach = Reach.nowhere
  while ahead.pop() is some(from) {
    if not start.is_within(right_away, from) { return :away }
    if are_clear_of(solids, from, 230) { reach = :clear }
    for (across, down) in [(0, -40), (0, 40), (-40, 0), (40, 0)] {
      to = Spot {
        x: East.of(from.x + across) else continue,
        y: South.of(from.y + down) else continue,
      }

      if not seen.has(to)
          and solids.all(solid => solid.is_clear_of(to, 230) or not solid.is_clear_of(from, 220)) {
        seen.add(to)
        ahead.push(to)
      }
    }
  }

  reach
}
