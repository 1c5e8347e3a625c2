import random { Rng }

test "every pitch is somewhere that a stall can stand" {
  expect pitches.size == most_stalls
  expect pitches.all(pitch => can_stand_at(meters.nearest_spot(pitch)))
}

test "a stall goes where it's dragged, but stops short of the harbor and the fountain" {
  var market = Market()
  market.move(0, vec2(26, 23))
  expect market.outlines()[0].center == vec2(26, 23)
  market.move(0, vec2(48, 23))
  expect 42 < market.outlines()[0].center.x <= 42.7
  market.move(1, vec2(24.5, 60))
  expect 40 < market.outlines()[1].center.y <= 40.9
}

test "a stall that's dragged at a tree can stop with a corner inside its planter" {
  var market = Market()
  market.move(1, vec2(13.7, 13.9))
  expect market.counters[1].center == Spot { x: 13_725, y: 13_931 }
  expect plan.trees[0].overlaps_box(market.counters[1])
}

test "dragging a stall that has been packed away does nothing" {
  var market = Market()
  market.move(first_stalls, vec2(26, 23))
  expect market == Market()
}

test "a stall stops short of another, and can be dragged on past it" {
  var market = Market()
  market.move(0, vec2(24.5, 27))
  expect market.counters[0].center.y == 27_000 and 20_600 <= market.counters[0].center.x <= 20_700
  market.move(0, vec2(28.3, 27))
  expect market.counters[0].center == Spot { x: 28_300, y: 27_000 }
  expect market.counters[1..] == Market().counters[1..]
}

test "a new stall whose pitch is taken stands beside it" {
  var market = Market()
  market.move(0, vec2(39, 34))
  before = market.counters
  market.set(7)
  expect market.counters.size == 7 and market.counters[..6] == before
  offset = market.outlines()[6].center - vec2(39, 34)
  expect 2.199 < offset.length() <= 2.7 and offset.y.abs() > 2.199
}

// Whether a stall could stand at a place, with these others about.
fn fits(at: Vec2, others: [Shape]) -> Bool {
  spot = meters.nearest_spot(at)
  can_stand_at(spot)
    and others.all(
      other => (other.center.x - spot.x).abs() >= 3800 or (other.center.y - spot.y).abs() >= 2200
    )
}

fn somewhere_near(at: Vec2, reach: F32, edit rng: Rng) -> Vec2 {
  (x, y) = rng.float32_pair()
  at + (vec2(x, y) * 2 - 1) * reach
}

test "a stall goes just where it's dragged, or stops on the way within 10 cm of what's there" (
  seed: Int,
) {
  var market = Market(), rng = random.new(seed)
  market.set(most_stalls)
  huddle = somewhere_near(vec2(48, 24), 20, edit rng)
  for _ in 0..40 {
    (which, to) = (rng.below(most_stalls), somewhere_near(huddle, 6, edit rng))
    var others = copy market.counters
    from = meters.point(others.remove(which).center)
    market.move(which, to)
    (at, heading) = (market.outlines()[which].center, (to - from).normalize_or_zero())
    expect fits(at, others)
    if fits(to, others) {
      expect market.counters[which].center == meters.nearest_spot(to)
    } else {
      along = (at - from).dot(heading)
      expect -0.001 < along < (to - from).length()
        and (from + heading * along - at).length() < 0.001
      expect List
        .filled_by(100, k => along + F32(k) / 1000)
        .any(ahead => not fits(from + heading * ahead, others))
    }
  }
}

test "a new stall takes its pitch, or else the nearest place to within half a meter" (seed: Int) {
  var market = Market(), rng = random.new(seed)
  which = rng.between(1, most_stalls - 1)
  market.set(which)
  for k in 0..which { market.move(k, somewhere_near(pitches[which], 5, edit rng)) }
  others = market.counters
  market.set(which + 1)
  (pitch, at) = (pitches[which], market.outlines()[which].center)
  expect fits(at, others)
  if fits(pitch, others) {
    expect market.counters[which].center == meters.nearest_spot(pitch)
  }

  for _ in 0..2000 {
    rival = somewhere_near(pitch, (at - pitch).length(), edit rng)
    if fits(rival, others) {
      expect (at - pitch).length() <= (rival - pitch).length() + 0.5
    }
  }
}

test "a new stall finds a slot that it only just fits" {
  var market = Market()
  market.move(0, vec2(39 - 3.8 + 0.137, 34))
  market.move(1, vec2(39 + 3.8 + 0.137, 34))
  market.set(7)
  expect market.counters[6].center.x == 39_137
    and (market.counters[6].center.y - 34_000).abs() < 500
}

test "stalls are put back even into each other's places, and those that were packed away return" {
  var market = Market()
  market.move(0, vec2(12, 20))
  market.move(1, vec2(17.5, 27))
  market.move(0, vec2(24.5, 27))
  market.set(each(0, 2, first_stalls))
  market.put_back(Market())
  expect market == Market()
}

test "an extra stall that's in the way of the best steps aside, and one that touches it stays" {
  var market = Market()
  market.set(9)
  market.move(0, vec2(12, 20))
  market.move(6, vec2(17.5, 27.5))
  market.move(7, vec2(17.5, 29.7))
  market.move(8, vec2(17.5 - 3.8, 27))
  before = market.counters
  market.put_back(Market())
  expect market.counters[..6] == Market().counters and market.counters[7..] == before[7..]

  // The south side is nearer, but the next extra one has that.
  expect market.counters[6].center.y == 24_800
    and (market.counters[6].center.x - 17_500).abs() < 250
}

fn huddled(count: StallCount, around: Vec2, edit rng: Rng) -> Market {
  var market = Market()
  market.set(count)
  for k in 0..count { market.move(k, somewhere_near(around, 6, edit rng)) }
  market
}

test "the best goes back exactly, and an extra stall stays or else takes the nearest place" (
  seed: Int,
) {
  var rng = random.new(seed)
  huddle = somewhere_near(vec2(48, 24), 20, edit rng)
  best = huddled(rng.below(most_stalls + 1), huddle, edit rng)
  before = huddled(rng.below(most_stalls + 1), huddle, edit rng)
  var market = copy before
  market.put_back(best)
  expect market.counters.size == max(best.counters.size, before.counters.size)
  expect market.counters[..best.counters.size] == best.counters
  for k in best.counters.size..market.counters.size {
    var others = copy market.counters
    (was, at) = (before.outlines()[k].center, meters.point(others.remove(k).center))
    expect fits(at, others) and (at == was) == fits(was, best.counters)
    for _ in 0..200 {
      rival = somewhere_near(was, (at - was).length(), edit rng)
      if fits(rival, others) { expect (at - was).length() <= (rival - was).length() + 0.5 }
    }
  }

  once = market
  market.put_back(best)
  expect market == once
}
