import random { Rng }
import shading { vec2 }
import ./layouts { put_walkway }

test "a new walkway turns about its center, goes where it's dragged, and stops at the fountain" {
  var all = Walkways()
  all.set(1)
  expect all.roofs == [plan.box(46_000, 26_500, 50_000, 38_500)]
  all.turn(0)
  expect all.roofs == [plan.box(42_000, 30_500, 54_000, 34_500)]
  all.turn(0)
  all.move(0, vec2(48, 12))
  expect all.roofs == [plan.box(46_000, 6_000, 50_000, 18_000)]
  all.move(0, vec2(48, 23))
  expect all.roofs[0].center.x == 48_000 and 13_500 <= all.roofs[0].center.y <= 13_600
}

test "a walkway that's added or turned where it can't stand moves aside, and moves no other" {
  var all = Walkways()
  all.set(2)
  second = all.roofs[1]
  expect 4 <= (meters.point(second.center) - vec2(48, 32.5)).length() <= 4.5
  expect fits(second, all.roofs[..1]) and second.half_depth == 6_000
  put_walkway(edit all, 0, vec2(26, 36))
  all.turn(0)
  expect all.roofs == [plan.box(20_000, 35_000, 32_000, 39_000), second]
  all.set(1)
  expect all.roofs == [plan.box(20_000, 35_000, 32_000, 39_000)]
}

test "dragging or turning a walkway that has been packed away does nothing" {
  var all = Walkways()
  all.move(0, vec2(26, 23))
  all.turn(0)
  expect all == Walkways()
}

// A plain model of where a walkway may stand, which goes by its edges.
fn fits(roof: Shape, others: [Shape]) -> Bool {
  (left, right) = (roof.center.x - roof.half_width, roof.center.x + roof.half_width)
  (top, bottom) = (roof.center.y - roof.half_depth, roof.center.y + roof.half_depth)
  is_beside = [others, plan.arcades, plan.awnings].all(
    boxes => boxes.all(
      box => right <= box.center.x - box.half_width
        or left >= box.center.x + box.half_width
        or bottom <= box.center.y - box.half_depth
        or top >= box.center.y + box.half_depth
    )
  )
  left >= 5_000
    and right <= 91_000
    and top >= 6_000
    and bottom <= 42_000
    and is_beside
    and (plan.trees + plan.flower_beds + [plan.fountain]).all(
      round => round.is_clear_of(
        Spot { x: round.center.x.clamp(left, right), y: round.center.y.clamp(top, bottom) },
        0,
      )
    )
}

fn centered(roof: Shape, at: Vec2) -> Shape { Shape { ..roof, center: meters.nearest_spot(at) } }

fn anywhere(edit rng: Rng) -> Vec2 {
  (x, y) = rng.float32_pair()
  vec2(x * 96, y * 46)
}

fn scattered(count: WalkwayCount, edit rng: Rng) -> Walkways {
  var all = Walkways()
  all.set(count)
  for k in 0..count * 3 {
    if rng.chance(0.3) { all.turn(k % count) }
    all.move(k % count, anywhere(edit rng))
  }

  all
}

test "a walkway goes just where it's dragged, or stops on the way within 10 cm of what's there" (
  seed: Int,
) {
  var rng = random.new(seed)
  var all = scattered(most_walkways, edit rng)
  for _ in 0..20 {
    (which, to) = (rng.below(most_walkways), anywhere(edit rng))
    var others = copy all.roofs
    roof = others.remove(which)
    all.move(which, to)
    (from, at) = (meters.point(roof.center), all.outlines()[which].center)
    expect all.roofs[which] == centered(roof, at) and fits(all.roofs[which], others)
    if fits(centered(roof, to), others) {
      expect all.roofs[which] == centered(roof, to)
    } else {
      heading = (to - from).normalize_or_zero()
      along = (at - from).dot(heading)
      expect -0.001 < along < (to - from).length()
        and (from + heading * along - at).length() < 0.001
      expect List
        .filled_by(100, k => from + heading * (along + F32(k) / 1000))
        .any(ahead => not fits(centered(roof, ahead), others))
    }
  }
}

// No place on a grid of 25 cm is nearer than the one that was found, and none fits if none was.
fn expect_nearest(found: Shape?, wanted: Shape, others: [Shape]) {
  if found is some(roof) {
    expect roof == Shape { ..wanted, center: roof.center } and fits(roof, others)
  }

  if fits(wanted, others) { expect found == wanted }
  least = found?.center.distance_squared(wanted.center) else Int.max_value()
  for y in 8_000..=40_000 by 250 {
    for x in 7_000..=89_000 by 250 {
      center = Spot { x, y }
      if center.distance_squared(wanted.center) < least {
        expect not fits(Shape { ..wanted, center }, others)
      }
    }
  }
}

test "a new or a turned walkway takes the nearest place where it can stand" (seed: Int) {
  var rng = random.new(seed)
  count = rng.between(1, most_walkways - 1)
  var all = scattered(count, edit rng)
  before = all.roofs
  all.set(count + 1)
  expect_nearest(all.roofs.get(count), plan.box(46_000, 26_500, 50_000, 38_500), before)

  (was, others) = (all.roofs[0], copy all.roofs[1..])
  all.turn(0)
  expect_nearest(
    if all.roofs[0] == was { none } else { all.roofs[0] },
    Shape { ..was, half_width: was.half_depth, half_depth: was.half_width },
    others,
  )
}

test "a new walkway finds a slot that it only just fits" {
  var all = Walkways()
  all.set(2)
  put_walkway(edit all, 1, vec2(20, 30))
  put_walkway(edit all, 0, vec2(48.137 - 4, 32.5))
  put_walkway(edit all, 1, vec2(48.137 + 4, 32.5))
  all.set(3)
  expect all.roofs[2].center == Spot { x: 48_137, y: 32_500 }
}

// No way is known to do this with eight, so these go past the slider's end.
test "in a square that's full of walkways there's no place for another, and a turn does nothing" {
  var all = Walkways()
  for wanted in [new_roof, plan.box(42_000, 30_500, 54_000, 34_500)] {
    while exact_nearest_room(wanted, all.roofs) is some(roof) { all.roofs.push(roof) }
    expect_nearest(none, wanted, all.roofs)
  }

  before = all
  all.turn(0)
  expect all == before
}

test "a walkway that was turned, moved or packed away is put back as it ran" {
  var best = Walkways()
  best.set(3)
  put_walkway(edit best, 0, vec2(20, 30))
  best.turn(0)
  var all = copy best
  all.turn(0)
  put_walkway(edit all, 0, vec2(74, 15))
  put_walkway(edit all, 1, vec2(20, 30))
  all.set(each(0, 2, 3))
  all.put_back(best)
  expect all == best and all.roofs[0] == plan.box(14_000, 28_000, 26_000, 32_000)
}

test "an extra walkway that's in the way of the best steps aside, and one that touches it stays" {
  var best = Walkways()
  best.set(1)
  var all = copy best
  put_walkway(edit all, 0, vec2(20, 30))
  put_walkway(edit all, 1, vec2(47, 32.5))
  put_walkway(edit all, 2, vec2(40.5, 32.5))
  put_walkway(edit all, 3, vec2(56, 32.5))
  all.put_back(best)

  // The west side is nearer, but the next extra one leaves too little of it.
  expect all.outlines().map(roof => roof.center)
    == [vec2(48, 32.5), vec2(52, 32.5), vec2(40.5, 32.5), vec2(56, 32.5)]
}

test "the best goes back exactly, and an extra walkway stays or else takes the nearest place" (
  seed: Int,
) {
  var rng = random.new(seed)
  best = scattered(rng.below(most_walkways + 1), edit rng)
  before = scattered(rng.below(most_walkways + 1), edit rng)
  var all = copy before
  all.put_back(best)
  expect all.roofs.size == max(best.roofs.size, before.roofs.size)
  expect all.roofs[..best.roofs.size] == best.roofs
  for k in best.roofs.size..all.roofs.size {
    var others = copy all.roofs
    roof = others.remove(k)
    expect (roof == before.roofs[k]) == fits(before.roofs[k], best.roofs)
    expect_nearest(roof, before.roofs[k], others)
  }

  once = all
  all.put_back(best)
  expect all == once
}

// This goes past the slider's end too.
test "an extra walkway that has no place left is taken down, and the best still goes back" {
  var best = Walkways()
  while exact_nearest_room(new_roof, best.roofs) is some(roof) { best.roofs.push(roof) }
  var all = copy best
  for _ in 0..2 {
    all.roofs.push(
      exact_nearest_room(plan.box(42_000, 30_500, 54_000, 34_500), all.roofs) else panic("full")
    )
  }

  // The first extra one stands where the first of the best did, and the second is in nobody's way.
  all.roofs.swap(0, best.roofs.size)
  staying = all.roofs[best.roofs.size + 1]
  all.put_back(best)
  expect all.roofs == best.roofs + [staying]
}
