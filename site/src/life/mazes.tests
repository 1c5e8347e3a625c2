// Random mazes of stalls, and a slow model of who has a way through them.
import random { Rng }
import shading { Vec2, vec2 }
import ../meters
import ../rules/geometry { Shape, Spot, are_clear_of }
import ../rules/plan { Exit }
import ./layouts { stalls_at }
import ./market { Market }

// ## Drawing a maze

// The mouths of the five lanes and of a jetty, the fountain, two flower beds and a tree.
const landmarks = [
  vec2(5, 19.5), vec2(22, 6), vec2(48, 6), vec2(74, 6), vec2(91, 21.5), vec2(26, 42), vec2(48, 23),
  vec2(33.5, 15), vec2(48, 39.8), vec2(11.5, 12.5),
]

fn anywhere_within(reach: Vec2, edit rng: Rng) -> Vec2 {
  (across, down) = rng.float32_pair()
  (vec2(across, down) * 2 - 1) * reach
}

// Up to twelve stalls round a landmark. Each stands one of the gaps, in meters, from another or
// from a wall, side by side or corner to corner. Some mazes are strung out, and in the rest a
// stall is also near something else.
pub fn draw_maze(gaps: [F32], edit rng: Rng) -> Market {
  landmark = landmarks[rng.below(landmarks.size)]
  walls = plan.obstacles.filter(wall => meters.outline(wall).distance(landmark) < 7)
  neighbors = rng.between(1, 2)
  var stalls = stalls_at([])
  for k in 0..rng.between(4, market.most_stalls) {
    solids = walls + stalls.counters
    stalls.set(k + 1)
    for _ in 0..100 {
      beside = meters.outline(
        solids[if rng.chance(0.6) { solids.size - 1 } else { rng.below(solids.size) }]
      )
      room = beside.half_size + stalls.outlines()[k].half_size
      toward = landmark + anywhere_within(vec2(11, 9), edit rng)
      touching = toward.max(beside.center - room).min(beside.center + room)
      outward = (toward - touching).normalize() else continue
      at = touching + outward * (beside.rounding + gaps[rng.below(gaps.size)])
      stalls.move(k, at)
      if stalls.counters[k].center == meters.nearest_spot(at)
          and solids.count(solid => gap_between(solid, stalls.counters[k]) < 1000) >= neighbors {
        break
      }
    }
  }

  stalls
}

// Somewhere among the stalls that's clear of everything by a quarter of a meter.
pub fn draw_spot(counters: [Shape], edit rng: Rng) -> Spot {
  loop {
    near = meters.point(counters[rng.below(counters.size)].center)
    spot = meters.nearest_spot(near + anywhere_within(vec2(3.5, 2.7), edit rng))
    if are_clear_of(counters + plan.obstacles, spot, 250) { return spot }
  }
}

// The same, but pressed into a corner.
pub fn draw_corner(counters: [Shape], edit rng: Rng) -> Spot {
  solids = counters + plan.obstacles
  var spot = draw_spot(counters, edit rng)
  for k in 1..300 {
    other =
      meters.nearest_spot(meters.point(spot) + anywhere_within(vec2(8, 8) / F32(k + 15), edit rng))
    if are_clear_of(solids, other, 250)
        and second_nearest(solids, other) < second_nearest(solids, spot) {
      spot = other
    }
  }

  spot
}

fn second_nearest(solids: [Shape], spot: Spot) -> F32 {
  solids.map(solid => meters.outline(solid).distance(meters.point(spot))).sorted()[1]
}

// ## The slow model

// Whether there's a way from one spot to another that's this many millimeters wide all along. It
// knows nothing of cells or waypoints. Solids with less than that between them are linked into
// fences, and there's no way exactly when a fence runs right round one spot and not the other. The
// straight line between the spots crosses such a ring an odd number of times.
pub fn has_way(counters: [Shape], from: Spot, to: Spot, width: Int) -> Bool {
  solids = counters + plan.obstacles + edges_of_the_plan

  // Whether the fence that leads to each solid has crossed the line an odd number of times.
  var is_odd: List<Bool?> = List.filled(solids.size, none)
  for first in 0..solids.size {
    if is_odd[first] is not none { continue }
    is_odd[first] = false
    var ahead: List<Int> = [first]
    while ahead.pop() is some(k) {
      for next, solid in solids {
        if gap_between(solids[k], solid) >= F64(width) { continue }
        is_next_odd = (is_odd[k] == true) != (crossings(solids[k], solid, from, to) % 2 == 1)
        if is_odd[next] is none {
          ahead.push(next)
        } else if is_odd[next] != is_next_odd {
          return false
        }

        is_odd[next] = is_next_odd
      }
    }
  }

  true
}

// These close the far ends of the lanes and the jetties.
const edges_of_the_plan: List<Shape> = [
  plan.box(0, 0, 96_000, 0),
  plan.box(0, 45_999, 96_000, 45_999),
  plan.box(0, 0, 0, 46_000),
  plan.box(95_999, 0, 95_999, 46_000),
]

fn gap_between(a: Shape, b: Shape) -> F64 {
  across = max((a.center.x - b.center.x).abs() - a.half_width - b.half_width, 0)
  down = max((a.center.y - b.center.y).abs() - a.half_depth - b.half_depth, 0)
  F64(across * across + down * down).sqrt() - F64(a.rounding + b.rounding)
}

// How often a line crosses the fence that runs from the middle of one solid, over the narrowest
// part of the gap, to the middle of another.
fn crossings(a: Shape, b: Shape, from: Spot, to: Spot) -> Int {
  near_side = nearest_in(a, b.center)
  posts = [a.center, near_side, nearest_in(b, near_side), b.center]
  [0, 1, 2].count(
    k => is_left_of(from, to, posts[k]) != is_left_of(from, to, posts[k + 1])
      and is_left_of(posts[k], posts[k + 1], from) != is_left_of(posts[k], posts[k + 1], to)
  )
}

fn nearest_in(solid: Shape, spot: Spot) -> Spot {
  Spot {
    x: min(max(spot.x, solid.center.x - solid.half_width), solid.center.x + solid.half_width),
    y: min(max(spot.y, solid.center.y - solid.half_depth), solid.center.y + solid.half_depth),
  }
}

fn is_left_of(from: Spot, to: Spot, spot: Spot) -> Bool {
  (to.x - from.x) * (spot.y - from.y) < (to.y - from.y) * (spot.x - from.x)
}

test "the slow model measures a gap to the millimeter, and sees only the lane that it narrows" {
  counters = stalls_at([vec2(45.85, 7.1), vec2(50.15, 7.1)]).counters
  jetty = Spot { x: 26_000, y: 45_000 }
  expect has_way(counters, jetty, Exit.station.gate(), 500)
  expect Exit.all.filter(exit => not has_way(counters, jetty, exit.gate(), 501)) == [:station]
}
