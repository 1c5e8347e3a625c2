// Heaps of stalls, and a slow model of who could walk out from under one.
import random { Rng }
import shading { Vec2, vec2 }
import ../rules/geometry { East, Shape, South, Spot, are_clear_of }
import ../rules/plan
import ./market { Market }
import ./walker { Walker }
import ./weather { Percent }

// Crowds all the stalls round the first, some flush and some with gaps of up to a meter.
pub fn draw_heap(around: Vec2, edit rng: Rng) -> Market {
  var stalls = Market()
  stalls.set(market.most_stalls)
  stalls.move(0, around)
  middle = stalls.outlines()[0].center
  for k in 1..market.most_stalls {
    (slide, width) = rng.float32_pair()
    (gap, shift) = (if rng.chance(0.4) { 0 } else { width * width }, (slide * 2 - 1).powi(3))
    beside = if k <= 4 or rng.chance(0.4) {
      middle
    } else {
      stalls.outlines()[rng.between(1, 4)].center
    }

    offset = if k % 2 == 0 { vec2(3.8 + gap, shift * 2.2) } else { vec2(shift * 3.8, 2.2 + gap) }
    stalls.move(k, beside + offset * (if k / 2 % 2 == 0 { 1 } else { -1 }))
  }

  stalls
}

// How far someone could get from where they are: nowhere, clear of every counter, or right away.
pub type Reach = nowhere | clear | away

pub const right_away = 14_000

// A slow model, which tries every walk in steps of 4 cm. A walk has to keep 23 cm from whatever
// they aren't touching, which is a centimeter more than the rules ask.
pub fn reach_of(counters: [Shape], start: Spot) -> Reach {
  solids = (counters + plan.obstacles).filter(solid => not solid.is_clear_of(start, right_away))
  var seen = Set.of([start]), ahead: List<Spot> = [start], reach = Reach.nowhere
  while ahead.pop() is some(from) {
    if not start.is_within(right_away, from) { return :away }
    if are_clear_of(solids, from, 230) { reach = :clear }
    for (across, down) in [(0, -40), (0, 40), (-40, 0), (40, 0)] {
      to = Spot {
        x: East.of(from.x + across) else continue,
        y: South.of(from.y + down) else continue,
      }

      if not seen.has(to)
          and solids.all(solid => solid.is_clear_of(to, 230) or not solid.is_clear_of(from, 220)) {
        seen.add(to)
        ahead.push(to)
      }
    }
  }

  reach
}

// ## The heaps that have caught someone out
// They're written out, so that they stay the same if `draw_heap` changes.

// Someone is under the first stall, and could get as far as `reach`.
pub data Trap { stalls: List<Vec2>, drizzle: Percent, at: Vec2, walker: Walker, reach: Reach }

pub const traps: List<Trap> = [
  // The way out is an alley with 6 mm to spare.
  Trap {
    stalls: [
      vec2(16.829, 26.268), vec2(17.611, 28.775), vec2(13.029, 26.26), vec2(16.831, 24.068),
      vec2(20.782, 25.748), vec2(24.112, 23.547), vec2(21.857, 27.949), vec2(9.671, 24.036),
      vec2(20.201, 21.861), vec2(25.671, 27.212), vec2(13.235, 28.469), vec2(29.478, 26.119),
    ],
    drizzle: 100,
    at: vec2(18.655, 25.231),
    walker: Walker {
      luck: 0.06607175,
      pace: 1.5004889,
      seconds_left: 73.874275,
      dislike: 0.5987798,
      has_umbrella: true,
    },
    reach: :away,
  },
  // There's a notch.
  Trap {
    stalls: [
      vec2(29.644, 34.661), vec2(29.776, 37.808), vec2(25.844, 35.142), vec2(31.863, 32.216),
      vec2(33.444, 34.897), vec2(28.556, 40.279), vec2(21.6, 35.166), vec2(28.513, 30.016),
      vec2(28.699, 27.816), vec2(33.583, 37.781), vec2(17.789, 35.3), vec2(35.672, 31.951),
    ],
    drizzle: 0,
    at: vec2(31.048, 35.73),
    walker: Walker {
      luck: 0.67803466,
      pace: 1.3220744,
      seconds_left: 54.374344,
      dislike: 0.9194568,
    },
    reach: :away,
  },
  // There's a pocket that's a step off the only way.
  Trap {
    stalls: [
      vec2(26.559, 18.158), vec2(26.563, 20.358), vec2(30.372, 17.557), vec2(26.547, 15.17),
      vec2(34.181, 17.911), vec2(37.99, 17.219), vec2(25.396, 22.567), vec2(38.983, 19.431),
      vec2(22.729, 15.557), vec2(30.37, 20.542), vec2(22.733, 18.263), vec2(42.79, 21.101),
    ],
    drizzle: 0,
    at: vec2(27.592, 17.332),
    walker: Walker {
      luck: 0.4974714,
      pace: 1.571709,
      seconds_left: 55.543755,
      dislike: 0.8741709,
      has_umbrella: true,
    },
    reach: :away,
  },
  // These two have only a small pocket to step into.
  Trap {
    stalls: [
      vec2(18.516, 33.983), vec2(21.901, 36.183), vec2(14.716, 32.595), vec2(18.535, 31.61),
      vec2(22.359, 33.982), vec2(26.16, 33.272), vec2(18.101, 36.373), vec2(29.969, 33.756),
      vec2(22.357, 31.12), vec2(33.774, 31.839), vec2(14.133, 34.799), vec2(37.591, 32.215),
    ],
    drizzle: 100,
    at: vec2(17.892, 32.942),
    walker: Walker {
      luck: 0.1307692,
      pace: 1.4009068,
      seconds_left: 65.60359,
      dislike: 0.6430277,
      has_umbrella: true,
    },
    reach: :clear,
  },
  Trap {
    stalls: [
      vec2(29.277, 9.834), vec2(27.325, 12.419), vec2(25.071, 9.803), vec2(29.191, 7.634),
      vec2(33.077, 9.675), vec2(31.138, 12.109), vec2(29.477, 17.013), vec2(33.193, 7.46),
      vec2(36.877, 10.884), vec2(40.694, 11.117), vec2(23.525, 12.754), vec2(42.41, 13.321),
    ],
    drizzle: 0,
    at: vec2(29.979, 9.438),
    walker: Walker {
      luck: 0.4498242,
      pace: 1.4429903,
      seconds_left: 155.40355,
      dislike: 0.6675017,
      has_umbrella: true,
    },
    reach: :clear,
  },
  // The shortest ways out of these four graze a corner.
  Trap {
    stalls: [
      vec2(47.935, 18.447), vec2(42.777, 22.126), vec2(44.135, 18.283), vec2(48.338, 15.881),
      vec2(45.014, 13.671), vec2(51.373, 13.665), vec2(42.101, 24.339), vec2(45.015, 10.711),
      vec2(51.735, 18.542), vec2(55.547, 17.264), vec2(39.447, 18.446), vec2(57.391, 19.471),
    ],
    drizzle: 0,
    at: vec2(48.566, 17.494),
    walker: Walker { luck: 0.7896664, pace: 1.3398578, seconds_left: 95.29765, dislike: 0.7058337 },
    reach: :away,
  },
  Trap {
    stalls: [
      vec2(19.747, 40.892), vec2(20.156, 38.688), vec2(23.971, 38.605), vec2(27.785, 36.49),
      vec2(24.47, 40.889), vec2(31.596, 34.457), vec2(15.818, 40.768), vec2(31.598, 37.405),
      vec2(22.724, 36.397), vec2(35.404, 34.848), vec2(16.35, 37.359), vec2(39.211, 35.674),
    ],
    drizzle: 0,
    at: vec2(21.483, 40.516),
    walker: Walker {
      luck: 0.8507975,
      pace: 1.4976165,
      seconds_left: 52.118343,
      dislike: 0.80902517,
    },
    reach: :away,
  },
  Trap {
    stalls: [
      vec2(27.231, 7.109), vec2(27.481, 9.362), vec2(23.239, 7.109), vec2(33.249, 7.105),
      vec2(36.051, 9.308), vec2(31.29, 10.083), vec2(33.063, 12.288), vec2(38.844, 15.797),
      vec2(39.851, 9.308), vec2(43.654, 10.858), vec2(27.993, 14.957), vec2(44.124, 13.062),
    ],
    drizzle: 100,
    at: vec2(26.557, 7.047),
    walker: Walker {
      luck: 0.026798248,
      pace: 1.3067179,
      seconds_left: 106.63845,
      dislike: 0.8543228,
    },
    reach: :away,
  },
  Trap {
    stalls: [
      vec2(31.591, 25.685), vec2(31.579, 27.885), vec2(27.21, 23.721), vec2(31.021, 23.481),
      vec2(35.777, 25.462), vec2(35.336, 23.259), vec2(23.41, 23.721), vec2(39.58, 25.952),
      vec2(29.033, 21.276), vec2(30.252, 30.1), vec2(27.73, 25.938), vec2(43.396, 26.213),
    ],
    drizzle: 0,
    at: vec2(31.556, 25.208),
    walker: Walker {
      luck: 0.73257065,
      pace: 1.6378818,
      seconds_left: 82.93469,
      dislike: 0.27810293,
    },
    reach: :away,
  },
]

// A crowd once jammed in the gaps of each of these. It's the crowd of `World(seed)`.
pub data Jam { seed: Int, drizzle: Percent, stalls: List<Vec2> }

pub const jams: List<Jam> = [
  Jam {
    seed: 18,
    drizzle: 100,
    stalls: [
      vec2(63.3, 21.147), vec2(63.244, 23.349), vec2(59.471, 21.149), vec2(60.32, 18.913),
      vec2(67.1, 22.74), vec2(67.107, 24.94), vec2(56.855, 23.35), vec2(61.933, 25.561),
      vec2(55.653, 19.681), vec2(67.281, 20.535), vec2(43.476, 25.534), vec2(70.386, 27.147),
    ],
  },
  Jam {
    seed: 20,
    drizzle: 100,
    stalls: [
      vec2(26.448, 29.325), vec2(26.448, 31.525), vec2(22.648, 29.71), vec2(22.738, 26.456),
      vec2(31.168, 27.638), vec2(31.171, 30.355), vec2(34.987, 31.823), vec2(31.132, 25.432),
      vec2(26.538, 26.526), vec2(34.968, 25.744), vec2(18.756, 29.745), vec2(20.219, 24.256),
    ],
  },
  Jam {
    seed: 35,
    drizzle: 35,
    stalls: [
      vec2(53.183, 32.884), vec2(53.189, 35.364), vec2(49.383, 33.635), vec2(53.103, 30.684),
      vec2(54.283, 28.473), vec2(52.048, 26.267), vec2(45.57, 32.587), vec2(56.993, 33.989),
      vec2(49.293, 28.982), vec2(58.093, 27.693), vec2(45.487, 29.333), vec2(57.492, 30.674),
    ],
  },
  Jam {
    seed: 45,
    drizzle: 35,
    stalls: [
      vec2(14.368, 27.62), vec2(13.514, 29.85), vec2(10.5, 27.649), vec2(14.366, 25.411),
      vec2(18.263, 27.443), vec2(13.059, 32.05), vec2(22.071, 29.598), vec2(25.875, 29.144),
      vec2(18.329, 25.23), vec2(17.323, 30.967), vec2(9.714, 29.85), vec2(10.429, 25.449),
    ],
  },
]
