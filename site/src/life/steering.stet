// How someone gets through a crowd. People look ahead, and the sooner a collision would come, the
// harder they swerve, as Karamouzas, Skinner and Guy found of real crowds in 2014.
import shading { Vec2, exp, sqrt, vec2 }
import ../meters { Outline }
import ../rules/airspace
import ../rules/crowd { Cover }
import ./neighbors { Body }

pub const body_radius = meters.length(crowd.body_radius)
pub const canopy_radius = meters.length(airspace.canopy_radius)

const personal_space = 2 * body_radius + 0.1
const look_ahead_seconds: F32 = 3
const reaction_seconds: F32 = 0.4
const hardest_swerve: F32 = 7
const top_speed: F32 = 3.6

// Where someone is, and how fast they're going, after trying for a moment to go at `wanted`.
pub fn steer(me: Body, wanted: Vec2, others: [Body], seconds: F32, insists: Bool = false) -> Body {
  var swerve = Vec2.zero(), jostle = Vec2.zero(), in_the_way: F32 = 0
  for other in others {
    offset = me.at - other.at
    gap = if me.is_with(other) { 2 * body_radius } else { comfortable_gap(me.cover, other.cover) }
    if offset.length_squared() >= gap * gap {
      if not me.is_with(other) {
        swerve += anticipate(offset, me.velocity - other.velocity, gap)
      }

      continue
    }

    away = offset.normalize() else shading.direction(F32(me.id))
    swerve += away * (gap - offset.length()) * 9
    if away.dot(wanted) < 0 { in_the_way += max(personal_space - offset.length(), 0) }
    jostle += away * max(2 * body_radius - offset.length(), 0) * 0.35
  }

  // People seldom lean on those in front, or a queue at a barricade would become a crush.
  patient = if insists { wanted } else { at_most(wanted, top_speed * exp(-in_the_way * 22)) }

  // A guest leaves the steering to the host, and only tries to keep up.
  effort = (patient - me.velocity) / reaction_seconds
  push = if me.cover is :guest_of(_) {
    effort * 4
  } else {
    effort + at_most(swerve, hardest_swerve)
  }

  velocity = at_most(me.velocity + push * seconds + jostle * 3, top_speed)
  Body { ..me, at: me.at + velocity * seconds + at_most(jostle, 0.08), velocity }
}

// As much of a velocity as is wanted, in the direction that's wanted. Someone who keeps no other
// momentum goes in a straight line.
pub fn kept_toward(wanted: Vec2, velocity: Vec2) -> Vec2 {
  heading = wanted.normalize_or_zero()
  heading * shading.clamp(velocity.dot(heading), 0, wanted.length())
}

// This is what an umbrella costs everyone else.
table comfortable_gap(mine: Cover, theirs: Cover) -> F32 {
  :umbrella(_) | :umbrella(_) => 2 * canopy_radius + 0.22
  :umbrella(_) | _            => canopy_radius + body_radius
  _            | :umbrella(_) => canopy_radius + body_radius
  _            | _            => personal_space
}

// The swerve away from someone, if the two are on course to come within `gap`.
fn anticipate(offset: Vec2, closing: Vec2, gap: F32) -> Vec2 {
  approach = -offset.dot(closing)
  discriminant =
    approach * approach - closing.length_squared() * (offset.length_squared() - gap * gap)
  if approach <= 0.001 or discriminant <= 0 { return Vec2.zero() }
  seconds_to_go = (approach - sqrt(discriminant)) / closing.length_squared()
  if seconds_to_go > look_ahead_seconds { return Vec2.zero() }

  // Everyone leans a little to the same side, which settles who goes which way when they meet head
  // on.
  away = (offset + closing * seconds_to_go) / gap
  (away + away.perpendicular() * 0.2)
    * min(closing.length() * 1.1 / (seconds_to_go + 0.15).powi(2), 3.5)
}

// The velocity that brings someone to the host's nearer shoulder, and keeps them there.
pub fn tuck_in(me: Body, host: Body) -> Vec2 {
  side = host.velocity.normalize_or_zero().perpendicular()
  shoulder = host.at + side * (if side.dot(me.at - host.at) < 0 { -0.52 } else { 0.52 })
  host.velocity + at_most((shoulder - me.at) * 4, 1.2)
}

// Slides someone out of whatever they've walked into. Someone who's inside a thing already, as when
// a stall is dropped on them, is left to walk out. Someone who's squeezing through keeps less
// distance, or one side of a gap would push them into the other.
pub fn keep_out_of(
  solids: [Outline],
  from: Vec2,
  take at: Vec2,
  is_squeezing: Bool = false,
) -> Vec2 {
  margin = body_radius + (if is_squeezing { 0.003 } else { 0.02 })

  // What they aren't touching yet has the last word, since the crowd would refuse a step into it.
  for is_touching in [true, false] {
    for solid in solids {
      if not solid.is_near(at, margin) { continue }
      gap = solid.distance(from)
      if gap < 0 or (gap < body_radius) != is_touching { continue }
      distance = solid.distance(at)
      slope =
        vec2(solid.distance(at + vec2(0.002, 0)), solid.distance(at + vec2(0, 0.002))) - distance
      at += slope.normalize_or_zero() * shading.clamp(margin - distance, 0, 0.3)
    }
  }

  at
}

pub fn at_most(vector: Vec2, length: F32) -> Vec2 {
  if vector.length_squared() > length * length {
    vector * (length / vector.length())
  } else {
    vector
  }
}
