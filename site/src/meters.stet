// The rules count in whole millimeters. Motion and drawing use meters, and convert here.
import shading { Vec2, vec2 }
import ./rules/geometry { Shape, Spot }

// A Shape in meters.
pub data Outline { center: Vec2, half_size: Vec2, rounding: F32 = 0 }

// The signs of the way from a rectangle's center to each corner.
pub const quarters = [vec2(1, 1), vec2(1, -1), vec2(-1, 1), vec2(-1, -1)]

pub fn length(millimeters: Int) -> F32 { F32(millimeters) / 1000 }

pub fn point(spot: Spot) -> Vec2 { vec2(length(spot.x), length(spot.y)) }

pub fn nearest_spot(at: Vec2) -> Spot {
  Spot {
    x: (at.x * 1000).round().to_int_clamped(0, geometry.width - 1),
    y: (at.y * 1000).round().to_int_clamped(0, geometry.depth - 1),
  }
}

pub fn outline(shape: Shape) -> Outline {
  Outline {
    center: point(shape.center),
    half_size: vec2(length(shape.half_width), length(shape.half_depth)),
    rounding: length(shape.rounding),
  }
}

// A quick test that's true of every point within the margin, and of a few more at the corners.
pub fn Outline.is_near(self, at: Vec2, margin: F32) -> Bool {
  (at.y - @center.y).abs() < @half_size.y + @rounding + margin
    and (at.x - @center.x).abs() < @half_size.x + @rounding + margin
}

// How far a point is from the edge. It's negative inside.
pub fn Outline.distance(self, at: Vec2) -> F32 {
  box_distance(at - @center, @half_size) - @rounding
}

// How near a straight walk comes to it. It's 0 or less if the walk goes inside.
pub fn Outline.distance_to_line(self, from: Vec2, to: Vec2) -> F32 {
  (walk, offset) = (to - from, @center - from.mix(to, 0.5))
  (across, beyond) = (walk.perpendicular(), offset.abs() - walk.abs() / 2 - @half_size)
  if max(beyond.x, beyond.y) <= 0 and across.dot(offset).abs() <= across.abs().dot(@half_size) {
    return -@rounding
  }

  // It misses the rectangle, so it's nearest at one of its ends or as it passes a corner.
  var nearest = min(@distance(from), @distance(to))
  for side in quarters {
    along = (@center + @half_size * side - from).dot(walk)
    if 0 < along < walk.length_squared() {
      nearest = min(nearest, @distance(from + walk * (along / walk.length_squared())))
    }
  }

  nearest
}

// How far a point is from a rectangle whose center is the origin.
pub fn box_distance(at: Vec2, half_size: Vec2) -> F32 {
  beyond = at.abs() - half_size
  beyond.max(Vec2.zero()).length() + min(max(beyond.x, beyond.y), 0)
}
