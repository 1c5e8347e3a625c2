// Places and shapes on the ground. They're measured in whole millimeters, so that the rules about
// them are exact. x runs east and y runs south, toward the water.

pub const width = 96_000
pub const depth = 46_000

pub type East = Int where 0 <= it < width
pub type South = Int where 0 <= it < depth
pub type Length = Int where 0 <= it <= width

pub data Spot { x: East, y: South }

pub fn Spot.distance_squared(self, other: Spot) -> Int {
  (@x - other.x) * (@x - other.x) + (@y - other.y) * (@y - other.y)
}

pub fn Spot.is_within(self, distance: Length, other: Spot) -> Bool {
  @distance_squared(other) < distance * distance
}

// A rectangle that's grown by `rounding` on every side. One with no size of its own is a circle.
pub data Shape { center: Spot, half_width: Length, half_depth: Length, rounding: Length = 0 }

// Whether a circle fits beside the shape. The two may touch.
pub fn Shape.is_clear_of(self, spot: Spot, radius: Length) -> Bool {
  across = max((spot.x - @center.x).abs() - @half_width, 0)
  down = max((spot.y - @center.y).abs() - @half_depth, 0)
  across * across + down * down >= (@rounding + radius) * (@rounding + radius)
}

pub fn are_clear_of(shapes: [Shape], spot: Spot, radius: Length) -> Bool {
  shapes.all(shape => shape.is_clear_of(spot, radius))
}
