// Places and shapes on the ground. They're measured in whole millimeters, so that the rules about
// them are exact. x runs east and y runs south, toward the water.

pub const width = 96_000
pub const depth = 46_000

pub type East = Int where 0 <= it < width
pub type South = Int where 0 <= it < depth
pub type Length = Int where 0 <= it <= width

pub data Spot { x: East, y: South }

pub fn Spot.distance_squared(self, other: Spot) -> Int {
  (@x - other.x) * (@x - other.x) + (@y - other.y) * (@y - other.y)
}

pub fn Spot.is_within(self, distance: Length, other: Spot) -> Bool {
  @distance_squared(other) < distance * distance
}

// A rectangle that's grown by `rounding` on every side. One with no size of its own is a circle.
pub data Shape { center: Spot, half_width: Length, half_depth: Length, rounding: Length = 0 }

// Whether a circle fits beside the shape. The two may touch.
pub fn Shape.is_clear_of(self, spot: Spot, radius: Length) -> Bool {
  across = max((spot.x - @center.x).abs() - @half_width, 0)
  down = max((spot.y - @center.y).abs() - @half_depth, 0)
  across * across + down * down >= (@rounding + radius) * (@rounding + radius)
}

// Whether a spot is inside the rectangle, once that's grown by a margin.
pub fn Shape.covers(self, spot: Spot, margin: Length = 0) -> Bool {
  (spot.y - @center.y).abs() < @half_depth + margin
    and (spot.x - @center.x).abs() < @half_width + margin
}

// Whether the shape overlaps a box, which has no rounding. The two may touch.
pub fn Shape.overlaps_box(self, box: Shape) -> Bool {
  across = (box.center.x - @center.x).abs() - @half_width - box.half_width
  down = (box.center.y - @center.y).abs() - @half_depth - box.half_depth
  if @rounding == 0 { return across < 0 and down < 0 }
  max(across, 0) * max(across, 0) + max(down, 0) * max(down, 0) < @rounding * @rounding
}

// Whether a box overlaps any of some shapes.
pub fn Shape.overlaps_any(self, shapes: [Shape]) -> Bool {
  shapes.any(shape => shape.overlaps_box(self))
}

// How far west or east of the shape's center a box that overlaps it would have to be, to be clear.
pub fn Shape.clearance_for(self, box: Shape) -> Int {
  down = max((box.center.y - @center.y).abs() - @half_depth - box.half_depth, 0)
  bulge = if @rounding == 0 { 0 } else { (@rounding * @rounding - down * down - 1).isqrt() + 1 }
  @half_width + box.half_width + bulge
}

pub fn are_clear_of(shapes: [Shape], spot: Spot, radius: Length) -> Bool {
  shapes.all(shape => shape.is_clear_of(spot, radius))
}

// ## For the claims
// These are written apart from the code above, so that a slip there can't change them too.

pub spec fn squared_gap(a: Spot, b: Spot) -> Int {
  (a.x - b.x) * (a.x - b.x) + (a.y - b.y) * (a.y - b.y)
}

pub spec fn is_in_circle(spot: Spot, center: Spot, radius: Int) -> Bool {
  squared_gap(center, spot) < radius * radius
}

spec fn is_in_rectangle(spot: Spot, shape: Shape) -> Bool {
  shape.center.x - shape.half_width <= spot.x <= shape.center.x + shape.half_width
    and shape.center.y - shape.half_depth <= spot.y <= shape.center.y + shape.half_depth
}

// One is wholly to the west or to the north of the other.
pub spec fn are_apart(a: Shape, b: Shape) -> Bool {
  a.center.x + a.half_width <= b.center.x - b.half_width
    or b.center.x + b.half_width <= a.center.x - a.half_width
    or a.center.y + a.half_depth <= b.center.y - b.half_depth
    or b.center.y + b.half_depth <= a.center.y - a.half_depth
}

pub proof fn within_is_in_circle(center: Spot, radius: Length, spot: Spot) {
  claim center.is_within(radius, spot) == is_in_circle(spot, center, radius)
}

// A circle is clear of some shapes exactly when it reaches no part of any of them.
pub proof fn clear_means_out_of_reach(shapes: [Shape], spot: Spot, radius: Length) {
  claim are_clear_of(shapes, spot, radius)
    == every shape in shapes { not reaches(spot, radius, shape) }

  prove every shape in shapes {
    shape.is_clear_of(spot, radius) == not reaches(spot, radius, shape)
  } by {
    clear_of_one(shape, spot, radius)
  }
}

pub spec fn reaches(center: Spot, radius: Length, shape: Shape) -> Bool {
  any part: Spot {
    is_in_rectangle(part, shape) and is_in_circle(part, center, shape.rounding + radius)
  }
}

proof fn clear_of_one(shape: Shape, spot: Spot, radius: Length) {
  claim shape.is_clear_of(spot, radius) == not reaches(spot, radius, shape)

  // It all turns on the part of the rectangle that's nearest.
  nearest = Spot {
    x: min(max(spot.x, shape.center.x - shape.half_width), shape.center.x + shape.half_width),
    y: min(max(spot.y, shape.center.y - shape.half_depth), shape.center.y + shape.half_depth),
  }

  same_square(spot.x - nearest.x, max((spot.x - shape.center.x).abs() - shape.half_width, 0))
  same_square(spot.y - nearest.y, max((spot.y - shape.center.y).abs() - shape.half_depth, 0))
  prove every part: Spot {
    if is_in_rectangle(part, shape) { squared_gap(spot, nearest) <= squared_gap(spot, part) }
  } by {
    smaller_square(spot.x - nearest.x, spot.x - part.x)
    smaller_square(spot.y - nearest.y, spot.y - part.y)
  }
}

// A box that doesn't overlap a shape is wholly to one side of it, or if the shape is rounded, has
// no part in it.
pub proof fn no_overlap_means_no_part_shared(shape: Shape, box: Shape, part: Spot) {
  claim if shape.rounding == 0 { shape.overlaps_box(box) == not are_apart(shape, box) }
  claim if not shape.overlaps_box(box) and is_in_rectangle(part, box) {
    not reaches(part, 0, shape)
  }

  clear_of_one(shape, part, 0)
}

proof fn same_square(a: Int, b: Int) {
  claim if a == b or a == -b { a * a == b * b }
}

proof fn smaller_square(a: Int, b: Int) {
  claim if 0 <= a <= b or b <= a <= 0 { a * a <= b * b }
}
