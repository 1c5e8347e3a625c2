// The covered walkways. Each is a glass roof that's in nobody's way.
import shading { Vec2 }
import ../meters { Outline }
import ../rules/geometry { Shape, Spot, are_apart }
import ../rules/plan
import ./placing

pub const most_walkways = 8

pub type WalkwayCount = Int where 0 <= it <= most_walkways

const new_roof = Shape {
  center: Spot { x: 48_000, y: 32_500 },
  half_width: 2_000,
  half_depth: 6_000,
}

const fixtures: List<Shape> =
  plan.arcades + plan.awnings + plan.trees + plan.flower_beds + [plan.fountain]

// The newest comes last.
pub type Walkways { pub readonly roofs: List<Shape> = [] }
  // Each is 4 by 12 meters, and stands wholly in the square.
  claim every roof in @roofs { is_4_by_12(roof) and is_ashore(roof) }
  // None ever overlaps another, or anything that's built or planted there. They may touch.
  claim every a in 0..@roofs.size {
    every b in 0..@roofs.size { a == b or are_apart(@roofs[a], @roofs[b]) }
  }
  claim every roof in @roofs { overlaps_no_fixture(roof) }

pub fn Walkways.new() -> Walkways { Walkways {} }

// There are fewer than were asked for if the square has no room for the next.
pub fn Walkways.set(edit self, count: WalkwayCount) {
  // Only the newest are taken away, and those that stay don't move.
  claim min(count, (old @roofs).size) <= @roofs.size <= count
  claim every k in 0..min(count, (old @roofs).size) { @roofs[k] == (old @roofs)[k] }

  @roofs.truncate(count)
  while @roofs.size < count {
    @roofs.push(exact_nearest_room(new_roof, @roofs) else return)
  }
}

// Wheels a walkway as near to `to` as it can stand, on the line from where it is. It may have been
// packed away while it was held.
pub fn Walkways.move(edit self, which: Size, to: Vec2) {
  claim changes_only(which, @roofs, old @roofs)

  roof = @roofs.get(which) else return
  center = placing.stop_at(
    roof.center,
    to,
    spot => has_room_for(Shape { ..roof, center: spot }, @roofs, which),
  ) else return
  @roofs[which].center = center
}

// Turns a walkway by a quarter, unless there's nowhere that it could then stand.
pub fn Walkways.turn(edit self, which: Size) {
  claim changes_only(which, @roofs, old @roofs)

  roof = @roofs.get(which) else return
  turned = Shape { ..roof, half_width: roof.half_depth, half_depth: roof.half_width }
  @roofs[which] = exact_nearest_room(turned, @roofs, except: which) else return
}

// Stands the walkways as they are in `best`. Any beyond its number are extra, and are left standing
// unless the square has no room for them.
pub fn Walkways.put_back(edit self, best: Walkways) {
  // Each of the best is exactly where it was, runs the way it ran and keeps its place in the order.
  claim best.roofs.size <= @roofs.size <= max(best.roofs.size, (old @roofs).size)
  claim every k, roof in best.roofs { @roofs[k] == roof }

  // An extra one moves only if it's in the way of one of those.
  claim every k in best.roofs.size..(old @roofs).size {
    @roofs.has((old @roofs)[k]) or any roof in best.roofs { not are_apart(roof, (old @roofs)[k]) }
  }

  @roofs = placing.put_back(
    best.roofs,
    @roofs,
    (extra, others) => exact_nearest_room(extra, others)?.center,
  )
}

// Tries each row of millimeters, outward from the wanted one, so it finds even a slot with nothing
// to spare. Unlike a stall, a walkway is large enough that there might be no place for it.
fn exact_nearest_room(wanted: Shape, others: [Shape], except: Size? = none) -> Shape? {
  claim if result is some(roof) {
    roof == Shape { ..wanted, center: roof.center } and has_room_for(roof, others, except)
  }

  var best: Shape? = none, least = Int.max_value()
  for rows_away in 0..geometry.depth {
    if rows_away * rows_away >= least { break }
    for y in [wanted.center.y - rows_away, wanted.center.y + rows_away] {
      for heading in [-1, 1] {
        roof = slide_along(y, heading, wanted, others, except) else continue
        distance = roof.center.distance_squared(wanted.center)
        if distance < least { (best, least) = (roof, distance) }
      }
    }
  }

  best
}

// Slides a roof west or east along a row, past one thing after another, until it has room.
fn slide_along(y: Int, heading: Int, wanted: Shape, others: [Shape], except: Size?) -> Shape? {
  (middle, leeway) = (plan.square.center.x, plan.square.half_width - wanted.half_width)
  var x: Int = wanted.center.x.clamp(middle - leeway, middle + leeway)
  loop {
    center = Spot { x: try geometry.East.of(x), y: try geometry.South.of(y) }
    roof = Shape { ..wanted, center }
    if not placing.is_in_square(roof) { return none }
    thing = in_the_way_of(roof, others, except) else return roof
    x = thing.center.x + heading * thing.clearance_for(roof)
  }
}

fn has_room_for(roof: Shape, others: [Shape], except: Size?) -> Bool {
  placing.is_in_square(roof) and in_the_way_of(roof, others, except) is none
}

fn in_the_way_of(roof: Shape, others: [Shape], except: Size?) -> Shape? {
  placing.in_the_way_of(roof, others, except) else placing.in_the_way_of(roof, fixtures, none)
}

pub fn Walkways.outlines(self) -> List<Outline> { @roofs.map(meters.outline) }

pub fn Walkways.is_roofed(self, spot: Spot) -> Bool { @roofs.any(roof => roof.covers(spot)) }

// ## For the claims

spec fn is_4_by_12(roof: Shape) -> Bool {
  roof.rounding == 0
    and ((roof.half_width == 2_000 and roof.half_depth == 6_000)
      or (roof.half_width == 6_000 and roof.half_depth == 2_000))
}

// It's between the buildings and the quay.
spec fn is_ashore(roof: Shape) -> Bool {
  5_000 + roof.half_width <= roof.center.x <= 91_000 - roof.half_width
    and 6_000 + roof.half_depth <= roof.center.y <= 42_000 - roof.half_depth
}

spec fn overlaps_no_fixture(roof: Shape) -> Bool {
  (every arcade in plan.arcades { not arcade.overlaps_box(roof) })
    and (every awning in plan.awnings { not awning.overlaps_box(roof) })
    and (every tree in plan.trees { not tree.overlaps_box(roof) })
    and (every bed in plan.flower_beds { not bed.overlaps_box(roof) })
    and not plan.fountain.overlaps_box(roof)
}

spec fn changes_only(which: Size, now: [Shape], before: [Shape]) -> Bool {
  now.size == before.size and every k in 0..now.size { k == which or now[k] == before[k] }
}
