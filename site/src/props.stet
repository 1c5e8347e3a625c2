// The things that the viewer can pick up and drag.
import shading { Vec2 }
import ./life/market { canopy_over }
import ./life/weather { Shower }
import ./meters { Outline }

pub type Prop = shower(Size) | stall(Size) | walkway(Size)

// A prop, and where its center is or is wanted.
pub data Placed { prop: Prop, center: Vec2 }

const cloud_radius = 2

// What's under a point, from the top down: a shower's cloud, a stall, a walkway, and then the rest
// of a shower. That's held only within `reach` of its cloud, or one that fills the window would
// leave nowhere to pan by.
pub fn under(
  at: Vec2,
  showers: [Shower],
  counters: [Outline],
  walkways: [Outline],
  reach: F32,
) -> Placed? {
  if shower_within(cloud_radius, at, showers) is some(cloud) { return cloud }
  if counters.find_last_where(counter => canopy_over(counter).is_near(at, 0)) is some(k) {
    return Placed { prop: :stall(k), center: counters[k].center }
  }

  if walkways.find_where(roof => roof.is_near(at, 0)) is some(k) {
    return Placed { prop: :walkway(k), center: walkways[k].center }
  }

  shower_within(reach, at, showers)
}

fn shower_within(reach: F32, at: Vec2, showers: [Shower]) -> Placed? {
  nearest = try showers.min_by(shower => (shower.center - at).length())
  if (nearest.center - at).length() > min(reach, nearest.radius * 0.9) { return none }
  Placed { prop: :shower(try showers.find(nearest)), center: nearest.center }
}
