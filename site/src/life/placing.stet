// What stalls and walkways have in common. Each is a box that's dragged about the square, and that
// mustn't overlap the others of its kind.
import shading { Vec2 }
import ../meters
import ../rules/geometry { Shape, Spot }
import ../rules/plan

// How finely a place is sought along a drag, in meters.
const drag_step = 0.02

pub fn is_in_square(box: Shape) -> Bool {
  (box.center.x - plan.square.center.x).abs() + box.half_width <= plan.square.half_width
    and (box.center.y - plan.square.center.y).abs() + box.half_depth <= plan.square.half_depth
}

// The first of some others that a box overlaps. `except` is the box's own place among them.
pub fn in_the_way_of(box: Shape, others: [Shape], except: Size?) -> Shape? {
  for k, other in others {
    if except != k and other.overlaps_box(box) { return other }
  }

  none
}

// The place that's nearest to `to` and has room, on the line from where something stands.
pub fn stop_at(stands_at: Spot, to: Vec2, has_room: fn(Spot) -> Bool) -> Spot? {
  claim if result is some(spot) { has_room(spot) }

  from = meters.point(stands_at)
  step_back = (from - to).normalize_or_zero() * drag_step
  for steps in 0..((from - to).length() / drag_step).ceil().to_int_clamped() {
    spot = meters.nearest_spot(to + step_back * F32(steps))
    if has_room(spot) { return spot }
  }

  none
}

// The boxes of `best`, and then the extras, which are those of `standing` beyond its number. An
// extra that's in the way goes where `step_aside` finds room for it among the others, or is left
// out if there's none.
pub inline fn put_back(
  best: [Shape],
  standing: [Shape],
  step_aside: fn(Shape, [Shape]) -> Spot?,
) -> List<Shape> {
  extras = standing[min(best.size, standing.size)..]

  // Those that can stay go in first, so that one that steps aside takes nobody's place.
  var all = best + extras.filter(extra => not extra.overlaps_any(best)), place = best.size
  for k, extra in extras {
    invariant best.size <= place <= best.size + k
    invariant all[place..] == extras[k..].filter(later => not later.overlaps_any(best))
    invariant every j, box in best { all[j] == box }
    invariant every other in extras { all.has(other) or other.overlaps_any(best) }
    invariant if place == best.size + k {
      every j in 0..k {
        all[best.size + j] == extras[j] or extras[j].overlaps_any(best)
      }
    }

    if extra.overlaps_any(best) {
      all.insert(place, Shape { ..extra, center: step_aside(extra, all) else continue })
    }

    place += 1
  }

  all
}
