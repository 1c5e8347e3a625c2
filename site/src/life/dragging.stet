// How a stall or a walkway follows a drag.
import shading { Vec2 }
import ../meters
import ../rules/geometry { Spot }

// How finely a place is sought along a drag, in meters.
const drag_step = 0.02

// The place that's nearest to `to` and has room, on the line from where something stands.
pub fn stop_at(stands_at: Spot, to: Vec2, has_room: fn(Spot) -> Bool) -> Spot? {
  from = meters.point(stands_at)
  step_back = (from - to).normalize_or_zero() * drag_step
  for steps in 0..((from - to).length() / drag_step).ceil().to_int_clamped() {
    spot = meters.nearest_spot(to + step_back * F32(steps))
    if has_room(spot) { return spot }
  }

  none
}
