// A pinch is a gap between a counter and something else that's narrower than a body. The crowd only
// looks at where a step ends, and between two corners one step could go right over a pinch.
import ../rules/crowd { body_radius }
import ../rules/geometry { Shape, Spot }
import ../rules/plan

// Whether a step would go through one. A counter that has been put on someone doesn't count, since
// they may leave it by any side.
pub fn is_crossed(from: Spot, to: Spot, counters: [Shape]) -> Bool {
  reach = (to.x - from.x).abs() + (to.y - from.y).abs() + 2 * body_radius
  counters.any(
    counter => counter.covers(from, margin: reach)
      and counter.is_clear_of(from, body_radius)
      and (counters.any(other => passes_between(from, to, counter, other))
        or plan.obstacles.any(wall => passes_between(from, to, counter, wall)))
  )
}

// The two are joined by a line from middle to middle, by way of where they're nearest. So a step
// that cuts a corner beside the gap crosses it too.
fn passes_between(from: Spot, to: Spot, counter: Shape, other: Shape) -> Bool {
  near = nearest_part(counter, other.center)
  far = nearest_part(other, near)
  near.is_within(other.rounding + 2 * body_radius, far)
    and other.is_clear_of(from, body_radius)
    and (do_cross(from, to, counter.center, near)
      or do_cross(from, to, near, far)
      or do_cross(from, to, far, other.center))
}

// This leaves out the shape's rounding.
fn nearest_part(shape: Shape, spot: Spot) -> Spot {
  Spot {
    x: shape.center.x + (spot.x - shape.center.x).clamp(-shape.half_width, shape.half_width),
    y: shape.center.y + (spot.y - shape.center.y).clamp(-shape.half_depth, shape.half_depth),
  }
}

fn do_cross(from: Spot, to: Spot, start: Spot, end: Spot) -> Bool {
  turns_right(from, to, start) != turns_right(from, to, end)
    and turns_right(start, end, from) != turns_right(start, end, to)
}

fn turns_right(from: Spot, past: Spot, to: Spot) -> Bool {
  (past.x - from.x) * (to.y - from.y) > (past.y - from.y) * (to.x - from.x)
}
