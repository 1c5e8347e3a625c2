// What the viewer's mouse and fingers are doing to the square.
import shading { Vec2, vec2 }
import extra/gestures
import ./props { Placed, Prop }
import ./stage

// `offset` goes from the pointer to the prop's center, so that it doesn't jump when it's picked up.
data Grip { prop: Prop, offset: Vec2 }

var fingers = gestures.Pointers()
var grip: Grip? = none
pub var is_over_prop = false
pub live is_dragging = @grip is not none

fn point_of(event: PointerEvent) -> Vec2 { stage.camera.point_at(vec2(F32(event.x), F32(event.y))) }

pub fn press(event: PointerEvent) {
  if event.button != 0 { return }
  @fingers.press(event)

  // A second finger turns a drag into a pinch.
  @grip = none
  if @fingers.count() > 1 { return }
  at = point_of(event)
  @grip = stage.prop_under(at).map(found => Grip { prop: found.prop, offset: found.center - at })
}

pub fn move(event: PointerEvent) {
  @is_over_prop = stage.prop_under(point_of(event)) is not none
  motion = @fingers.move(event) else return
  if @grip is some(grip) {
    stage.hold(Placed { prop: grip.prop, center: point_of(event) + grip.offset })
  } else {
    if motion.pointer_count == 1 { stage.stop_following() }
    stage.move_camera(motion)
  }
}

pub fn lift(event: PointerEvent) {
  if @fingers.lift(event) { stage.follow(point_of(event)) }
  @grip = none
}

pub fn cancel(event: PointerEvent) {
  @fingers.cancel(event)
  @grip = none
}

pub fn turn_wheel(event: PointerEvent) {
  event.prevent_default()
  stage.move_camera(gestures.wheel(event, always_zooms: true))
}
