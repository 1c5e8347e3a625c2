// What the viewer's mouse and fingers are doing to the square.
import shading { Vec2, vec2 }
import ./props { Placed, Prop }
import ./stage

// `offset` goes from the pointer to the prop's center, so that it doesn't jump when it's picked up.
data Grip { pointer: Int, prop: Prop, offset: Vec2 }

var grip: Grip? = none
pub var is_over_prop = false
pub live is_dragging = @grip is not none

fn point_of(event: PointerEvent) -> Vec2 { stage.camera.point_at(vec2(F32(event.x), F32(event.y))) }

pub fn press(event: PointerEvent) {
  if event.button != 0 { return }
  at = point_of(event)
  @grip = stage.prop_under(at)
    .map(found => Grip { pointer: event.id, prop: found.prop, offset: found.center - at })
}

pub fn move(event: PointerEvent) {
  @is_over_prop = stage.prop_under(point_of(event)) is not none
  if @grip is some(grip) and grip.pointer == event.id {
    stage.hold(Placed { prop: grip.prop, center: point_of(event) + grip.offset })
  }
}

pub fn lift() { @grip = none }
