// What the viewer's mouse, fingers and keys are doing to the square.
import shading { Vec2, vec2 }
import extra/gestures
import ./frames
import ./props { Placed, Prop }
import ./stage
import ./wishes

// `offset` goes from the pointer to the prop's center, so that it doesn't jump when it's picked up.
// `is_choosing` is whether picking it up moved the yellow frame.
data Grip { prop: Prop, offset: Vec2, is_choosing: Bool }

var fingers = gestures.Pointers()
var grip: Grip? = none
pub var is_over_prop = false
pub live is_dragging = @grip is not none

// The keys move a crosshair, which stands in for the mouse. It's kept as a share of the window.
pub var crosshair = vec2(0.5, 0.5)
pub var is_using_keys = false

fn point_of(event: PointerEvent) -> Vec2 { stage.camera.point_at(vec2(F32(event.x), F32(event.y))) }

pub fn press(event: PointerEvent) {
  if event.button != 0 { return }
  @fingers.press(event)
  @is_using_keys = false

  // A second finger turns a drag into a pinch.
  @grip = none
  if @fingers.count() == 1 { pick_up(point_of(event)) }
}

fn pick_up(at: Vec2) {
  @grip = frames.prop_under(at).map(found => Grip {
    prop: found.prop,
    offset: found.center - at,
    is_choosing: found.prop is :walkway(which) and stage.chosen_walkway != which,
  })

  if @grip?.prop is some(:walkway(which)) { stage.choose_walkway(which) }
}

fn carry(grip: Grip, to: Vec2) {
  wishes.ask(:carry(Placed { prop: grip.prop, center: to + grip.offset }))
}

pub fn move(event: PointerEvent) {
  @is_over_prop = frames.prop_under(point_of(event)) is not none
  motion = @fingers.move(event) else return
  if @grip is some(grip) {
    carry(grip, point_of(event))
  } else {
    if motion.pointer_count == 1 { stage.stop_following() }
    stage.move_camera(motion)
  }
}

pub fn lift(event: PointerEvent) {
  is_choosing = @grip?.is_choosing else false
  if @fingers.lift(event) and not is_choosing { stage.follow(point_of(event)) }
  @grip = none
}

pub fn cancel(event: PointerEvent) {
  @fingers.cancel(event)
  @grip = none
}

pub fn turn_wheel(event: PointerEvent) {
  event.prevent_default()
  stage.move_camera(gestures.wheel(event, always_zooms: true))
}

// ## The keyboard

// An arrow moves the crosshair by this share of the window's height. That's a meter when a wide
// window shows the whole square.
const arrow_step: F32 = 1.0 / 63.0

// The crosshair stops this share of the window short of its edges.
const edge: F32 = 0.04

pub fn press_key(event: KeyEvent) {
  if event.ctrl or event.alt or event.meta or @fingers.count() > 0 { return }
  stride = stage.camera.window.y * arrow_step * (if event.shift { 5 } else { 1 })
  match event.key {
    "ArrowLeft" => move_crosshair(vec2(-stride, 0))
    "ArrowRight" => move_crosshair(vec2(stride, 0))
    "ArrowUp" => move_crosshair(vec2(0, -stride))
    "ArrowDown" => move_crosshair(vec2(0, stride))
    " " if event.repeat => {}
    " " => if @is_dragging { @grip = none } else { pick_up(crosshair_point()) }
    "Escape" => @grip = none
    "Enter" => {
      @grip = none
      stage.follow(crosshair_point())
    }
    else => return
  }

  if @grip is some(grip) { carry(grip, crosshair_point()) }
  @is_using_keys = true
  event.prevent_default()
}

// A click gives the square the focus too, so only Tab brings up the crosshair by itself.
pub fn release_key(event: KeyEvent) {
  if event.key == "Tab" { @is_using_keys = true }
}

pub fn let_go() { @grip = none }

pub fn lose_focus() { (@is_using_keys, @grip) = (false, none) }

fn crosshair_point() -> Vec2 { stage.camera.point_at(@crosshair * stage.camera.window) }

// Pushing the crosshair against the window's edge pans.
fn move_crosshair(pixels: Vec2) {
  wanted = @crosshair + pixels / stage.camera.window
  @crosshair = wanted.max(vec2(edge, edge)).min(vec2(1 - edge, 1 - edge))
  if @crosshair != wanted {
    stage.stop_following()
    stage.pan((@crosshair - wanted) * stage.camera.window)
  }
}
