// The page's state: what the controls are set to, the view, and the latest news of the square.
import shading { Vec2, vec2 }
import extra/gestures { Motion }
import ./camera { Camera }
import ./engine { Engine, Progress }
import ./life/market { StallCount }
import ./life/walkways { WalkwayCount }
import ./life/weather { Percent, ShowerCount }
import ./overlay
import ./pointer
import ./portrait { Portrait }
import ./tally { Tally }
import ./trials
import ./wishes

pub var is_paused = Window.matches_media("(prefers-reduced-motion: reduce)")
pub var is_fast = false
pub var showers: ShowerCount = weather.first_showers
pub var drizzle: Percent = weather.first_drizzle
pub var stalls: StallCount = market.first_stalls
pub var walkway_count: WalkwayCount = 0
pub var camera = Camera()
pub var tally: Tally? = none
pub var portrait: Portrait? = none
pub var progress: Progress? = none

var last_walkway: Size = 0

// The one that Turn turns is the last to be added or touched, or the newest if that one has gone.
pub live chosen_walkway: Size? = if @walkway_count == 0 or trials.is_running {
  none
} else {
  min(@last_walkway, @walkway_count - 1)
}

// The sliders show what was asked for until the next frame, and from then on how many stand.
pub fn catch_up(square: Engine) {
  (@tally, @portrait, @progress) = (square.tally(), square.portrait(), square.progress())
  standing = square.layout_size()
  (@stalls, @walkway_count) = (standing.stalls, standing.walkways)
}

// ## The controls

pub fn toggle_pause() { @is_paused = not @is_paused }

pub fn toggle_speed() { @is_fast = not @is_fast }

pub fn set_showers(count: ShowerCount) { @showers = count }

pub fn set_drizzle(percent: Percent) { @drizzle = percent }

pub fn set_stalls(count: StallCount) {
  @stalls = count
  wishes.ask(:stalls(count))
}

pub fn set_walkways(count: WalkwayCount) {
  if count > @walkway_count { @last_walkway = count - 1 }
  @walkway_count = count
  wishes.ask(:walkways(count))
}

pub fn choose_walkway(which: Size) { @last_walkway = which }

pub fn turn_walkway() {
  if @chosen_walkway is some(which) { wishes.ask(:turn(which)) }
}

pub fn put_back_best() {
  pointer.let_go()
  @last_walkway = @chosen_walkway else @last_walkway

  // This adds an extra walkway afresh if the best leaves no place for it.
  wishes.ask(:walkways(@walkway_count))
  wishes.ask(:put_back_best)
}

// ## The view

pub fn follow(at: Vec2) {
  wishes.follow(:nearest_to(at))
  @camera.close_in()
}

pub fn stop_following() { wishes.follow(:nobody) }

// The zoom comes first, since it's what makes room to pan when the whole square is in view.
pub fn move_camera(motion: Motion) {
  moved = vec2(F32(motion.dx), F32(motion.dy))
  @camera.zoom_by(F32(motion.scale), vec2(F32(motion.x), F32(motion.y)) - moved)
  @camera.pan(moved)
}

pub fn pan(pixels: Vec2) { @camera.pan(pixels) }

pub fn zoom_by(factor: F32) { @camera.zoom_by(factor) }

// The camera holds still during a drag, or the ground would slide under the prop.
pub fn aim_camera(window: Vec2, seconds: F32) {
  @camera.resize(window, below_words: overlay.below_words)
  if @portrait is some(someone) and someone.doing != :arrived and not pointer.is_dragging {
    @camera.chase(someone.at, seconds)
  }
}
