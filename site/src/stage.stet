// The page's state, and the loop that moves the world on and draws it.
import browser
import gpu
import graphics
import page
import shading { Vec2, vec2 }
import extra/gestures { Motion }
import ./camera { Band, Camera }
import ./draw/picture { Picture }
import ./engine { Engine, Progress }
import ./life/market { StallCount }
import ./life/walkways { WalkwayCount }
import ./life/weather { Percent, ShowerCount }
import ./life/world { ticks_per_second }
import ./pointer
import ./portrait { Portrait }
import ./props { Placed }
import ./scene { Scene }
import ./tally { Tally }
import ./trials

pub var has_gpu: Bool? = none
pub var is_paused = Window.matches_media("(prefers-reduced-motion: reduce)")
pub var is_fast = false
pub var showers: ShowerCount = weather.first_showers
pub var drizzle: Percent = weather.first_drizzle
pub var stalls: StallCount = market.first_stalls
pub var walkway_count: WalkwayCount = 0
pub var camera = Camera()
pub var tally: Tally? = none
pub var portrait: Portrait? = none
pub var progress: Progress? = none
pub var uncovered: Band? = none  // The rows of pixels between the heading and the controls.

var gpus_lost = 0
var screen: HTMLCanvasElement? = none
var shown: Scene? = none
var held: Placed? = none
var choice: Choice? = none
var last_walkway: Size = 0
var turns: List<Size> = []
var is_best_due = false

// The one that Turn turns is the last to be added or touched, or the newest if that one has gone.
pub live chosen_walkway: Size? = if @walkway_count == 0 or trials.is_running {
  none
} else {
  min(@last_walkway, @walkway_count - 1)
}

// Whom the viewer has just asked to follow.
type Choice = nobody | nearest_to(Vec2)

pub fn show_on(canvas: HTMLCanvasElement) { @screen = canvas }

pub fn toggle_pause() { @is_paused = not @is_paused }

pub fn toggle_speed() { @is_fast = not @is_fast }

pub fn set_showers(count: ShowerCount) { @showers = count }

pub fn set_drizzle(percent: Percent) { @drizzle = percent }

pub fn set_stalls(count: StallCount) { @stalls = count }

pub fn set_walkways(count: WalkwayCount) {
  if count > @walkway_count { @last_walkway = count - 1 }
  @walkway_count = count
}

pub fn choose_walkway(which: Size) { @last_walkway = which }

pub fn turn_walkway() {
  if @chosen_walkway is some(which) { @turns.push(which) }
}

// The best goes back ahead of the next frame's other wishes, so this drops those that it undoes.
pub fn put_back_best() {
  best = trials.best_size else return
  pointer.let_go()
  @is_best_due = true
  @last_walkway = @chosen_walkway else @last_walkway
  (@stalls, @walkway_count) = (max(@stalls, best.stalls), max(@walkway_count, best.walkways))
  @turns.retain(which => which >= best.walkways)
  match @held?.prop {
    some(:stall(which)) if which < best.stalls => @held = none
    some(:walkway(which)) if which < best.walkways => @held = none
    else => {}
  }
}

pub fn prop_under(at: Vec2) -> Placed? {
  if trials.is_running { return none }
  latest = try @shown
  props.under(at, latest.showers, latest.counters, latest.walkways, @camera.view().size.x / 8)
}

pub fn hold(prop: Placed) { @held = prop }

pub fn follow(at: Vec2) {
  @choice = :nearest_to(at)
  @camera.close_in()
}

pub fn stop_following() { @choice = :nobody }

// The zoom comes first, since it's what makes room to pan when the whole square is in view.
pub fn move_camera(motion: Motion) {
  moved = vec2(F32(motion.dx), F32(motion.dy))
  @camera.zoom_by(F32(motion.scale), vec2(F32(motion.x), F32(motion.y)) - moved)
  @camera.pan(moved)
}

pub fn pan(pixels: Vec2) { @camera.pan(pixels) }

pub fn zoom_by(factor: F32) { @camera.zoom_by(factor) }

// A browser may take its GPU away, as after a long sleep, and then have none for a while.
task find_gpu {
  loop {
    @has_gpu = await gpu.start()
    if @has_gpu == true {
      await gpu.lost()
      @has_gpu = none
      @gpus_lost += 1
    }

    await sleep(2s)
  }
}

// The world isn't on the GPU, so it carries on from where it was if that's lost and comes back.
task play {
  run while @screen is some(canvas)

  var square = engine.start()
  loop {
    _ = await Window.next_frame()
    if @has_gpu == true { await animate(edit square, canvas) }
  }
}

// Runs until the GPU that holds its picture is lost. A hidden tab gets no frames, so there may be
// a new one by the time that it notices.
fn animate(edit square: Engine, canvas: HTMLCanvasElement) {
  (picture, lost_before) = (Picture(), @gpus_lost)
  var last_frame = await Window.next_frame(), ticks_due = 0.0
  loop {
    now = await trials.next_frame(edit square)
    if @gpus_lost != lost_before { return }
    seconds = (now - last_frame) / 1000.0
    ticks_due += ticks_in(seconds)
    last_frame = now
    ticks = ticks_due.floor().to_int_clamped(0, ticks_per_second)
    ticks_due -= F64(ticks)
    pass_on_wishes(edit square)
    square.advance(ticks)
    (@tally, @portrait, @progress) = (square.tally(), square.portrait(), square.progress())
    aim_camera(canvas, seconds)
    latest = square.scene()

    // A skip goes too fast for the pavement to follow, so that takes a second at each frame.
    passed = if trials.mode == :skipping { ticks_per_second } else { ticks }
    picture.draw(canvas, @camera.view(), latest, @chosen_walkway, passed, F32(1.0 - ticks_due))
    @shown = latest
  }
}

// The camera holds still during a drag, or the ground would slide under the prop.
fn aim_camera(canvas: HTMLCanvasElement, seconds: F64) {
  graphics.resize_to_display(canvas)
  var between_words: Band? = none
  if page.rect("header") is some(heading) and page.rect(".controls") is some(bar) {
    @uncovered = Band { top: F32(heading.height), bottom: F32(bar.y) }
    if page.rect("header dl") is some(counts) {
      between_words = Band { top: F32(counts.y + counts.height), bottom: F32(bar.y) }
    }
  }

  @camera.resize(
    vec2(F32(canvas.client_width), F32(canvas.client_height)),
    uncovered: between_words,
  )
  if @portrait is some(someone) and someone.doing != :arrived and not pointer.is_dragging {
    @camera.chase(someone.at, F32(seconds))
  }
}

// A var can't hold the engine, so handlers leave what the viewer asked for in vars until the next
// frame. The square takes no changes during a trial, so they go after one ends and before one
// starts.
fn pass_on_wishes(edit square: Engine) {
  trials.wind_up(edit square)
  if replace(edit @is_best_due, false) { square.put_back_best() }
  square.set_weather(@showers, @drizzle)
  square.set_stalls(@stalls)
  @walkway_count = square.set_walkways(@walkway_count)
  if @held is some(held) { square.place(held) }
  if not pointer.is_dragging { @held = none }
  for which in replace(edit @turns, []) { square.turn_walkway(which) }
  trials.start_if_due(edit square)
  match @choice.take() {
    some(:nearest_to(at)) => square.follow(at)
    some(:nobody) => square.follow(none)
    none => {}
  }
}

// A hidden tab gets no frames, and a slow machine can't catch up, so a long gap is cut short.
fn ticks_in(seconds: F64) -> F64 {
  if @is_paused { return 0.0 }
  speed = if @is_fast { 3.0 } else { 1.0 }
  min(seconds * speed, 0.135) * F64(ticks_per_second)
}
