// The loop that moves the world on and draws it, for as long as there's a GPU.
import browser
import gpu
import graphics
import shading { Vec2, vec2 }
import ./draw/picture { Picture }
import ./engine { Engine }
import ./life/world { ticks_per_second }
import ./overlay
import ./props { Placed }
import ./scene { Scene }
import ./stage
import ./trials
import ./wishes

pub var has_gpu: Bool? = none

var gpus_lost = 0
var screen: HTMLCanvasElement? = none
var shown: Scene? = none

pub fn show_on(canvas: HTMLCanvasElement) { @screen = canvas }

// This goes by the last frame that was drawn.
pub fn prop_under(at: Vec2) -> Placed? {
  if trials.is_running { return none }
  latest = try @shown
  props.under(at, latest.showers, latest.counters, latest.walkways, stage.camera.view().size.x / 8)
}

// A browser may take its GPU away, as after a long sleep, and then have none for a while.
task find_gpu {
  loop {
    @has_gpu = await gpu.start()
    if @has_gpu == true {
      await gpu.lost()
      @has_gpu = none
      @gpus_lost += 1
    }

    await sleep(2s)
  }
}

// The world isn't on the GPU, so it carries on from where it was if that's lost and comes back.
task play {
  run while @screen is some(canvas)

  var square = engine.start()
  loop {
    _ = await Window.next_frame()
    if @has_gpu == true { await animate(edit square, canvas) }
  }
}

// Runs until the GPU that holds its picture is lost. A hidden tab gets no frames, so there may be
// a new one by the time that it notices.
fn animate(edit square: Engine, canvas: HTMLCanvasElement) {
  (picture, lost_before) = (Picture(), @gpus_lost)
  var last_frame = await Window.next_frame(), ticks_due = 0.0
  loop {
    now = await trials.next_frame(edit square)
    if @gpus_lost != lost_before { return }
    seconds = (now - last_frame) / 1000.0
    ticks_due += ticks_in(seconds)
    last_frame = now
    ticks = ticks_due.floor().to_int_clamped(0, ticks_per_second)
    ticks_due -= F64(ticks)
    wishes.pass_on(edit square)
    square.advance(ticks)
    stage.catch_up(square)
    graphics.resize_to_display(canvas)
    overlay.measure()
    stage.aim_camera(vec2(F32(canvas.client_width), F32(canvas.client_height)), F32(seconds))
    latest = square.scene()

    // A skip goes too fast for the pavement to follow, so that takes a second at each frame.
    passed = if trials.mode == :skipping { ticks_per_second } else { ticks }
    picture.draw(
      canvas,
      stage.camera.view(),
      latest,
      stage.chosen_walkway,
      passed,
      F32(1.0 - ticks_due),
    )
    @shown = latest
  }
}

// A hidden tab gets no frames, and a slow machine can't catch up, so a long gap is cut short.
fn ticks_in(seconds: F64) -> F64 {
  if stage.is_paused { return 0.0 }
  speed = if stage.is_fast { 3.0 } else { 1.0 }
  min(seconds * speed, 0.135) * F64(ticks_per_second)
}
