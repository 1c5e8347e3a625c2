// The page's part in a trial: starting, skipping and stopping it, and keeping its result.
import ./engine { Engine }
import ./report { Report }

pub type Mode = everyday | watching | skipping

// Skip lets the page get on with other things after this long or this many ticks, since a browser's
// clock may be too coarse to go by.
const longest_burst = 20ms
const most_ticks_in_a_burst = 150

pub var mode = Mode.everyday
pub var latest: Report? = none
pub var is_card_open = false
pub live is_running = @mode != :everyday

var is_start_due = false
var frame_time: F64? = none

pub fn run() {
  (@mode, @is_start_due, @is_card_open) = (:watching, true, false)
}

pub fn skip() {
  if @is_running { @mode = :skipping }
}

pub fn stop() { (@mode, @is_start_due) = (:everyday, false) }

pub fn show_card(is_open: Bool) { @is_card_open = is_open }

// Goes back to the everyday square if the trial has been stopped, or takes its result if it's over.
pub fn wind_up(edit square: Engine) {
  if @is_start_due or not @is_running { square.stop_trial() }
  if square.finish_trial() is some(gates) {
    fresh = Report.of(gates, @latest)
    if fresh.is_new_best { square.keep_as_best() }
    (@mode, @latest, @is_card_open) = (:everyday, fresh, true)
  }
}

pub fn start_if_due(edit square: Engine) {
  if @is_start_due { square.start_trial() }
  @is_start_due = false
}

// Waits for the next frame, and returns its time. A trial that's being skipped runs on meanwhile,
// so it isn't held back by a slow GPU.
pub fn next_frame(edit square: Engine) -> F64 {
  @frame_time = none
  while @mode == :skipping and square.is_mid_trial() {
    until = Clock.monotonic() + longest_burst
    for _ in 0..most_ticks_in_a_burst {
      square.advance(1)
      if Clock.monotonic() >= until { break }
    }

    await sleep(1ms)
    if @frame_time is some(now) { return now }
  }

  await Window.next_frame()
}

task notice_frames {
  run while @mode == :skipping

  loop { @frame_time = await Window.next_frame() }
}
