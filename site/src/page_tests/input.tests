// Moving things and the view, by the mouse, by fingers and by the keys.
import shading { vec2 }
import test_tabs { BrowserTab, css, wait }
import ../engine
import ./helpers {
  column_of, drag, is_following, let_pass, open_square, pinch, pixel_of, is_running,
  pixels_per_meter, slide, tap, press, shows_cloud, shows_first_stall,
}

with test_tabs

// ## The keys

// The crosshair starts in the middle of the window, at (48, 28.5). An arrow moves it a meter, or
// five with Shift.
fn press_keys(tab: BrowserTab, keys: [(Str, Int)]) {
  tab.set_gpu_drawing(false)
  for (key, times) in keys { press(tab, key, times) }
  let_pass(tab, 40ms)
}

test "a stall can be moved with only a keyboard" {
  set_time_limit(720s)
  tab = open_square(is_drawn: true)
  press_keys(tab, [("tab", 1), ("shift+left", 6), ("up", 1), ("space", 1)])
  press_keys(tab, [("shift+up", 2), ("left", 2), ("down", 1), ("space", 1), ("shift+right", 2)])
  expect shows_first_stall(tab, vec2(15.5, 18)) and not shows_first_stall(tab, vec2(17.5, 27))
}

test "a keyboard does all the rest that a mouse can: move a cloud, follow someone and pan" {
  set_time_limit(2880s)
  tab = open_square(is_drawn: true)
  cloud = engine.start().scene().showers[1].center
  expect (cloud - vec2(58, 32.5)).length() < 1
  press_keys(tab, [("tab", 1), ("shift+right", 2), ("down", 4), ("space", 1), ("shift+right", 4)])
  expect shows_cloud(tab, cloud + vec2(20, 0))
  expect tab.count(css(".crosshair")) == 1

  // The cloud is let go, and the crosshair goes on to a jetty, where there's always someone.
  press_keys(tab, [("escape", 1), ("left", 8), ("down", 12)])
  expect shows_cloud(tab, cloud + vec2(20, 0))
  press_keys(tab, [("enter", 1)])
  expect is_following(tab)

  press_keys(tab, [("z", 1)])
  expect column_of(tab, "Trams") < 0.0
  press_keys(tab, [("shift+left", 45)])
  expect column_of(tab, "Trams") > 0.0 and not is_following(tab)

  // A slider keeps its own arrows.
  press_keys(tab, [("tab", 1), ("right", 1)])
  expect tab.value("Drizzle") == "36" and tab.count(css(".crosshair")) == 0
}

test "the keys, a finger and the mouse each stop a stall short of the next, paused or playing" {
  set_time_limit(2880s)
  tab = open_square(is_drawn: true)
  tab.type("Showers", "0")
  tab.focus(css("canvas"))
  press_keys(tab, [("shift+left", 6), ("up", 1), ("space", 1), ("right", 7), ("space", 1)])
  expect shows_first_stall(tab, vec2(20.7, 27))

  drag(tab, vec2(19.5, 27), vec2(16.3, 27))
  drag(tab, vec2(17.5, 27), vec2(24.5, 27), using: :finger)
  expect shows_first_stall(tab, vec2(20.7, 27))

  drag(tab, vec2(19.5, 27), vec2(16.3, 27))
  tab.click("Play")
  drag(tab, vec2(17.5, 27), vec2(24.5, 27))
  expect shows_first_stall(tab, vec2(20.7, 27))
}

test "P plays and pauses, and F turns fast forward on and off" {
  set_time_limit(720s)
  tab = open_square()
  tab.press("p")
  expect tab.is_visible("Pause") and is_running(tab)
  tab.press("p")
  expect tab.is_visible("Play") and not is_running(tab)

  // A trial's clock shows the speed.
  tab.click("Run a trial")
  tab.press("p")
  tab.press("f")
  wait(1_100ms)
  expect tab.attribute("Fast forward", "aria-pressed") == "true"
  expect tab.texts(css(".progress b"))[0] == "0:03"
  tab.press("f")
  wait(1s)
  expect tab.attribute("Fast forward", "aria-pressed") == "false"
  expect tab.texts(css(".progress b"))[0] == "0:04"
}

// ## Zooming and panning

test "a key zooms in, and dragging the ground pans" {
  set_time_limit(720s)
  tab = open_square(is_drawn: true)
  tab.type("Showers", "0")
  tab.press("z")
  drag(tab, vec2(48, 39.25), vec2(58, 39.25))

  // The first stall was 305 pixels west of the middle. That's now 610, less the 200 of the drag.
  expect pixel_of(tab, vec2(17.5, 27)) == vec2(110, 285) and shows_first_stall(tab, vec2(17.5, 27))
}

test "a pinch zooms about the fingers, and the wheel about the pointer" {
  set_time_limit(720s)
  tab = open_square()
  expect (column_of(tab, "Old Town"), column_of(tab, "Station")) == (260.0, 520.0)

  // One finger stays on the first stall, and the other goes to twice as far from it.
  pinch(tab, 215.0, 315.0, 415.0)
  expect (column_of(tab, "Old Town"), column_of(tab, "Station")) == (305.0, 825.0)
  expect not is_following(tab)

  tab.press("x")
  tab.scroll_by(css("canvas"), 0.0, -100.0)
  expect column_of(tab, "Station") == 520.0 and column_of(tab, "Old Town") < 230.0
  tab.scroll_by(css("canvas"), 0.0, 100.0)
  expect column_of(tab, "Old Town") == 260.0
}

test "whichever finger spreads a pinch, and however far, the ground stays under the other" {
  set_time_limit(720s)
  tab = open_square(height: 700)  // This opens zoomed right out, so X goes back to it.
  for (from, to) in [(300.0, 340.0), (360.0, 560.0), (210.0, 60.0), (160.0, 110.0)] {
    pinch(tab, 260.0, from, to)
    expect column_of(tab, "Old Town") == 260.0
    expect column_of(tab, "Station") == 260.0 + 260.0 * (to - 260.0) / (from - 260.0)
    press(tab, "x", 2)
  }
}

test "a pinch goes on following someone, and dragging the ground stops" {
  set_time_limit(720s)
  tab = open_square()
  slide(tab, "Showers", 0)
  tap(tab, vec2(70, 43), using: :finger)
  wait(6s)
  followed = tab.texts(css(".portrait"))
  expect followed.size == 1 and pixels_per_meter(tab) > 29

  pinch(tab, 400.0, 500.0, 550.0)
  wait(1s)
  expect tab.texts(css(".portrait")) == followed and pixels_per_meter(tab) > 43

  drag(tab, vec2(70, 41), vec2(66, 41), using: :finger)
  expect not is_following(tab)
}
