// That nothing is hidden or out of reach, in a window of any shape.
import shading { vec2 }
import test_tabs { BoundingBox, BrowserTab, css, role, wait }
import ./helpers {
  column_of, drag, has_prop_at, is_following, open_square, pinch, pixel_of, pixels_per_meter, press,
  read_card, resize, sign_boxes, sign_of, skip_a_trial, slide, standing, tab_to, tap, touch_slider,
  try_layout, window_of,
}

with test_tabs

const heading_and_bar = "header h1, header p, header dl, .controls"

fn is_inside(box: BoundingBox, whole: BoundingBox) -> Bool {
  whole.x <= box.x <= whole.x + whole.width - box.width
    and whole.y <= box.y <= whole.y + whole.height - box.height
}

// Whether all seven signs are wholly in the window, with nothing over any of them.
fn can_read_every_sign(tab: BrowserTab) -> Bool {
  (signs, window) = (sign_boxes(tab), window_of(tab))
  covers = signs + tab.bounding_boxes(css(heading_and_bar))
  signs.size == 7
    and signs.all(
      sign => is_inside(sign, window) and covers.count(cover => cover.overlaps(sign)) == 1
    )
}

fn expect_gates_and_ferries_in_sight(tab: BrowserTab) {
  expect can_read_every_sign(tab)
  (covers, window) = (tab.bounding_boxes(css(heading_and_bar)), window_of(tab))
  (origin, scale) = (pixel_of(tab, vec2(0, 0)), pixels_per_meter(tab))
  gates = [vec2(0.5, 19.5), vec2(22, 1.5), vec2(48, 1.5), vec2(74, 1.5), vec2(95.5, 21.5)]
  for (center, half_size) in gates.map(at => (at, vec2(2, 1.5)))
      + [vec2(26, 49.1), vec2(70, 49.1)].map(at => (at, vec2(18, 4))) {
    (corner, far) = (origin + (center - half_size) * scale, origin + (center + half_size) * scale)
    box = BoundingBox {
      x: F64(corner.x),
      y: F64(corner.y),
      width: F64(far.x - corner.x),
      height: F64(far.y - corner.y),
    }

    expect is_inside(box, window) and not covers.any(cover => cover.overlaps(box))
  }
}

fn expect_all_in_reach(tab: BrowserTab) {
  wait(40ms)
  window = window_of(tab)
  for boxes in ["input, button", ".controls, .result, .portrait, header dl"].map(
    selector => tab.bounding_boxes(css(selector))
  ) {
    for box in boxes {
      expect is_inside(box, window) and box.width >= 24.0
      expect boxes.count(other => other.overlaps(box)) == 1
    }
  }
}

// The card has to be of a new best, so that it has its badge.
fn expect_result_whole(tab: BrowserTab) {
  (whole, button) = (tab.bounding_box(css(".result")), tab.bounding_box("Put back best"))
  parts = tab.bounding_boxes(css(".result :is(h2, dl, .badge, table, tr, p, button)"))
  cells = tab.bounding_boxes(css(".result :is(th, td)"))
  expect parts.size == 14 and cells.size == 35 and parts.has(button)
  for part in parts + cells { expect is_inside(part, whole) }
  expect parts.count(part => part.overlaps(button)) == 1
}

// ## The signs, the gates and the ferries

test "the heading doesn't cover the station's sign" {
  set_time_limit(720s)
  tab = open_square()
  expect not tab.bounding_box(sign_of("Station")).overlaps(tab.bounding_box(css("header dl")))
}

test "in a window of any shape, no sign is under the heading or the controls" {
  set_time_limit(720s)
  tab = open_square()
  for (width, height) in [
    (1920, 1000), (1280, 600), (900, 560), (700, 360), (390, 800), (320, 480),
  ] {
    resize(tab, width, height)
    for name in ["Trams", "Old Town", "Station", "Offices", "Buses", "Petrel", "Fulmar"] {
      for cover in ["header h1", "header p", "header dl", ".controls"] {
        expect not tab.bounding_box(sign_of(name)).overlaps(tab.bounding_box(css(cover)))
      }
    }
  }
}

test "a phone opens on a slice of the square, and zooms out to all of it" {
  set_time_limit(720s)
  tab = open_square(width: 390, height: 780)
  expect (column_of(tab, "Station"), column_of(tab, "Offices")) == (195.0, 449.0)
  for _ in 0..3 { tab.click("Zoom out") }
  expect can_read_every_sign(tab)
  widest = sign_boxes(tab)
  tab.click("Zoom out")
  expect sign_boxes(tab) == widest

  tab.resize(1280, 720)
  tab.reload()
  first = sign_boxes(tab)
  tab.click("Zoom out")
  expect first.size == 7 and sign_boxes(tab) == first
}

test "the key, the wheel and a pinch each bring every sign into a tall window" {
  set_time_limit(720s)
  tab = open_square()
  for (width, height) in [(390, 780), (320, 568), (768, 1024), (320, 1200)] {
    resize(tab, width, height)
    for way in ["key", "wheel", "pinch"] {
      press(tab, "z", 2)
      expect not can_read_every_sign(tab)
      for _ in 0..4 {
        match way {
          "key" => tab.press("x")
          "wheel" => for _ in 0..5 { tab.scroll_by(css("canvas"), 0.0, 100.0) }
          else => pinch(tab, 60.0, 260.0, 160.0)
        }
      }

      expect can_read_every_sign(tab)
    }
  }
}

test "zoomed right out, every gate, ferry and control is in sight, with walkways or without" {
  set_time_limit(720s)
  (width, height) = each((844, 390), (780, 390), (667, 375), (390, 780), (1280, 720))
  tab = open_square(width: width, height: height, has_touch_screen: true)
  for _ in 0..3 { tab.tap("Zoom out") }
  for walkways in [0, 2, 0] {
    slide(tab, "Walkways", walkways)
    expect_gates_and_ferries_in_sight(tab)
    expect_all_in_reach(tab)
  }
}

// ## The cards

test "in a short window the result is read whole, and the person's card waits until it's closed" {
  set_time_limit(2880s)
  (width, height) = each((844, 390), (780, 390), (667, 375))
  tab = open_square(width: width, height: height, has_touch_screen: true)
  slide(tab, "Walkways", 2)
  card = skip_a_trial(tab)
  expect_result_whole(tab)
  expect_all_in_reach(tab)
  tab.tap("Close the result")
  tap(tab, vec2(70, 40), using: :finger)
  expect tab.is_visible("Stop following")

  tab.tap("Last result")
  expect read_card(tab) == card and not tab.is_visible("Stop following")
  expect_result_whole(tab)
  tab.tap("Close the result")
  expect_all_in_reach(tab)
  tab.tap("Stop following")
  wait(40ms)
  expect not is_following(tab)
}

// Windows from a small phone's to a desktop's, either way up. Resizing is slow, so each width has
// every other height.
fn windows() -> List<(Int, Int)> {
  heights = [340, 375, 430, 500, 560, 600, 660, 720, 780, 1000]
  var all = List<(Int, Int)>()
  for k, width in [360, 430, 640, 667, 740, 844, 932, 1024, 1180, 1366, 1920] {
    for row in k % 2..heights.size by 2 { all.push((width, heights[row])) }
  }

  all.filter(((width, height)) => width >= 640 or height >= 660)
}

test "in a window of any shape, nothing hides a gate, a ferry, a control or a part of either card" {
  set_time_limit(2880s)
  tab = open_square()
  slide(tab, "Walkways", 2)
  _ = try_layout(tab)
  for (width, height) in windows() {
    resize(tab, width, height)
    press(tab, "x", 3)
    expect_gates_and_ferries_in_sight(tab)
  }

  tap(tab, vec2(70, 40), using: :finger)
  tab.click("Last result")
  expect tab.is_visible("Stop following")
  for (width, height) in windows() {
    resize(tab, width, height)
    expect_all_in_reach(tab)
    expect_result_whole(tab)
  }
}

// ## On a phone and a laptop, with only a finger or only the keys

test "with only a finger, a walkway is added, turned and moved, and a trial skipped and read" {
  set_time_limit(2880s)
  (width, height) = each((390, 780), (1280, 720))
  tab = open_square(width: width, height: height, has_touch_screen: true)
  for _ in 0..3 { tab.tap("Zoom out") }
  touch_slider(tab, "Showers", 0.0)
  touch_slider(tab, "Walkways", 0.125)
  expect tab.value("Walkways") == "1"
  tab.tap("Turn walkway")
  wait(40ms)
  drag(tab, vec2(53, 32.5), vec2(75, 38), using: :finger)
  expect has_prop_at(tab, vec2(65, 38)) and not has_prop_at(tab, vec2(53, 32.5))
  expect_all_in_reach(tab)
  expect_gates_and_ferries_in_sight(tab)

  tab.tap("Run a trial")
  expect_all_in_reach(tab)
  expect_gates_and_ferries_in_sight(tab)
  wait(1s)  // Any sooner, and it would be taken for a double tap on Run.
  tab.tap("Skip")
  card = read_card(tab)
  tab.tap("Close the result")
  expect_gates_and_ferries_in_sight(tab)

  // The card is read whole even with someone's portrait up.
  tap(tab, vec2(70, 43), using: :finger)
  tab.tap("Last result")
  expect_all_in_reach(tab)
  expect read_card(tab) == card and is_following(tab)
  expect_result_whole(tab)
}

test "with only the keys, a walkway is added, turned and moved, and a trial skipped and stopped" {
  set_time_limit(2880s)
  (width, height) = each((390, 780), (1280, 720))
  tab = open_square(width: width, height: height, has_touch_screen: true)
  press(tab, "x", 3)
  tab_to(tab, "Showers")
  tab.press("home")
  tab_to(tab, "Walkways")
  tab.press("right")
  tab.press("r")
  wait(40ms)

  // The crosshair starts at (48, 28.5), and an arrow moves it by a 63rd of the window's height.
  stride = F32(height) / 63 / pixels_per_meter(tab)
  tab_to(tab, css("canvas"), key: "shift+tab")
  press(tab, "down", (4 / stride).round().to_int_clamped())
  tab.press("space")
  press(tab, "right", (28 / stride).round().to_int_clamped())
  tab.press("space")
  expect [vec2(72, 32.5), vec2(80, 32.5)].all(at => has_prop_at(tab, at))
  expect not has_prop_at(tab, vec2(48, 32.5))

  tab_to(tab, "Run a trial")
  tab.press("enter")
  expect tab.is_focused("Skip")
  tab.press("enter")
  card = read_card(tab)
  expect tab.is_focused(css(".result"))
  tab.press("escape")
  expect tab.count(css(".result")) == 0 and tab.is_focused(role(:button, "Last result"))
  tab.press("shift+tab")
  tab.press("enter")
  tab_to(tab, "Stop")
  tab.press("enter")
  tab_to(tab, role(:button, "Last result"))
  tab.press("enter")
  expect read_card(tab) == card
}

test "on a phone and a laptop, the button covers nothing, and works by a finger and by the keys" {
  set_time_limit(2880s)
  (width, height) = each((390, 780), (1280, 720))
  tab = open_square(width: width, height: height, has_touch_screen: true)
  for _ in 0..3 { tab.tap("Zoom out") }
  touch_slider(tab, "Showers", 0.0)
  _ = skip_a_trial(tab)
  expect_all_in_reach(tab)
  expect_result_whole(tab)

  tab.tap("Close the result")
  (home, away) = (vec2(17.5, 27), vec2(12, 20))
  drag(tab, home, away, using: :finger)
  expect has_prop_at(tab, away) and not has_prop_at(tab, home)
  tab.tap("Last result")
  tab.tap("Put back best")
  expect has_prop_at(tab, home) and not has_prop_at(tab, away)

  for key in ["enter", "space"] {
    tab_to(tab, "Stalls", key: "shift+tab")
    tab.press("home")
    expect not has_prop_at(tab, home)
    tab_to(tab, role(:button, "Last result"))
    tab.press("enter")
    tab_to(tab, "Put back best")
    tab.press(key)
    expect has_prop_at(tab, home) and standing(tab) == ("6", "0")
    expect tab.count(css(".result")) == 0 and tab.is_focused(role(:button, "Last result"))
  }
}
