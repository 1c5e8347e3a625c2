// Adding, turning, dragging and choosing walkways.
import random
import shading { vec2 }
import test_tabs { css, wait }
import ../engine
import ./helpers {
  Pointer, add_walkways, drag, east_to_west, has_opening_counts, is_following, let_pass,
  north_to_south, open_square, press, seen, shows_umbrella, shows_walkway, sign_boxes, slide, tap,
}

with test_tabs

test "a walkway is added, turned and dragged over the stalls, and stops at the fountain" {
  set_time_limit(2880s)
  tab = open_square(is_drawn: true)
  expect tab.value("Walkways") == "0" and tab.is_disabled("Turn walkway")
  expect has_opening_counts(tab)
  tab.type("Walkways", "1")
  wait(20ms)
  expect shows_walkway(tab, vec2(48, 32.5), north_to_south)
  expect tab.has_text(css(".hint"), "R turns the yellow walkway")
  tab.click("Turn walkway")
  wait(20ms)
  expect shows_walkway(tab, vec2(48, 32.5), east_to_west)
  expect not shows_walkway(tab, vec2(48, 32.5), north_to_south)
  tab.press("r")
  wait(20ms)
  stall_stripes = [vec2(44.7, 12.3), vec2(52.1, 12.3)]
  before = stall_stripes.map(at => seen(tab, at))
  drag(tab, vec2(48, 32.5), vec2(48, 12))
  expect shows_walkway(tab, vec2(48, 12), north_to_south)
  expect stall_stripes.map(at => seen(tab, at)) == before
  drag(tab, vec2(48, 12), vec2(48, 23))
  expect shows_walkway(tab, vec2(48, 13.6), north_to_south)
}

test "Turn turns the walkway that was last touched, and sliding down removes the newest" {
  set_time_limit(2880s)
  tab = open_square(is_drawn: true)
  tab.type("Walkways", "2")
  wait(20ms)
  expect shows_walkway(tab, vec2(44, 32.5), north_to_south)
  drag(tab, vec2(48, 32.5), vec2(26, 36))
  tab.click("Turn walkway")
  wait(20ms)
  expect shows_walkway(tab, vec2(26, 37), east_to_west)
  expect shows_walkway(tab, vec2(44, 32.5), north_to_south, is_chosen: false)
  tab.type("Walkways", "1")
  wait(20ms)
  expect shows_walkway(tab, vec2(26, 37), east_to_west)
  expect not shows_walkway(tab, vec2(44, 32.5), north_to_south, is_chosen: false)
}

test "people show through a walkway, the pavement dries under it, and a tap follows someone there" {
  set_time_limit(2880s)
  tab = open_square(is_drawn: true)
  tab.type("Showers", "0")
  add_walkways(tab, [vec2(70, 36)])
  owner = engine.start()
      .scene().figures
      .first_where(
        figure => figure.bloom == 1
          and (figure.at.x - 70).abs() < 1.4
          and (figure.at.y - 36).abs() < 5
      )
    else panic("no umbrella is up there")
  expect shows_umbrella(tab, owner, 0.25)

  // Nobody walks in this corner.
  drag(tab, vec2(70, 36), vec2(89, 15))
  wet = seen(tab, vec2(89.5, 11))
  tab.click("Play")
  wait(200ms)
  expect seen(tab, vec2(89.5, 11)).r > wet.r + 25

  drag(tab, vec2(89, 15), vec2(70, 36))
  tap(tab, vec2(70, 40))
  expect is_following(tab)
}

// ## Choosing a walkway

test "a tap that moves the yellow frame follows nobody, and one on the framed walkway does" {
  set_time_limit(720s)
  tab = open_square(width: 390, height: 780, has_touch_screen: true)
  slide(tab, "Showers", 0)
  slide(tab, "Walkways", 2)
  first_view = sign_boxes(tab)
  tap(tab, vec2(48, 34), using: :finger)
  wait(1s)
  expect not is_following(tab) and sign_boxes(tab) == first_view

  tap(tab, vec2(48, 34), using: :finger)
  wait(8s)
  followed = tab.texts(css(".portrait"))
  expect followed.size == 1
  press(tab, "x", 3)
  wait(40ms)
  tap(tab, vec2(44, 30), using: :finger)
  wait(1s)
  expect tab.texts(css(".portrait")) == followed

  // That tap moved the frame, so this one follows someone else.
  tap(tab, vec2(44, 30), using: :finger)
  expect is_following(tab) and tab.texts(css(".portrait")) != followed
}

// There are people near the south end of each of these.
const by_the_jetties = [vec2(26, 36), vec2(59, 36), vec2(70, 36)]

test "any run of taps and clicks on walkways follows someone just when the frame stays put" {
  set_time_limit(720s)
  tab = open_square(width: 1280, height: 720, has_touch_screen: true)
  slide(tab, "Showers", 0)
  add_walkways(tab, by_the_jetties[..] + [vec2(81, 36)], using: :finger)

  // The one that was touched last is packed away, so the frame goes to the newest.
  slide(tab, "Walkways", 3)
  var framed = 2, rng = random.new(1)
  for turn in 0..24 {
    which = if turn == 0 { framed } else { rng.below(3) }
    pointer: Pointer = if rng.chance(0.5) { :finger } else { :mouse }
    tap(tab, by_the_jetties[which] + vec2(0, 5), using: pointer)
    expect is_following(tab) == (which == framed)
    if which == framed { tab.click("Stop following") }
    tab.press("x")
    wait(40ms)
    framed = which
  }

  // Enter follows someone on any walkway. The crosshair starts at (48, 28.5).
  tab.focus(css("canvas"))
  press(tab, "down", 12)
  press(tab, "right", if framed == 1 { 22 } else { 11 })
  tab.press("enter")
  wait(40ms)
  expect is_following(tab)
}

test "a tap on a walkway during a trial follows someone, and leaves the frame where it was" {
  set_time_limit(2880s)
  tab = open_square()
  slide(tab, "Showers", 0)
  add_walkways(tab, [vec2(70, 36)])
  slide(tab, "Walkways", 2)
  tab.click("Run a trial")
  tab.click("Play")
  wait(10_100ms)
  tab.click("Pause")
  expect tab.texts(css(".progress b"))[0] == "0:10"
  tap(tab, vec2(70, 40))
  expect is_following(tab)

  tab.click("Stop")
  press(tab, "x", 3)
  wait(40ms)
  expect not is_following(tab)
  tab.press("r")
  let_pass(tab, 40ms)
  expect shows_walkway(tab, vec2(48, 32.5), east_to_west)
  expect shows_walkway(tab, vec2(70, 36), north_to_south, is_chosen: false)
}
