// What's drawn. These run the shaders, and look in the picture for each kind of thing.
import shading { rgb, vec2 }
import test_tabs { css, wait }
import ../engine
import ./helpers {
  color_at, column_of, difference, drag, in_the_open, let_pass, open_square, press, seen,
  shows_cloud, shows_first_stall, shows_umbrella, slide, tap,
}

with test_tabs

// ## The waterfront

test "the waterfront is drawn, with a ferry at each berth" {
  set_time_limit(720s)
  tab = open_square(is_drawn: true)
  water = seen(tab, vec2(48, 50))
  expect water.g > water.r + 20 and water.b > water.r + 20
  jetty = seen(tab, vec2(70, 44.2))
  expect jetty.r > jetty.b + 20
  wet_stone = seen(tab, vec2(89.5, 10))  // Nobody walks in this corner.
  expect wet_stone.b > wet_stone.r and 30 < wet_stone.b < 110
  (tree, fountain, gate) =
    (seen(tab, vec2(11.5, 12.5)), seen(tab, vec2(50.4, 23)), seen(tab, vec2(48.2, 1)))
  expect tree.g > tree.b + 15
  expect fountain.b > fountain.r + 40
  expect gate.r > gate.b + 60
  clay_roof = seen(tab, vec2(28, 4))
  expect clay_roof.r > clay_roof.b + 10
  (petrel, fulmar) = (seen(tab, vec2(26, 49.9)), seen(tab, vec2(70, 49.9)))
  expect petrel.r > petrel.b + 100
  expect fulmar.b > fulmar.r + 80 and fulmar.b > 140
}

test "awnings, arcades, flower beds and lamps are drawn" {
  set_time_limit(720s)
  tab = open_square(is_drawn: true)
  (awning, arcade, bed) =
    (seen(tab, vec2(9.25, 8)), seen(tab, vec2(5.6, 35)), seen(tab, vec2(48, 38.9)))
  expect awning.g > awning.r + 20
  expect arcade.g > 100 and arcade.g > arcade.r + 8
  expect bed.r > 100
  expect seen(tab, vec2(13.15, 22)).r > 170
}

test "stalls are drawn, and the slider packs them away" {
  set_time_limit(720s)
  tab = open_square(is_drawn: true)
  expect shows_first_stall(tab, vec2(17.5, 27))
  slide(tab, "Stalls", 0)
  expect not shows_first_stall(tab, vec2(17.5, 27))
}

test "however tall the window, there are roofs above the waterfront and water below it" {
  set_time_limit(720s)
  tab = open_square(width: 260, height: 1400, is_drawn: true)
  tab.type("Drizzle", "0")
  press(tab, "x", 3)
  wait(40ms)

  // A meter is 2.5 pixels, so the ferries are at row 752 and these rows are over 80 m from the
  // quay.
  for row in [200, 420] {
    colors = List.filled_by(8, k => color_at(tab, vec2(15 + F32(k) * 32, F32(row))))
    expect colors.count(color => color.r > color.b + 10) >= 3  // Most roofs are of clay.
  }

  for row in [950, 1200] {
    colors = List.filled_by(4, k => color_at(tab, vec2(5 + F32(k) * 80, F32(row))))
    expect colors.all(color => color.g > color.r + 15 and color.b > color.r + 20)
  }

  expect column_of(tab, "Old Town") == 65.0
}

test "fast forward brings nightfall, and the Petrel sails" {
  set_time_limit(720s)
  tab = open_square(is_drawn: true)
  by_day = seen(tab, vec2(28, 4))
  tab.set_frame_rate(25)
  tab.click("Fast forward")
  tab.click("Play")
  let_pass(tab, 22s)
  expect seen(tab, vec2(28, 4)).r < by_day.r * 0.8
  berth = seen(tab, vec2(26, 49.9))
  expect berth.b > berth.r
  expect tab.texts(css(".afloat"))[0] == "Petrel 2,000 aboard"
}

// ## The weather

test "each shower has a cloud, and the slider clears them away" {
  set_time_limit(720s)
  tab = open_square(is_drawn: true)
  showers = engine.start().scene().showers
  expect showers.count(shower => seen(tab, shower.center).r > 200) == 2
  slide(tab, "Showers", 0)
  expect showers.count(shower => shows_cloud(tab, shower.center)) == 0
}

test "rain streaks the roofs, until it's turned off" {
  set_time_limit(720s)
  tab = open_square(is_drawn: true)
  tab.type("Drizzle", "0")
  drag(tab, engine.start().scene().showers[0].center, vec2(10, 2))
  along_the_roofs = List.filled_by(10, k => vec2(13 + F32(k) * 0.3, 4))
  wet = along_the_roofs.map(at => seen(tab, at).b)
  slide(tab, "Showers", 0)

  // The mist lightens them all about equally, and a drop stands out from that.
  gains = List.filled_by(10, k => wet[k] - seen(tab, along_the_roofs[k]).b)
  expect gains.any(high => gains.any(low => high > low + 30))
}

// ## People

test "people are drawn where they are, and walk on when the page is played" {
  set_time_limit(720s)
  tab = open_square(is_drawn: true)
  shoulders = in_the_open(engine.start().scene())
    .filter(figure => figure.bloom == 0)[..10]
    .map(figure => figure.place(1) + figure.facing.perpendicular() * 0.15)
  before = shoulders.map(at => seen(tab, at))
  expect before.count(color => color.r + color.g + color.b > 270) >= 8
  tab.click("Play")
  let_pass(tab, 1s)
  expect List
      .filled_by(10, k => difference(before[k], seen(tab, shoulders[k])))
      .count(change => change > 40)
    >= 8
}

test "each open umbrella is drawn in the color of its owner's exit" {
  set_time_limit(720s)
  tab = open_square(is_drawn: true)
  open_ones = in_the_open(engine.start().scene()).filter(figure => figure.bloom == 1)
  for hex in [0x2fd6b5, 0xffc531, 0xff4a3d, 0x3f9bff, 0xf56ad8] {
    cloth = shading.srgb(u32(hex))
    owner = open_ones.first_where(figure => figure.color == cloth) else panic("none is open")
    expect shows_umbrella(tab, owner, 0.2)
  }
}

test "an umbrella leaves a dry streak behind it" {
  set_time_limit(720s)
  tab = open_square(is_drawn: true)
  var square = engine.start()
  first = square.scene().figures
  square.advance(27)
  last = square.scene().figures
  trodden =
    in_the_open(engine.start().scene()).filter(figure => figure.bloom == 1).map(figure => figure.at)
  streaks = trodden.filter(at => last.all(figure => (figure.at - at).length() > 1))
  untouched = List
    .filled_by(200, k => vec2(12 + F32(k) * 0.3, 38))
    .filter(at => (first + last).all(figure => (figure.at - at).length() > 1.5))

  tab.set_frame_rate(10)
  tab.click("Play")
  wait(900ms)
  expect seen(tab, streaks[0]).r > seen(tab, untouched[0]).r + 20
}

test "a guest glows at the rim of the host's umbrella" {
  set_time_limit(720s)
  tab = open_square(is_drawn: true)
  opening = engine.start().scene()
  guest = in_the_open(opening).first_where(figure => figure.is_guest) else panic("there's no guest")
  host = opening.figures
      .filter(figure => figure.bloom > 0)
      .min_by(figure => (figure.at - guest.at).length())
    else panic("there's no host")
  glow = seen(tab, guest.place(1) + (guest.at - host.at).normalize_or_zero() * 0.28)
  expect glow.r > 140 and glow.r > glow.b + 15
}

test "tapping someone rings them and shows their card, until it's closed" {
  set_time_limit(720s)
  tab = open_square(is_drawn: true)
  chosen = in_the_open(engine.start().scene())
      .first_where(figure => figure.color == shading.srgb(0xff4a3d) and 20 < figure.at.x < 76)
    else panic("nobody is bound for the station")
  tap(tab, chosen.at)
  let_pass(tab, 6s)
  expect tab.is_visible("To the Station")

  // They're in the middle of the window now, at three times the size.
  on_the_ring = vec2(520, 315) + (vec2(0.95, 0) - chosen.last_step) * 30
  expect difference(color_at(tab, on_the_ring), rgb(255, 255, 255)) < 40
  tab.click("Stop following")
  wait(40ms)
  expect not tab.is_visible("To the Station")
  expect difference(color_at(tab, on_the_ring), rgb(255, 255, 255)) > 100
}

test "a trial is drawn on a fresh pavement, and the everyday one comes back with its streaks" {
  set_time_limit(2880s)
  tab = open_square(is_drawn: true)
  umbrellas = in_the_open(engine.start().scene())
    .filter(figure => figure.bloom == 1 and 24 < figure.at.x < 30)
    .map(figure => figure.at)
  quay = List.filled_by(12, k => vec2(24 + F32(k) * 0.4, 39)) + umbrellas
  tab.set_frame_rate(8)
  tab.click("Play")
  wait(400ms)
  tab.click("Pause")
  wait(130ms)
  everyday = quay.map(at => seen(tab, at))
  tab.click("Run a trial")
  wait(130ms)
  empty = quay.map(at => seen(tab, at))
  expect empty.all(color => color.r < 90) and everyday.any(color => color.r > 110)
  expect shows_first_stall(tab, vec2(17.5, 27))
  tab.click("Stop")
  wait(130ms)
  expect quay.map(at => seen(tab, at)) == everyday
}
