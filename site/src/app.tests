import random
import shading { Rgb, Vec2, rgb, vec2 }
import test_tabs {
  BoundingBox, BrowserTab, becomes_true, css, open_blank_tab, open_tab, role, wait,
}
import ./engine
import ./life/figures {
  eight_walkways_score, narrowed_lane_score, opening_gone, opening_landed, opening_score,
}
import ./scene { Figure, Scene }
import ./camera

with test_tabs

// Asking for reduced motion opens the page paused, so it shows exactly `engine.start()`.
fn open_square(width: Int = 1040, height: Int = 630) -> BrowserTab {
  tab = open_blank_tab()
  tab.add_gpu()
  tab.resize(width, height)
  tab.set_reduced_motion(true)
  tab.visit("/")
  wait(50ms)
  tab
}

// Drawing in software is slow, so only the last frames are drawn.
fn let_pass(tab: BrowserTab, time: Duration) {
  tab.set_gpu_drawing(false)
  wait(time)
  tab.set_gpu_drawing(true)
  wait(40ms)
}

// At this size of window, a meter is ten pixels.
fn pixel_of(point: Vec2) -> (F64, F64) { (F64(point.x + 4) * 10.0, F64(point.y + 3) * 10.0) }

// The color that's drawn at a place in the square, with channels from 0 to 255.
fn seen(tab: BrowserTab, point: Vec2) -> Rgb {
  (x, y) = pixel_of(point)
  color = tab.color_at(css("canvas"), x, y)
  rgb(F32(color.r), F32(color.g), F32(color.b))
}

test "a browser with no GPU is told what's missing" {
  tab = open_tab("/")
  expect tab.is_visible("This page needs a browser with WebGPU.")
}

test "the waterfront is drawn, with a ferry at each berth" {
  set_time_limit(720s)
  tab = open_square()
  water = seen(tab, vec2(48, 50))
  expect water.g > water.r + 20 and water.b > water.r + 20
  jetty = seen(tab, vec2(70, 44.2))
  expect jetty.r > jetty.b + 20
  wet_stone = seen(tab, vec2(89.5, 10))  // Nobody walks in this corner.
  expect wet_stone.b > wet_stone.r and 30 < wet_stone.b < 110
  (tree, fountain, gate) =
    (seen(tab, vec2(11.5, 12.5)), seen(tab, vec2(50.4, 23)), seen(tab, vec2(48.2, 1)))
  expect tree.g > tree.b + 15
  expect fountain.b > fountain.r + 40
  expect gate.r > gate.b + 60
  clay_roof = seen(tab, vec2(28, 4))
  expect clay_roof.r > clay_roof.b + 10
  (petrel, fulmar) = (seen(tab, vec2(26, 49.9)), seen(tab, vec2(70, 49.9)))
  expect petrel.r > petrel.b + 100
  expect fulmar.b > fulmar.r + 80 and fulmar.b > 140
}

fn difference(a: Rgb, b: Rgb) -> F32 { (a.r - b.r).abs() + (a.g - b.g).abs() + (a.b - b.b).abs() }

// Those on a stretch of the quay that has nothing overhead, not even a shower to dim them.
fn in_the_open(scene: Scene) -> List<Figure> {
  scene.figures.filter(
    figure => 12 < figure.at.x < 84
      and 36 < figure.at.y < 41
      and scene.showers.all(shower => shower.rain_at(figure.at) == 0)
  )
}

test "people are drawn where they are, and walk on when the page is played" {
  set_time_limit(720s)
  tab = open_square()
  shoulders = in_the_open(engine.start().scene())
    .filter(figure => figure.bloom == 0)[..10]
    .map(figure => figure.place(1) + figure.facing.perpendicular() * 0.15)
  before = shoulders.map(at => seen(tab, at))
  expect before.count(color => color.r + color.g + color.b > 270) >= 8
  tab.click("Play")
  let_pass(tab, 1s)
  expect List
      .filled_by(10, k => difference(before[k], seen(tab, shoulders[k])))
      .count(change => change > 40)
    >= 8
}

test "each shower has a cloud, and the slider clears them away" {
  set_time_limit(720s)
  tab = open_square()
  showers = engine.start().scene().showers
  expect showers.count(shower => seen(tab, shower.center).r > 200) == 2
  tab.type("Showers", "0")
  wait(50ms)
  expect showers.count(shower => difference(seen(tab, shower.center), rgb(240, 245, 255)) < 60) == 0
}

// How far apart two colors are in hue and strength, whatever light they're in.
fn tint_difference(a: Rgb, b: Rgb) -> F32 {
  difference(a / (a.r + a.g + a.b), b / (b.r + b.g + b.b))
}

test "each open umbrella is drawn in the color of its owner's exit" {
  set_time_limit(720s)
  tab = open_square()
  open_ones = in_the_open(engine.start().scene()).filter(figure => figure.bloom == 1)
  for hex in [0x2fd6b5, 0xffc531, 0xff4a3d, 0x3f9bff, 0xf56ad8] {
    cloth = shading.srgb(u32(hex))
    owner = open_ones.first_where(figure => figure.color == cloth) else panic("none is open")

    // Every other panel may be pale, so this looks at three.
    tints = [vec2(0.3, 0), vec2(0.26, 0.15), vec2(0.15, 0.26)].map(
      offset => seen(tab, owner.place(1) + offset)
    )
    expect tints.any(tint => tint_difference(tint, cloth.to_srgb()) < 0.2)
  }
}

test "an umbrella leaves a dry streak behind it" {
  set_time_limit(720s)
  tab = open_square()
  var square = engine.start()
  first = square.scene().figures
  square.advance(27)
  last = square.scene().figures
  trodden =
    in_the_open(engine.start().scene()).filter(figure => figure.bloom == 1).map(figure => figure.at)
  streaks = trodden.filter(at => last.all(figure => (figure.at - at).length() > 1))
  untouched = List
    .filled_by(200, k => vec2(12 + F32(k) * 0.3, 38))
    .filter(at => (first + last).all(figure => (figure.at - at).length() > 1.5))

  tab.set_frame_rate(10)
  tab.click("Play")
  wait(900ms)
  expect seen(tab, streaks[0]).r > seen(tab, untouched[0]).r + 20
}

// The first stall's stripes are orange, and one of them is here.
fn shows_first_stall(tab: BrowserTab, center: Vec2) -> Bool {
  tint_difference(seen(tab, center + vec2(0.4, -0.7)), rgb(0xd9, 0x62, 0x2b)) < 0.12
}

test "stalls are drawn, and the slider packs them away" {
  set_time_limit(720s)
  tab = open_square()
  expect shows_first_stall(tab, vec2(17.5, 27))
  tab.type("Stalls", "0")
  wait(40ms)
  expect not shows_first_stall(tab, vec2(17.5, 27))
}

fn point_at(tab: BrowserTab, point: Vec2) {
  (x, y) = pixel_of(point)
  tab.point_at(css("canvas"), x, y)
}

fn drag(tab: BrowserTab, from: Vec2, to: Vec2) {
  point_at(tab, from)
  tab.pointer_down()
  point_at(tab, to)
  tab.pointer_up()
  wait(40ms)
}

test "a stall and a shower stay where they're dragged to, even if the GPU is lost" {
  set_time_limit(2880s)
  tab = open_square()
  drag(tab, vec2(18.5, 27), vec2(16, 18))
  drag(tab, engine.start().scene().showers[0].center, vec2(82, 33))
  tab.lose_gpu(missing_for: 1s)
  let_pass(tab, 5s)
  expect shows_first_stall(tab, vec2(15, 18)) and not shows_first_stall(tab, vec2(17.5, 27))
  expect difference(seen(tab, vec2(82, 33)), rgb(240, 245, 255)) < 60
}

test "a key zooms in, and dragging the ground pans" {
  set_time_limit(720s)
  tab = open_square()
  tab.type("Showers", "0")
  tab.press("z")
  drag(tab, vec2(48, 50), vec2(68, 50))

  // The first stall was 30.5 m west of the middle, which is now 61 less the 20 that it was panned.
  expect shows_first_stall(tab, vec2(7.4, 24.8))
}

// The crosshair starts in the middle of the window, at (48, 28.5). An arrow moves it a meter, or
// five with Shift.
fn press_keys(tab: BrowserTab, keys: [(Str, Int)]) {
  tab.set_gpu_drawing(false)
  for (key, times) in keys {
    for _ in 0..times { tab.press(key) }
  }

  let_pass(tab, 40ms)
}

test "a stall can be moved with only a keyboard" {
  set_time_limit(720s)
  tab = open_square()
  press_keys(tab, [("tab", 1), ("shift+left", 6), ("up", 1), ("space", 1)])
  press_keys(tab, [("shift+up", 2), ("left", 2), ("down", 1), ("space", 1), ("shift+right", 2)])
  expect shows_first_stall(tab, vec2(15.5, 18)) and not shows_first_stall(tab, vec2(17.5, 27))
}

test "the keys, a finger and the mouse each stop a stall short of the next, paused or playing" {
  set_time_limit(2880s)
  tab = open_square()
  tab.type("Showers", "0")
  tab.focus(css("canvas"))
  press_keys(tab, [("shift+left", 6), ("up", 1), ("space", 1), ("right", 7), ("space", 1)])
  expect shows_first_stall(tab, vec2(20.7, 27))

  drag(tab, vec2(19.5, 27), vec2(16.3, 27))
  tab.finger_down(css("canvas"), 215.0, 300.0)
  tab.finger_move(css("canvas"), 285.0, 300.0)
  tab.finger_up()
  wait(40ms)
  expect shows_first_stall(tab, vec2(20.7, 27))

  drag(tab, vec2(19.5, 27), vec2(16.3, 27))
  tab.click("Play")
  drag(tab, vec2(17.5, 27), vec2(24.5, 27))
  expect shows_first_stall(tab, vec2(20.7, 27))
}

fn sign_of(name: Str) -> Text { css(".sign", showing: name) }

// The middle of a sign, to the nearest pixel from the window's left edge.
fn column_of(tab: BrowserTab, name: Str) -> F64 {
  wait(40ms)
  box = tab.bounding_box(sign_of(name))
  (box.x + box.width / 2.0).round()
}

test "a keyboard does all the rest that a mouse can: move a cloud, follow someone and pan" {
  set_time_limit(2880s)
  tab = open_square()
  cloud = engine.start().scene().showers[1].center
  expect (cloud - vec2(58, 32.5)).length() < 1
  press_keys(tab, [("tab", 1), ("shift+right", 2), ("down", 4), ("space", 1), ("shift+right", 4)])
  expect difference(seen(tab, cloud + vec2(20, 0)), rgb(240, 245, 255)) < 60
  expect tab.count(css(".crosshair")) == 1

  // The cloud is let go, and the crosshair goes on to a jetty, where there's always someone.
  press_keys(tab, [("escape", 1), ("left", 8), ("down", 12)])
  expect difference(seen(tab, cloud + vec2(20, 0)), rgb(240, 245, 255)) < 60
  press_keys(tab, [("enter", 1)])
  expect tab.count(css(".portrait")) == 1

  press_keys(tab, [("z", 1)])
  expect column_of(tab, "Trams") < 0.0
  press_keys(tab, [("shift+left", 45)])
  expect column_of(tab, "Trams") > 0.0 and tab.count(css(".portrait")) == 0

  // A slider keeps its own arrows.
  press_keys(tab, [("tab", 1), ("right", 1)])
  expect tab.value("Drizzle") == "36" and tab.count(css(".crosshair")) == 0
}

test "a pinch zooms about the fingers, and the wheel about the pointer" {
  set_time_limit(720s)
  tab = open_square()
  tab.set_gpu_drawing(false)
  expect (column_of(tab, "Old Town"), column_of(tab, "Station")) == (260.0, 520.0)

  // One finger stays on the first stall, and the other goes to twice as far from it.
  tab.finger_down(css("canvas"), 215.0, 300.0)
  tab.finger_down(css("canvas"), 315.0, 300.0, finger: 2)
  tab.finger_move(css("canvas"), 415.0, 300.0, finger: 2)
  tab.finger_up(finger: 2)
  tab.finger_up()
  expect (column_of(tab, "Old Town"), column_of(tab, "Station")) == (305.0, 825.0)
  expect tab.count(css(".portrait")) == 0

  tab.press("x")
  tab.scroll_by(css("canvas"), 0.0, -100.0)
  expect column_of(tab, "Station") == 520.0 and column_of(tab, "Old Town") < 230.0
  tab.scroll_by(css("canvas"), 0.0, 100.0)
  expect column_of(tab, "Old Town") == 260.0
}

test "whichever finger spreads a pinch, and however far, the ground stays under the other" {
  set_time_limit(720s)
  tab = open_square(height: 700)  // This opens zoomed right out, so X goes back to it.
  tab.set_gpu_drawing(false)
  for (from, to) in [(300.0, 340.0), (360.0, 560.0), (210.0, 60.0), (160.0, 110.0)] {
    tab.finger_down(css("canvas"), 260.0, 300.0)
    tab.finger_down(css("canvas"), from, 300.0, finger: 2)
    tab.finger_move(css("canvas"), to, 300.0, finger: 2)
    tab.finger_up(finger: 2)
    tab.finger_up()
    expect column_of(tab, "Old Town") == 260.0
    expect column_of(tab, "Station") == 260.0 + 260.0 * (to - 260.0) / (from - 260.0)
    for _ in 0..2 { tab.press("x") }
  }
}

fn number_in(text: Str) -> Int {
  text.bytes.filter(c => c.is_digit()).utf8_lossy().to_int() else panic("it has no digits")
}

// Whether more people land in the next half second.
fn is_running(tab: BrowserTab) -> Bool {
  before = tab.texts(css("header dd"))[0]
  wait(500ms)
  number_in(tab.texts(css("header dd"))[0]) > number_in(before)
}

test "the world carries on if the GPU goes and comes back while the tab is hidden" {
  set_time_limit(720s)
  tab = open_square()
  tab.set_gpu_drawing(false)
  tab.set_frame_rate(10)
  tab.click("Play")
  tab.hide()
  tab.lose_gpu(missing_for: 1s)
  wait(10s)
  tab.show()
  expect is_running(tab)
}

test "whenever the GPU is lost and the tab is hidden, the square is drawn again afterward" {
  set_time_limit(720s)
  tab = open_square()
  tab.set_gpu_drawing(false)
  tab.set_frame_rate(4)
  tab.click("Play")

  // Each bit hides the tab for a stretch: as the GPU goes, while it's missing, and as it returns.
  for hidden in 0..8 {
    for stretch in 0..3 {
      if (hidden >> stretch) % 2 == 1 { tab.hide() } else { tab.show() }
      if stretch == 0 { tab.lose_gpu(missing_for: 1s) }
      wait(900ms)
    }

    tab.show()
    wait(1s)
    expect is_running(tab)
  }

  tab.set_gpu_drawing(true)
  wait(250ms)
  expect shows_first_stall(tab, vec2(17.5, 27))
}

test "the counts on the page add up, and agree with the picture" {
  set_time_limit(720s)
  tab = open_square()
  expect tab.texts(css("header dt"))
    == ["landed", "in the square", "gone", "of them late", "umbrellas up", "guests"]
  [landed, present, gone, late, umbrellas, guests] =
    tab.texts(css("header dd")).map(text => number_in(text)) else panic("six")
  square = engine.start()
  figures = square.scene().figures
  expect landed == present + gone and present == figures.size
  expect figures.count(figure => figure.bloom == 1)
    <= umbrellas
    <= figures.count(figure => figure.bloom > 0)
  expect 0 < guests < umbrellas and late < gone / 2

  signs = tab.texts(css(".sign"))
  for k, name in ["Trams", "Old Town", "Station", "Offices", "Buses", "Petrel", "Fulmar"] {
    expect signs[k].starts_with(name)
  }

  numbers = signs.map(text => number_in(text))
  expect numbers[..5] == square.tally().exited and numbers[..5].sum() == gone
  expect numbers[5] + numbers[6] + landed == 3000
}

test "the heading doesn't cover the station's sign" {
  set_time_limit(720s)
  tab = open_square()
  expect not tab.bounding_box(sign_of("Station")).overlaps(tab.bounding_box(css("header dl")))
}

test "in a window of any shape, no sign is under the heading or the controls" {
  set_time_limit(720s)
  tab = open_square()
  tab.set_gpu_drawing(false)
  for (width, height) in [
    (1920, 1000), (1280, 600), (900, 560), (700, 360), (390, 800), (320, 480),
  ] {
    tab.resize(width, height)
    wait(50ms)
    for name in ["Trams", "Old Town", "Station", "Offices", "Buses", "Petrel", "Fulmar"] {
      for cover in ["header h1", "header p", "header dl", ".controls"] {
        expect not tab.bounding_box(sign_of(name)).overlaps(tab.bounding_box(css(cover)))
      }
    }
  }
}

fn sign_boxes(tab: BrowserTab) -> List<BoundingBox> {
  wait(40ms)
  tab.bounding_boxes(css(".sign"))
}

// Whether all seven signs are wholly in the window, with nothing over any of them.
fn can_read_every_sign(tab: BrowserTab, width: Int, height: Int) -> Bool {
  signs = sign_boxes(tab)
  covers = signs + tab.bounding_boxes(css("header h1, header p, header dl, .controls"))
  signs.size == 7
    and signs.all(
      sign => 0.0 <= sign.x <= F64(width) - sign.width
        and 0.0 <= sign.y <= F64(height) - sign.height
        and covers.count(cover => cover.overlaps(sign)) == 1
    )
}

test "a phone opens on a slice of the square, and zooms out to all of it" {
  set_time_limit(720s)
  tab = open_square(width: 390, height: 780)
  tab.set_gpu_drawing(false)
  expect (column_of(tab, "Station"), column_of(tab, "Offices")) == (195.0, 449.0)
  for _ in 0..3 { tab.click("Zoom out") }
  expect can_read_every_sign(tab, 390, 780)
  widest = sign_boxes(tab)
  tab.click("Zoom out")
  expect sign_boxes(tab) == widest

  tab.resize(1280, 720)
  tab.reload()
  first = sign_boxes(tab)
  tab.click("Zoom out")
  expect first.size == 7 and sign_boxes(tab) == first
}

test "the key, the wheel and a pinch each bring every sign into a tall window" {
  set_time_limit(720s)
  tab = open_square()
  tab.set_gpu_drawing(false)
  for (width, height) in [(390, 780), (320, 568), (768, 1024), (320, 1200)] {
    tab.resize(width, height)
    wait(50ms)
    for way in ["key", "wheel", "pinch"] {
      for _ in 0..2 { tab.press("z") }
      expect not can_read_every_sign(tab, width, height)
      for _ in 0..4 {
        match way {
          "key" => tab.press("x")
          "wheel" => for _ in 0..5 { tab.scroll_by(css("canvas"), 0.0, 100.0) }
          else => {
            tab.finger_down(css("canvas"), 60.0, 300.0)
            tab.finger_down(css("canvas"), 260.0, 300.0, finger: 2)
            tab.finger_move(css("canvas"), 160.0, 300.0, finger: 2)
            tab.finger_up(finger: 2)
            tab.finger_up()
          }
        }
      }

      expect can_read_every_sign(tab, width, height)
    }
  }
}

test "however tall the window, there are roofs above the waterfront and water below it" {
  set_time_limit(720s)
  tab = open_square(width: 260, height: 1400)
  tab.type("Drizzle", "0")
  for _ in 0..3 { tab.press("x") }
  wait(40ms)

  // A meter is 2.5 pixels, so the ferries are at row 752 and these rows are over 80 m from the
  // quay.
  for row in [200.0, 420.0] {
    colors = List.filled_by(8, k => tab.color_at(css("canvas"), 15.0 + F64(k) * 32.0, row))
    expect colors.count(color => color.r > color.b + 10) >= 3  // Most roofs are of clay.
  }

  for row in [950.0, 1200.0] {
    colors = List.filled_by(4, k => tab.color_at(css("canvas"), 5.0 + F64(k) * 80.0, row))
    expect colors.all(color => color.g > color.r + 15 and color.b > color.r + 20)
  }

  expect column_of(tab, "Old Town") == 65.0
}

test "tapping someone rings them and shows their card, until it's closed" {
  set_time_limit(720s)
  tab = open_square()
  chosen = in_the_open(engine.start().scene())
      .first_where(figure => figure.color == shading.srgb(0xff4a3d) and 20 < figure.at.x < 76)
    else panic("nobody is bound for the station")
  point_at(tab, chosen.at)
  tab.pointer_down()
  tab.pointer_up()
  let_pass(tab, 6s)
  expect tab.is_visible("To the Station")

  // They're in the middle of the window now, at three times the size.
  on_the_ring = vec2(48, 28.5) + (vec2(0.95, 0) - chosen.last_step) * 3
  expect difference(seen(tab, on_the_ring), rgb(255, 255, 255)) < 40
  tab.click("Stop following")
  wait(40ms)
  expect not tab.is_visible("To the Station")
  expect difference(seen(tab, on_the_ring), rgb(255, 255, 255)) > 100
}

test "a guest glows at the rim of the host's umbrella" {
  set_time_limit(720s)
  tab = open_square()
  opening = engine.start().scene()
  guest = in_the_open(opening).first_where(figure => figure.is_guest) else panic("there's no guest")
  host = opening.figures
      .filter(figure => figure.bloom > 0)
      .min_by(figure => (figure.at - guest.at).length())
    else panic("there's no host")
  glow = seen(tab, guest.place(1) + (guest.at - host.at).normalize_or_zero() * 0.28)
  expect glow.r > 140 and glow.r > glow.b + 15
}

test "awnings, arcades, flower beds and lamps are drawn" {
  set_time_limit(720s)
  tab = open_square()
  (awning, arcade, bed) =
    (seen(tab, vec2(9.25, 8)), seen(tab, vec2(5.6, 35)), seen(tab, vec2(48, 38.9)))
  expect awning.g > awning.r + 20
  expect arcade.g > 100 and arcade.g > arcade.r + 8
  expect bed.r > 100
  expect seen(tab, vec2(13.15, 22)).r > 170
}

test "rain streaks the roofs, until it's turned off" {
  set_time_limit(720s)
  tab = open_square()
  tab.type("Drizzle", "0")
  drag(tab, engine.start().scene().showers[0].center, vec2(10, 2))
  along_the_roofs = List.filled_by(10, k => vec2(13 + F32(k) * 0.3, 4))
  wet = along_the_roofs.map(at => seen(tab, at).b)
  tab.type("Showers", "0")
  wait(40ms)

  // The mist lightens them all about equally, and a drop stands out from that.
  gains = List.filled_by(10, k => wet[k] - seen(tab, along_the_roofs[k]).b)
  expect gains.any(high => gains.any(low => high > low + 30))
}

test "fast forward brings nightfall, and the Petrel sails" {
  set_time_limit(720s)
  tab = open_square()
  by_day = seen(tab, vec2(28, 4))
  tab.set_frame_rate(25)
  tab.click("Fast forward")
  tab.click("Play")
  let_pass(tab, 22s)
  expect seen(tab, vec2(28, 4)).r < by_day.r * 0.8
  berth = seen(tab, vec2(26, 49.9))
  expect berth.b > berth.r
  expect tab.texts(css(".afloat"))[0] == "Petrel 2,000 aboard"
}

// ## Walkways

// Whether a walkway's frame is drawn at a point, in yellow if it's the chosen one and else in
// white.
fn shows_frame(tab: BrowserTab, at: Vec2, is_chosen: Bool) -> Bool {
  color = seen(tab, at)
  color.r > 190 and color.g > 150 and (color.b < 100) == is_chosen
}

fn shows_walkway(tab: BrowserTab, center: Vec2, half_size: Vec2, is_chosen: Bool = true) -> Bool {
  rails = [vec2(half_size.x - 0.07, 0.55), vec2(0.55, half_size.y - 0.07)]
  rails.all(rail => [center + rail, center - rail].all(at => shows_frame(tab, at, is_chosen)))
}

const north_to_south = vec2(2, 6)
const east_to_west = vec2(6, 2)

fn counts(tab: BrowserTab) -> List<Int> { tab.texts(css("header dd")).map(text => number_in(text)) }

test "a walkway is added, turned and dragged over the stalls, and stops at the fountain" {
  set_time_limit(2880s)
  tab = open_square()
  expect tab.value("Walkways") == "0" and tab.is_disabled("Turn walkway")
  expect (counts(tab)[0], counts(tab)[2]) == (opening_landed, opening_gone)
  tab.type("Walkways", "1")
  wait(20ms)
  expect shows_walkway(tab, vec2(48, 32.5), north_to_south)
  expect tab.has_text(css(".hint"), "R turns the yellow walkway")
  tab.click("Turn walkway")
  wait(20ms)
  expect shows_walkway(tab, vec2(48, 32.5), east_to_west)
  expect not shows_walkway(tab, vec2(48, 32.5), north_to_south)
  tab.press("r")
  wait(20ms)
  stall_stripes = [vec2(44.7, 12.3), vec2(52.1, 12.3)]
  before = stall_stripes.map(at => seen(tab, at))
  drag(tab, vec2(48, 32.5), vec2(48, 12))
  expect shows_walkway(tab, vec2(48, 12), north_to_south)
  expect stall_stripes.map(at => seen(tab, at)) == before
  drag(tab, vec2(48, 12), vec2(48, 23))
  expect shows_walkway(tab, vec2(48, 13.6), north_to_south)
}

test "Turn turns the walkway that was last touched, and sliding down removes the newest" {
  set_time_limit(2880s)
  tab = open_square()
  tab.type("Walkways", "2")
  wait(20ms)
  expect shows_walkway(tab, vec2(44, 32.5), north_to_south)
  drag(tab, vec2(48, 32.5), vec2(26, 36))
  tab.click("Turn walkway")
  wait(20ms)
  expect shows_walkway(tab, vec2(26, 37), east_to_west)
  expect shows_walkway(tab, vec2(44, 32.5), north_to_south, is_chosen: false)
  tab.type("Walkways", "1")
  wait(20ms)
  expect shows_walkway(tab, vec2(26, 37), east_to_west)
  expect not shows_walkway(tab, vec2(44, 32.5), north_to_south, is_chosen: false)
}

test "people show through a walkway, the pavement dries under it, and a tap follows someone there" {
  set_time_limit(2880s)
  tab = open_square()
  tab.type("Showers", "0")
  tab.type("Walkways", "1")
  wait(20ms)
  drag(tab, vec2(48, 32.5), vec2(70, 36))
  owner = engine.start()
      .scene().figures
      .first_where(
        figure => figure.bloom == 1
          and (figure.at.x - 70).abs() < 1.4
          and (figure.at.y - 36).abs() < 5
      )
    else panic("no umbrella is up there")
  expect [vec2(0.3, 0), vec2(0.26, 0.15), vec2(0.15, 0.26)].any(
    offset => tint_difference(seen(tab, owner.place(1) + offset), owner.color.to_srgb()) < 0.25
  )

  // Nobody walks in this corner.
  drag(tab, vec2(70, 36), vec2(89, 15))
  wet = seen(tab, vec2(89.5, 11))
  tab.click("Play")
  wait(200ms)
  expect seen(tab, vec2(89.5, 11)).r > wet.r + 25

  drag(tab, vec2(89, 15), vec2(70, 36))
  point_at(tab, vec2(70, 40))
  tab.pointer_down()
  tab.pointer_up()
  wait(20ms)
  expect tab.count(css(".portrait")) == 1
}

// ## Trials

fn open_undrawn(width: Int = 1040, height: Int = 630) -> BrowserTab {
  tab = open_blank_tab()
  tab.add_gpu()
  tab.add_touch_screen()
  tab.set_gpu_drawing(false)
  tab.resize(width, height)
  tab.set_reduced_motion(true)
  tab.visit("/")
  wait(50ms)
  tab
}

// `rows` has dry, wet, late and not out, for each gate and then in total.
data Figures { rows: List<List<Int>>, previous: Text, best: Int, is_new_best: Bool }

fn Figures.score(self) -> Int { @rows[5][0] }

fn read_card(tab: BrowserTab) -> Figures {
  expect becomes_true(2s, () => tab.count(css(".result")) == 1)
  expect tab.texts(css(".result thead th")) == ["Gate", "Dry", "Wet", "Late", "Not out"]
  cells = tab.texts(css(".result tbody :is(th, td)"))
  expect List.filled_by(6, row => cells[row * 5])
    == ["Trams", "Old Town", "Station", "Offices", "Buses", "Total"]
  rows = List.filled_by(6, row => cells[row * 5 + 1..row * 5 + 5].map(text => number_in(text)))
  expect rows[5] == List.filled_by(4, column => rows[..5].sum(row => row[column]))
  expect rows[5].sum() == 1000 and tab.is_visible("{rows[5][0]} of 1,000 left dry")
  expect tab.texts(css(".result dt")) == ["Previous", "Best"]
  scores = tab.texts(css(".result dd"))
  Figures {
    rows,
    previous: scores[0],
    best: number_in(scores[1]),
    is_new_best: tab.is_visible("New best"),
  }
}

fn skip_a_trial(tab: BrowserTab) -> Figures {
  tab.click("Run a trial")
  expect tab.count(css(".result")) == 0
  tab.click("Skip")
  read_card(tab)
}

test "a skipped trial leaves the square as it was, and a watched one gives the same figures" {
  set_time_limit(2880s)
  tab = open_undrawn()
  expect tab.is_disabled("Last result")
  first = skip_a_trial(tab)
  expect 480 <= first.score() <= 650 and first.rows[5][3] == 0
  expect (first.previous, first.best, first.is_new_best) == ("none", first.score(), true)
  expect (counts(tab)[0], counts(tab)[2]) == (opening_landed, opening_gone)

  // Whatever it shows next is what a square that had no trial shows, within a tick or two.
  var untried = engine.start()
  tab.set_frame_rate(30)
  wait(100ms)
  tab.click("Play")
  for _ in 0..60 {
    wait(20ms)
    for _ in 0..3 {
      if counts(tab) != counts_of(untried) { untried.advance(1) }
    }

    expect counts(tab) == counts_of(untried)
  }

  expect counts(tab)[0] > 1100 and read_card(tab) == first
  tab.click("Pause")
  tab.type("Drizzle", "100")
  tab.type("Showers", "6")
  wait(50ms)
  everyday = counts(tab)
  tab.click("Run a trial")
  wait(50ms)
  expect counts(tab) == [0, 0, 0, 0, 0, 0]
  expect tab.texts(css(".afloat")) == ["Petrel 500 aboard", "Fulmar 500 aboard"]
  expect (tab.value("Drizzle"), tab.value("Showers")) == ("35", "2")
  expect ["Drizzle", "Showers", "Stalls", "Walkways", "Turn walkway"].all(
    name => tab.is_disabled(name)
  )
  drag(tab, vec2(72.5, 24), vec2(70, 38))
  tab.click("Play")
  wait(10_500ms)
  tab.click("Pause")
  wait(3s)
  expect tab.texts(css(".progress")) == ["Trial 0:10 of 4:00, with 0 dry so far"]
  point_at(tab, vec2(26, 43))
  tab.pointer_down()
  tab.pointer_up()
  tab.click("Fast forward")
  tab.click("Play")
  wait(20s)
  expect tab.count(css(".portrait")) == 1
  so_far = tab.texts(css(".progress b"))
  expect so_far[0] == "1:10" and 0 < number_in(so_far[1]) < counts(tab)[2]
  while tab.count(css(".progress")) == 1 { wait(100ms) }
  tab.click("Pause")
  expect read_card(tab) == Figures { ..first, previous: "{first.score()}", is_new_best: false }
  expect (tab.value("Drizzle"), tab.value("Showers")) == ("100", "6")
  expect everyday[0] <= counts(tab)[0] < everyday[0] + 20 and tab.count(css(".portrait")) == 0
}

fn counts_of(square: engine.Engine) -> List<Int> {
  tally = square.tally()
  [tally.landed, tally.present, tally.exited.sum(), tally.late, tally.umbrellas, tally.guests]
}

test "walkways make a new best, a stopped trial leaves no result, and barricades let nobody out" {
  set_time_limit(2880s)
  tab = open_undrawn()
  first = skip_a_trial(tab)
  tab.click("Close the result")
  tab.type("Showers", "0")
  jetties = [15, 26, 37, 59, 70, 81]
  for k, at in jetties.map(x => vec2(F32(x), 36)) + [vec2(48, 12), vec2(22, 12)] {
    tab.type("Walkways", "{k + 1}")
    wait(40ms)
    drag(tab, vec2(48, 32.5), at)
  }

  covered = skip_a_trial(tab)
  expect covered.score() >= first.score() + 60 and covered.is_new_best
  expect (covered.previous, covered.best) == ("{first.score()}", covered.score())
  expect covered.rows.map(row => row.sum()) == first.rows.map(row => row.sum())

  tab.click("Close the result")
  for k, stall in engine.start().scene().counters {
    drag(tab, stall.center, vec2(F32(jetties[k]), 40.9))
  }

  tab.click("Run a trial")
  tab.click("Play")
  wait(10s)
  tab.click("Pause")
  tab.click("Stop")
  wait(40ms)
  expect tab.count(css(".result, .progress")) == 0 and counts(tab)[0] == opening_landed
  tab.click("Last result")
  expect read_card(tab) == covered

  barred = skip_a_trial(tab)
  for k, row in barred.rows { expect row == [0, 0, 0, first.rows[k].sum()] }
  expect (barred.previous, barred.best, barred.is_new_best)
    == ("{covered.score()}", covered.score(), false)

  tab.reload()
  wait(50ms)
  expect tab.is_disabled("Last result") and tab.count(css(".result")) == 0
}

test "the page goes on working during a skip, which can be stopped or outlast the GPU" {
  set_time_limit(2880s)
  tab = open_undrawn()
  tab.set_frame_rate(200)
  wait(20ms)
  tab.click("Run a trial")
  tab.click("Skip")
  wait(20ms)
  expect tab.texts(css(".progress b"))[0] != "0:00"
  tab.press("z")
  wait(6ms)
  expect tab.bounding_box(sign_of("Trams")).x < 0.0
  tab.click("Stop")
  wait(1s)
  expect tab.is_disabled("Last result") and counts(tab)[0] == opening_landed

  tab.click("Run a trial")
  tab.click("Skip")
  wait(12ms)
  tab.lose_gpu(missing_for: 1s)
  wait(5s)
  expect 480 <= read_card(tab).score() <= 650 and counts(tab)[0] == opening_landed
}

// ## On a phone and a laptop

// The camera of a window that's zoomed right out.
fn zoomed_out(width: Int, height: Int) -> camera.Camera {
  var widest = camera.Camera()
  widest.resize(vec2(F32(width), F32(height)))
  widest.zoom_by(0.01)
  widest
}

fn is_inside(box: BoundingBox, width: Int, height: Int) -> Bool {
  0.0 <= box.x <= F64(width) - box.width and 0.0 <= box.y <= F64(height) - box.height
}

fn expect_all_in_reach(tab: BrowserTab, width: Int, height: Int) {
  wait(40ms)
  for boxes in ["input, button", ".controls, .result, .portrait, header dl"].map(
    selector => tab.bounding_boxes(css(selector))
  ) {
    for box in boxes {
      expect is_inside(box, width, height) and box.width >= 24.0
      expect boxes.count(other => other.overlaps(box)) == 1
    }
  }
}

fn middle_of(box: BoundingBox) -> Vec2 {
  vec2(F32(box.x + box.width / 2.0), F32(box.y + box.height / 2.0))
}

// Where a place is in the window, going by the signs of three gates.
fn pixel_by_signs(tab: BrowserTab, point: Vec2) -> Vec2 {
  [trams, old_town, _, offices, ..] = sign_boxes(tab).map(middle_of) else panic("there are seven")
  vec2(old_town.x, trams.y) + (point - vec2(22, 19.5)) * (offices.x - old_town.x) / 52
}

fn expect_gates_and_ferries_in_sight(tab: BrowserTab, width: Int, height: Int) {
  expect can_read_every_sign(tab, width, height)
  covers = tab.bounding_boxes(css("header h1, header p, header dl, .controls"))
  origin = pixel_by_signs(tab, vec2(0, 0))
  scale = (pixel_by_signs(tab, vec2(100, 0)).x - origin.x) / 100
  gates = [vec2(0.5, 19.5), vec2(22, 1.5), vec2(48, 1.5), vec2(74, 1.5), vec2(95.5, 21.5)]
  for (center, half_size) in gates.map(at => (at, vec2(2, 1.5)))
      + [vec2(26, 49.1), vec2(70, 49.1)].map(at => (at, vec2(18, 4))) {
    (corner, far) = (origin + (center - half_size) * scale, origin + (center + half_size) * scale)
    box = BoundingBox {
      x: F64(corner.x),
      y: F64(corner.y),
      width: F64(far.x - corner.x),
      height: F64(far.y - corner.y),
    }

    expect is_inside(box, width, height) and not covers.any(cover => cover.overlaps(box))
  }
}

// This looks with the mouse, whose cursor shows where there's something to pick up.
fn has_prop_at(tab: BrowserTab, pixel: Vec2) -> Bool {
  wait(40ms)
  tab.point_at(css("canvas"), F64(pixel.x), F64(pixel.y))
  tab.count(css("canvas.can-drag")) == 1
}

// Touches a slider a share of the way along.
fn touch_slider(tab: BrowserTab, name: Str, share: F64) {
  box = tab.bounding_box(name)
  tab.finger_down(name, 8.0 + (box.width - 16.0) * share, box.height / 2.0)
  tab.finger_up()
  wait(40ms)
}

test "with only a finger, a walkway is added, turned and moved, and a trial skipped and read" {
  set_time_limit(2880s)
  (width, height) = each((390, 780), (1280, 720))
  (tab, widest) = (open_undrawn(width: width, height: height), zoomed_out(width, height))
  for _ in 0..3 { tab.tap("Zoom out") }
  touch_slider(tab, "Showers", 0.0)
  touch_slider(tab, "Walkways", 0.125)
  expect tab.value("Walkways") == "1"
  tab.tap("Turn walkway")
  wait(40ms)
  (from, to) = (widest.pixel_of(vec2(53, 32.5)), widest.pixel_of(vec2(75, 38)))
  tab.finger_down(css("canvas"), F64(from.x), F64(from.y))
  tab.finger_move(css("canvas"), F64(to.x), F64(to.y))
  tab.finger_up()
  expect has_prop_at(tab, widest.pixel_of(vec2(65, 38))) and not has_prop_at(tab, from)
  expect_all_in_reach(tab, width, height)
  expect_gates_and_ferries_in_sight(tab, width, height)

  tab.tap("Run a trial")
  expect_all_in_reach(tab, width, height)
  expect_gates_and_ferries_in_sight(tab, width, height)
  wait(1s)  // Any sooner, and it would be taken for a double tap on Run.
  tab.tap("Skip")
  figures = read_card(tab)
  tab.tap("Close the result")
  expect_gates_and_ferries_in_sight(tab, width, height)

  // The card is read whole even with someone's portrait up.
  jetty = widest.pixel_of(vec2(70, 43))
  tab.finger_down(css("canvas"), F64(jetty.x), F64(jetty.y))
  tab.finger_up()
  tab.tap("Last result")
  expect_all_in_reach(tab, width, height)
  expect read_card(tab) == figures and tab.count(css(".portrait")) == 1
  whole = tab.bounding_box(css(".result"))
  for part in tab.bounding_boxes(css(".result :is(h2, dl, th, td, p)")) {
    expect whole.x <= part.x <= whole.x + whole.width - part.width
    expect whole.y <= part.y <= whole.y + whole.height - part.height
  }
}

fn tab_to(tab: BrowserTab, target: Str, key: Str = "tab") {
  for _ in 0..15 {
    if not tab.is_focused(target) { tab.press(key) }
  }

  expect tab.is_focused(target)
}

test "with only the keys, a walkway is added, turned and moved, and a trial skipped and stopped" {
  set_time_limit(2880s)
  (width, height) = each((390, 780), (1280, 720))
  (tab, widest) = (open_undrawn(width: width, height: height), zoomed_out(width, height))
  for _ in 0..3 { tab.press("x") }
  tab_to(tab, "Showers")
  tab.press("home")
  tab_to(tab, "Walkways")
  tab.press("right")
  tab.press("r")
  wait(40ms)

  // The crosshair starts at (48, 28.5), and an arrow moves it by a 63rd of the window's height.
  stride = widest.view().size.y / 63
  tab_to(tab, css("canvas"), key: "shift+tab")
  for _ in 0..(4 / stride).round().to_int_clamped() { tab.press("down") }
  tab.press("space")
  for _ in 0..(28 / stride).round().to_int_clamped() { tab.press("right") }
  tab.press("space")
  expect [vec2(72, 32.5), vec2(80, 32.5)].all(at => has_prop_at(tab, widest.pixel_of(at)))
  expect not has_prop_at(tab, widest.pixel_of(vec2(48, 32.5)))

  tab_to(tab, "Run a trial")
  tab.press("enter")
  expect tab.is_focused("Skip")
  tab.press("enter")
  figures = read_card(tab)
  expect tab.is_focused(css(".result"))
  tab.press("escape")
  expect tab.count(css(".result")) == 0 and tab.is_focused(role(:button, "Last result"))
  tab.press("shift+tab")
  tab.press("enter")
  tab_to(tab, "Stop")
  tab.press("enter")
  tab_to(tab, role(:button, "Last result"))
  tab.press("enter")
  expect read_card(tab) == figures
}

test "a change that's made in the same frame as Stop or Run isn't lost" {
  set_time_limit(720s)
  tab = open_undrawn()
  tab.click("Run a trial")
  wait(1s)

  // The page draws no frame while it looks for another GPU.
  tab.lose_gpu(missing_for: 1s)
  wait(100ms)
  tab.click("Stop")
  tab.type("Walkways", "1")
  tab.click("Run a trial")
  wait(3s)
  expect tab.value("Walkways") == "1" and counts(tab)[0] == 0
}

test "a trial is drawn on a fresh pavement, and the everyday one comes back with its streaks" {
  set_time_limit(2880s)
  tab = open_square()
  umbrellas = in_the_open(engine.start().scene())
    .filter(figure => figure.bloom == 1 and 24 < figure.at.x < 30)
    .map(figure => figure.at)
  quay = List.filled_by(12, k => vec2(24 + F32(k) * 0.4, 39)) + umbrellas
  tab.set_frame_rate(8)
  tab.click("Play")
  wait(400ms)
  tab.click("Pause")
  wait(130ms)
  everyday = quay.map(at => seen(tab, at))
  tab.click("Run a trial")
  wait(130ms)
  empty = quay.map(at => seen(tab, at))
  expect empty.all(color => color.r < 90) and everyday.any(color => color.r > 110)
  expect shows_first_stall(tab, vec2(17.5, 27))
  tab.click("Stop")
  wait(130ms)
  expect quay.map(at => seen(tab, at)) == everyday
}

// ## Putting back the best

const canopy = vec2(2.8, 2)

fn has_prop_on(tab: BrowserTab, point: Vec2) -> Bool { has_prop_at(tab, (point + vec2(4, 3)) * 10) }

// Whether something has its four edges just there, to within 10 cm. Rain can be picked up too, so
// this needs a clear sky.
fn stands_at(tab: BrowserTab, center: Vec2, half_size: Vec2) -> Bool {
  [vec2(1, 0), vec2(-1, 0), vec2(0, 1), vec2(0, -1)].all(side => {
    edge = center + half_size * side
    has_prop_on(tab, edge - side * 0.1) and not has_prop_on(tab, edge + side * 0.1)
  })
}

fn slide(tab: BrowserTab, name: Str, level: Int) {
  tab.type(name, "{level}")
  wait(40ms)
}

fn standing(tab: BrowserTab) -> (Text, Text) { (tab.value("Stalls"), tab.value("Walkways")) }

// Runs a trial, and gets its card out of the way.
fn try_layout(tab: BrowserTab) -> Figures {
  figures = skip_a_trial(tab)
  tab.click("Close the result")
  figures
}

fn put_back_best(tab: BrowserTab) {
  if tab.count(css(".result")) == 0 { tab.click("Last result") }
  tab.click("Put back best")
  expect tab.count(css(".result")) == 0
  wait(40ms)
}

test "the best is put back after a worse trial, changes no score, and gives every figure again" {
  set_time_limit(2880s)
  tab = open_undrawn()
  slide(tab, "Showers", 0)
  first = try_layout(tab)
  drag(tab, vec2(44.3, 13), vec2(48, 7.1))
  worse = skip_a_trial(tab)
  expect (first.score(), worse.score(), worse.previous, worse.best)
    == (opening_score, narrowed_lane_score, "{opening_score}", opening_score)
  put_back_best(tab)
  expect stands_at(tab, vec2(44.3, 13), canopy) and not stands_at(tab, vec2(48, 7.1), canopy)
  tab.click("Last result")
  expect read_card(tab) == worse
  expect skip_a_trial(tab)
    == Figures { ..first, previous: "{narrowed_lane_score}", is_new_best: false }
}

test "extra stalls and walkways are left standing when the best is put back" {
  set_time_limit(2880s)
  tab = open_undrawn()
  slide(tab, "Showers", 0)
  first = try_layout(tab)
  slide(tab, "Stalls", 8)
  slide(tab, "Walkways", 1)
  drag(tab, vec2(17.5, 27), vec2(12, 20))
  expect stands_at(tab, vec2(12, 20), canopy)
  put_back_best(tab)
  expect [vec2(17.5, 27), vec2(39, 34), vec2(57, 34)].all(at => stands_at(tab, at, canopy))
  expect stands_at(tab, vec2(48, 32.5), north_to_south) and standing(tab) == ("8", "1")

  // This one is now in the way.
  drag(tab, vec2(17.5, 27), vec2(12, 20))
  drag(tab, vec2(39, 34), vec2(17.5, 27.5))
  put_back_best(tab)
  expect standing(tab) == ("8", "1") and has_prop_on(tab, vec2(17.5, 31.1))
  slide(tab, "Stalls", 6)
  slide(tab, "Walkways", 0)
  again = skip_a_trial(tab)
  expect again.score() == opening_score and again.rows == first.rows
}

test "the best can't be put back during a trial, and one that's stopped doesn't replace it" {
  set_time_limit(2880s)
  tab = open_undrawn()
  slide(tab, "Showers", 0)
  expect try_layout(tab).score() == opening_score
  drag(tab, vec2(17.5, 27), vec2(12, 20))
  tab.click("Run a trial")
  tab.click("Last result")
  wait(40ms)
  expect tab.is_disabled("Put back best")
  tab.click("Stop")
  expect stands_at(tab, vec2(12, 20), canopy) and not tab.is_disabled("Put back best")
  put_back_best(tab)
  expect stands_at(tab, vec2(17.5, 27), canopy)

  // It works while the page plays too, and leaves it playing.
  drag(tab, vec2(17.5, 27), vec2(12, 20))
  tab.click("Play")
  put_back_best(tab)
  expect stands_at(tab, vec2(17.5, 27), canopy) and is_running(tab)
}

const eight_places = [
  vec2(15, 36), vec2(26, 36), vec2(37, 36), vec2(59, 36), vec2(70, 36), vec2(81, 36), vec2(48, 12),
  vec2(22, 12),
]

fn open_with_eight_walkways() -> BrowserTab {
  tab = open_undrawn()
  slide(tab, "Showers", 0)
  for k, at in eight_places {
    slide(tab, "Walkways", k + 1)
    drag(tab, vec2(48, 32.5), at)
  }

  tab
}

// A drag of a pixel or two would be a tap, so this one goes further and comes back.
fn nudge(tab: BrowserTab, from: Vec2, to: Vec2) {
  point_at(tab, from)
  tab.pointer_down()
  point_at(tab, from + vec2(3, 0))
  point_at(tab, to)
  tab.pointer_up()
  wait(40ms)
}

// Draws the square, and reads the colors at some places.
fn glimpse(tab: BrowserTab, places: [Vec2]) -> List<Rgb> {
  let_pass(tab, 40ms)
  colors = places.map(at => seen(tab, at))
  tab.set_gpu_drawing(false)
  colors
}

test "what was turned, moved or packed away comes back in its old order and colors" {
  set_time_limit(2880s)
  tab = open_with_eight_walkways()
  stripes = engine.start().scene().counters.map(stall => stall.center + vec2(0.4, -0.7))
  colors = glimpse(tab, stripes)
  best = try_layout(tab)
  expect best.score() == eight_walkways_score
  nudge(tab, vec2(26, 36), vec2(26, 36))
  tab.click("Turn walkway")
  expect stands_at(tab, vec2(26, 37), east_to_west)
  drag(tab, vec2(37, 36), vec2(74, 12))
  expect stands_at(tab, vec2(74, 12), north_to_south)
  slide(tab, "Walkways", 3)
  slide(tab, "Stalls", 2)
  put_back_best(tab)
  expect standing(tab) == ("6", "8") and glimpse(tab, stripes) == colors
  let_pass(tab, 40ms)
  for k, at in eight_places {
    expect shows_walkway(tab, at, north_to_south, is_chosen: k == 2)
  }

  tab.set_gpu_drawing(false)
  expect try_layout(tab).rows == best.rows
  slide(tab, "Walkways", 7)
  for k, at in eight_places { expect has_prop_on(tab, at) == (k < 7) }
}

test "a tie doesn't replace the best, which can be put back again and again" {
  set_time_limit(2880s)
  tab = open_with_eight_walkways()
  expect try_layout(tab).score() == eight_walkways_score
  nudge(tab, vec2(22, 12), vec2(22.2, 12))
  expect stands_at(tab, vec2(22.2, 12), north_to_south)
  tie = skip_a_trial(tab)
  expect tie.score() == eight_walkways_score and not tie.is_new_best
  put_back_best(tab)
  expect stands_at(tab, vec2(22, 12), north_to_south)
  drag(tab, vec2(22, 12), vec2(74, 12))
  expect stands_at(tab, vec2(74, 12), north_to_south)
  put_back_best(tab)
  expect stands_at(tab, vec2(22, 12), north_to_south)
}

test "a higher score replaces the best" {
  set_time_limit(2880s)
  tab = open_undrawn()
  slide(tab, "Showers", 0)
  drag(tab, vec2(44.3, 13), vec2(48, 7.1))
  expect try_layout(tab).score() == narrowed_lane_score
  drag(tab, vec2(48, 7.1), vec2(44.3, 13))
  expect try_layout(tab).is_new_best
  slide(tab, "Stalls", 0)
  put_back_best(tab)
  expect stands_at(tab, vec2(44.3, 13), canopy)
}

test "putting back the best leaves the pause, the counts, the weather, the view and who's followed" {
  set_time_limit(2880s)

  // This window opens zoomed right out, with everything 3.5 m lower than `pixel_of` has it.
  (tab, lower) = (open_undrawn(height: 700), vec2(0, 3.5))
  expect try_layout(tab).score() == opening_score
  slide(tab, "Drizzle", 100)
  slide(tab, "Showers", 6)
  point_at(tab, vec2(26, 43) + lower)
  tab.pointer_down()
  tab.pointer_up()

  // The camera closes in on them, and then it's zoomed out to reach the stall.
  wait(6s)
  for _ in 0..3 { tab.press("x") }
  wait(6s)
  (everywhere, signs) =
    (List.filled_by(40, k => vec2(10 + F32(k) * 2, 20 + F32(k % 8) * 3)), sign_boxes(tab))
  stripes = [vec2(17.9, 26.3) + lower, vec2(12.4, 19.3) + lower]
  colors = glimpse(tab, everywhere + stripes)
  drag(tab, vec2(17.5, 27) + lower, vec2(12, 20) + lower)
  expect glimpse(tab, stripes) != colors[40..]
  words = tab.screen()
  for _ in 0..2 {
    put_back_best(tab)
    wait(1s)
    expect tab.screen() == words and sign_boxes(tab) == signs
    expect glimpse(tab, everywhere + stripes) == colors
  }

  expect tab.is_visible("Play")
    and (counts(tab)[0], counts(tab)[2]) == (opening_landed, opening_gone)
  expect (tab.value("Drizzle"), tab.value("Showers")) == ("100", "6")
  expect tab.count(css(".portrait")) == 1
}

// The page draws no frame while it looks for another GPU.
fn within_one_frame(tab: BrowserTab, steps: fn()) {
  tab.lose_gpu(missing_for: 1s)
  wait(100ms)
  steps()
  wait(3s)
}

test "putting back the best undoes what came before it in the same frame, and not what came after" {
  set_time_limit(2880s)
  tab = open_undrawn()
  slide(tab, "Showers", 0)
  slide(tab, "Walkways", 1)
  _ = try_layout(tab)
  slide(tab, "Stalls", 7)
  within_one_frame(tab, () => {
    tab.click("Turn walkway")
    drag(tab, vec2(17.5, 27), vec2(12, 20))
    tab.type("Walkways", "0")
    put_back_best(tab)
  })

  expect stands_at(tab, vec2(17.5, 27), canopy) and stands_at(tab, vec2(48, 32.5), north_to_south)
  within_one_frame(tab, () => {
    drag(tab, vec2(39, 34), vec2(12, 20))
    put_back_best(tab)
    tab.click("Turn walkway")
  })

  expect stands_at(tab, vec2(12, 20), canopy) and stands_at(tab, vec2(48, 32.5), east_to_west)
  within_one_frame(tab, () => {
    put_back_best(tab)
    tab.type("Stalls", "2")
  })

  expect standing(tab) == ("2", "1") and not has_prop_on(tab, vec2(72.5, 24))

  // A finger that's still on a stall lets go of it.
  tab.finger_down(css("canvas"), 215.0, 300.0)
  tab.finger_move(css("canvas"), 160.0, 230.0)
  wait(40ms)
  put_back_best(tab)
  tab.finger_move(css("canvas"), 150.0, 230.0)
  tab.finger_up()
  expect stands_at(tab, vec2(17.5, 27), canopy)
}

test "on a phone and a laptop, the button covers nothing, and works by a finger and by the keys" {
  set_time_limit(2880s)
  (width, height) = each((390, 780), (1280, 720))
  (tab, widest) = (open_undrawn(width: width, height: height), zoomed_out(width, height))
  for _ in 0..3 { tab.tap("Zoom out") }
  touch_slider(tab, "Showers", 0.0)
  _ = skip_a_trial(tab)
  expect_all_in_reach(tab, width, height)
  whole = tab.bounding_box(css(".result"))
  parts = tab.bounding_boxes(css(".result :is(h2, dl, .badge, table, p, button)"))
  expect parts.size == 7 and parts.has(tab.bounding_box("Put back best"))
  for part in parts {
    expect whole.x <= part.x <= whole.x + whole.width - part.width
    expect whole.y <= part.y <= whole.y + whole.height - part.height
  }

  expect parts.count(part => part.overlaps(tab.bounding_box("Put back best"))) == 1

  tab.tap("Close the result")
  (home, away) = (widest.pixel_of(vec2(17.5, 27)), widest.pixel_of(vec2(12, 20)))
  tab.finger_down(css("canvas"), F64(home.x), F64(home.y))
  tab.finger_move(css("canvas"), F64(away.x), F64(away.y))
  tab.finger_up()
  expect has_prop_at(tab, away) and not has_prop_at(tab, home)
  tab.tap("Last result")
  tab.tap("Put back best")
  expect has_prop_at(tab, home) and not has_prop_at(tab, away)

  for key in ["enter", "space"] {
    tab_to(tab, "Stalls", key: "shift+tab")
    tab.press("home")
    expect not has_prop_at(tab, home)
    tab_to(tab, role(:button, "Last result"))
    tab.press("enter")
    tab_to(tab, "Put back best")
    tab.press(key)
    expect has_prop_at(tab, home) and standing(tab) == ("6", "0")
    expect tab.count(css(".result")) == 0 and tab.is_focused(role(:button, "Last result"))
  }
}

// ## On a phone that's held sideways

fn tap_at(tab: BrowserTab, pixel: Vec2) {
  tab.finger_down(css("canvas"), F64(pixel.x), F64(pixel.y))
  tab.finger_up()
  wait(40ms)
}

fn expect_result_whole(tab: BrowserTab) {
  whole = tab.bounding_box(css(".result"))
  parts = tab.bounding_boxes(css(".result :is(h2, dl, .badge, tr, p, button)"))
  expect parts.size == 13 and parts.has(tab.bounding_box("Put back best"))
  for part in parts {
    expect whole.x <= part.x <= whole.x + whole.width - part.width
    expect whole.y <= part.y <= whole.y + whole.height - part.height
  }

  expect parts.count(part => part.overlaps(tab.bounding_box("Put back best"))) == 1
}

test "zoomed right out, every gate, ferry and control is in sight, with walkways or without" {
  set_time_limit(720s)
  (width, height) = each((844, 390), (780, 390), (667, 375), (390, 780), (1280, 720))
  tab = open_undrawn(width: width, height: height)
  for _ in 0..3 { tab.tap("Zoom out") }
  for walkways in [0, 2, 0] {
    slide(tab, "Walkways", walkways)
    expect_gates_and_ferries_in_sight(tab, width, height)
    expect_all_in_reach(tab, width, height)
  }
}

test "in a short window the result is read whole, and the person's card waits until it's closed" {
  set_time_limit(2880s)
  (width, height) = each((844, 390), (780, 390), (667, 375))
  tab = open_undrawn(width: width, height: height)
  slide(tab, "Walkways", 2)
  figures = skip_a_trial(tab)
  expect_result_whole(tab)
  expect_all_in_reach(tab, width, height)
  tab.tap("Close the result")
  tap_at(tab, pixel_by_signs(tab, vec2(70, 40)))
  expect tab.is_visible("Stop following")

  tab.tap("Last result")
  expect read_card(tab) == figures and not tab.is_visible("Stop following")
  expect_result_whole(tab)
  tab.tap("Close the result")
  expect_all_in_reach(tab, width, height)
  tab.tap("Stop following")
  wait(40ms)
  expect tab.count(css(".portrait")) == 0
}

// Windows from a small phone's to a desktop's, either way up. Resizing is slow, so each width has
// every other height.
fn windows() -> List<(Int, Int)> {
  heights = [340, 375, 430, 500, 560, 600, 660, 720, 780, 1000]
  var all = List<(Int, Int)>()
  for k, width in [360, 430, 640, 667, 740, 844, 932, 1024, 1180, 1366, 1920] {
    for row in k % 2..heights.size by 2 { all.push((width, heights[row])) }
  }

  all.filter(((width, height)) => width >= 640 or height >= 660)
}

test "in a window of any shape, nothing hides a gate, a ferry, a control or a part of either card" {
  set_time_limit(2880s)
  tab = open_undrawn()
  slide(tab, "Walkways", 2)
  _ = try_layout(tab)
  for (width, height) in windows() {
    tab.resize(width, height)
    wait(50ms)
    for _ in 0..3 { tab.press("x") }
    expect_gates_and_ferries_in_sight(tab, width, height)
  }

  tap_at(tab, pixel_by_signs(tab, vec2(70, 40)))
  tab.click("Last result")
  expect tab.is_visible("Stop following")
  for (width, height) in windows() {
    tab.resize(width, height)
    wait(50ms)
    expect_all_in_reach(tab, width, height)
    expect_result_whole(tab)
  }
}

// ## Choosing a walkway

test "a tap that moves the yellow frame follows nobody, and one on the framed walkway does" {
  set_time_limit(720s)
  tab = open_undrawn(width: 390, height: 780)
  slide(tab, "Showers", 0)
  slide(tab, "Walkways", 2)
  first_view = sign_boxes(tab)
  tap_at(tab, pixel_by_signs(tab, vec2(48, 34)))
  wait(1s)
  expect tab.count(css(".portrait")) == 0 and sign_boxes(tab) == first_view

  tap_at(tab, pixel_by_signs(tab, vec2(48, 34)))
  wait(8s)
  followed = tab.texts(css(".portrait"))
  expect followed.size == 1
  for _ in 0..3 { tab.press("x") }
  tap_at(tab, pixel_by_signs(tab, vec2(44, 30)))
  wait(1s)
  expect tab.texts(css(".portrait")) == followed

  // That tap moved the frame, so this one follows someone else.
  tap_at(tab, pixel_by_signs(tab, vec2(44, 30)))
  expect tab.count(css(".portrait")) == 1 and tab.texts(css(".portrait")) != followed
}

// There are people near the south end of each of these.
const by_the_jetties = [vec2(26, 36), vec2(59, 36), vec2(70, 36)]

test "any run of taps and clicks on walkways follows someone just when the frame stays put" {
  set_time_limit(720s)
  tab = open_undrawn(width: 1280, height: 720)
  slide(tab, "Showers", 0)
  for k, at in by_the_jetties[..] + [vec2(81, 36)] {
    slide(tab, "Walkways", k + 1)
    (from, to) = (pixel_by_signs(tab, vec2(48, 32.5)), pixel_by_signs(tab, at))
    tab.finger_down(css("canvas"), F64(from.x), F64(from.y))
    tab.finger_move(css("canvas"), F64(to.x), F64(to.y))
    tab.finger_up()
    wait(40ms)
  }

  // The one that was touched last is packed away, so the frame goes to the newest.
  slide(tab, "Walkways", 3)
  var framed = 2, rng = random.new(1)
  for turn in 0..24 {
    which = if turn == 0 { framed } else { rng.below(3) }
    pixel = pixel_by_signs(tab, by_the_jetties[which] + vec2(0, 5))
    if rng.chance(0.5) {
      tap_at(tab, pixel)
    } else {
      tab.point_at(css("canvas"), F64(pixel.x), F64(pixel.y))
      tab.pointer_down()
      tab.pointer_up()
      wait(40ms)
    }

    expect tab.count(css(".portrait")) == (if which == framed { 1 } else { 0 })
    if which == framed { tab.click("Stop following") }
    tab.press("x")
    framed = which
  }

  // Enter follows someone on any walkway. The crosshair starts at (48, 28.5).
  tab.focus(css("canvas"))
  for _ in 0..12 { tab.press("down") }
  for _ in 0..(if framed == 1 { 22 } else { 11 }) { tab.press("right") }
  tab.press("enter")
  wait(40ms)
  expect tab.count(css(".portrait")) == 1
}
