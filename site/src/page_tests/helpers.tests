// What the page's tests share. A *place* is in meters on the plan, and a *pixel* is in the window.
import shading { Rgb, Vec2, rgb, vec2 }
import test_tabs { BoundingBox, BrowserTab, becomes_true, css, open_blank_tab, wait }
import ../life/figures
import ../scene { Figure, Scene }

// ## Opening the page, and letting time pass

// Asking for reduced motion opens the page paused, so it shows exactly `engine.start()`. Drawing in
// software is slow, so it's off unless a test looks at the picture.
pub fn open_square(
  width: Int = 1040,
  height: Int = 630,
  is_drawn: Bool = false,
  has_touch_screen: Bool = false,
) -> BrowserTab {
  tab = open_blank_tab()
  tab.add_gpu()
  if has_touch_screen { tab.add_touch_screen() }
  tab.set_gpu_drawing(is_drawn)
  tab.resize(width, height)
  tab.set_reduced_motion(true)
  tab.visit("/")
  settle_at(tab, width, height)
  tab
}

pub fn resize(tab: BrowserTab, width: Int, height: Int) {
  tab.resize(width, height)
  settle_at(tab, width, height)
}

fn settle_at(tab: BrowserTab, width: Int, height: Int) {
  wait(50ms)
  expect window_of(tab) == BoundingBox { x: 0.0, y: 0.0, width: F64(width), height: F64(height) }
}

pub fn window_of(tab: BrowserTab) -> BoundingBox { tab.bounding_box(css("canvas")) }

// Only the last frames are drawn, and drawing is left on.
pub fn let_pass(tab: BrowserTab, time: Duration) {
  tab.set_gpu_drawing(false)
  wait(time)
  tab.set_gpu_drawing(true)
  wait(40ms)
}

// The page draws no frame while it looks for another GPU.
pub fn within_one_frame(tab: BrowserTab, steps: fn()) {
  tab.lose_gpu(missing_for: 1s)
  wait(100ms)
  steps()
  wait(3s)
}

// ## Finding a place

pub fn sign_of(name: Str) -> Text { css(".sign", showing: name) }

// This goes by where the signs of the Trams and the Buses are pinned, so it holds for any window,
// however that's zoomed and panned.
pub fn pixel_of(tab: BrowserTab, place: Vec2) -> Vec2 {
  (trams, buses) = (pin_of(tab, "Trams"), pin_of(tab, "Buses"))
  pixel = trams + (place - vec2(0.5, 19.5)) * (buses.x - trams.x) / 95
  (pixel * 100).map(x => x.round()) / 100
}

pub fn pixels_per_meter(tab: BrowserTab) -> F32 {
  (pixel_of(tab, vec2(100, 0)).x - pixel_of(tab, vec2(0, 0)).x) / 100
}

fn pin_of(tab: BrowserTab, name: Str) -> Vec2 {
  style = tab.attribute(sign_of(name), "style") else panic("a sign is placed by its style")
  vec2(length_in(style, "--x:"), length_in(style, "top:"))
}

fn length_in(style: Str, property: Str) -> F32 {
  rest = style.cut_text(property).1 else panic("the style has no {property}")
  F32(rest.cut_text("px").0.trim().to_float() else panic("{property} isn't in pixels"))
}

// ## The mouse, fingers and keys

pub type Pointer = mouse | finger

pub fn press_at(tab: BrowserTab, pixel: Vec2, using: Pointer) {
  if using == :finger {
    return tab.finger_down(css("canvas"), F64(pixel.x), F64(pixel.y))
  }

  move_to(tab, pixel, using)
  tab.pointer_down()
}

pub fn move_to(tab: BrowserTab, pixel: Vec2, using: Pointer) {
  match using {
    :mouse => tab.point_at(css("canvas"), F64(pixel.x), F64(pixel.y))
    :finger => tab.finger_move(css("canvas"), F64(pixel.x), F64(pixel.y))
  }
}

pub fn lift(tab: BrowserTab, using: Pointer) {
  if using == :finger { tab.finger_up() } else { tab.pointer_up() }
  wait(40ms)
}

pub fn tap(tab: BrowserTab, place: Vec2, using: Pointer = :mouse) {
  press_at(tab, pixel_of(tab, place), using)
  lift(tab, using)
}

// A drag of a pixel or two would be a tap, so a short one goes further and comes back.
pub fn drag(tab: BrowserTab, from: Vec2, to: Vec2, using: Pointer = :mouse) {
  (start, end) = (pixel_of(tab, from), pixel_of(tab, to))
  press_at(tab, start, using)
  if (end - start).length() < 10 { move_to(tab, start + vec2(30, 0), using) }
  move_to(tab, end, using)
  lift(tab, using)
}

// These are columns of the window, along row 300. One finger stays still, and the other moves.
pub fn pinch(tab: BrowserTab, still: F64, from: F64, to: F64) {
  tab.finger_down(css("canvas"), still, 300.0)
  tab.finger_down(css("canvas"), from, 300.0, finger: 2)
  tab.finger_move(css("canvas"), to, 300.0, finger: 2)
  tab.finger_up(finger: 2)
  tab.finger_up()
}

pub fn slide(tab: BrowserTab, name: Str, level: Int) {
  tab.type(name, "{level}")
  wait(40ms)
}

// Touches a slider a share of the way along.
pub fn touch_slider(tab: BrowserTab, name: Str, share: F64) {
  box = tab.bounding_box(name)
  tab.finger_down(name, 8.0 + (box.width - 16.0) * share, box.height / 2.0)
  lift(tab, :finger)
}

pub fn press(tab: BrowserTab, key: Str, times: Int) {
  for _ in 0..times { tab.press(key) }
}

pub fn tab_to(tab: BrowserTab, target: Str, key: Str = "tab") {
  for _ in 0..15 {
    if not tab.is_focused(target) { tab.press(key) }
  }

  expect tab.is_focused(target)
}

// Adds a walkway for each place, and drags it there from where a new one stands.
pub fn add_walkways(tab: BrowserTab, places: [Vec2], using: Pointer = :mouse) {
  for k, place in places {
    slide(tab, "Walkways", k + 1)
    drag(tab, vec2(48, 32.5), place, using: using)
  }
}

// ## Reading the page

pub fn number_in(text: Str) -> Int {
  text.bytes.filter(c => c.is_digit()).utf8_lossy().to_int() else panic("it has no digits")
}

// Landed, in the square, gone, late, umbrellas up and guests.
pub fn counts(tab: BrowserTab) -> List<Int> {
  tab.texts(css("header dd")).map(text => number_in(text))
}

pub fn has_opening_counts(tab: BrowserTab) -> Bool {
  (counts(tab)[0], counts(tab)[2]) == (figures.opening_landed, figures.opening_gone)
}

// Whether more people land in the next half second.
pub fn is_running(tab: BrowserTab) -> Bool {
  before = counts(tab)[0]
  wait(500ms)
  counts(tab)[0] > before
}

pub fn is_following(tab: BrowserTab) -> Bool { tab.count(css(".portrait")) == 1 }

pub fn sign_boxes(tab: BrowserTab) -> List<BoundingBox> {
  wait(40ms)
  tab.bounding_boxes(css(".sign"))
}

// The middle of a sign, to the nearest pixel from the window's left edge.
pub fn column_of(tab: BrowserTab, name: Str) -> F64 {
  wait(40ms)
  box = tab.bounding_box(sign_of(name))
  (box.x + box.width / 2.0).round()
}

// ## Where things stand

// Half the size of a stall's canopy, and of a walkway either way.
pub const canopy = vec2(2.8, 2)
pub const north_to_south = vec2(2, 6)
pub const east_to_west = vec2(6, 2)

// This looks with the mouse, whose cursor shows where there's something to pick up. Rain can be
// picked up too, so it needs a clear sky.
pub fn has_prop_at(tab: BrowserTab, place: Vec2) -> Bool {
  wait(40ms)
  move_to(tab, pixel_of(tab, place), :mouse)
  tab.count(css("canvas.can-drag")) == 1
}

// Whether something has its four edges just there, to within 10 cm.
pub fn stands_at(tab: BrowserTab, center: Vec2, half_size: Vec2) -> Bool {
  [vec2(1, 0), vec2(-1, 0), vec2(0, 1), vec2(0, -1)].all(side => {
    edge = center + half_size * side
    has_prop_at(tab, edge - side * 0.1) and not has_prop_at(tab, edge + side * 0.1)
  })
}

// ## Looking at the picture

// Its channels are from 0 to 255.
pub fn color_at(tab: BrowserTab, pixel: Vec2) -> Rgb {
  color = tab.color_at(css("canvas"), F64(pixel.x), F64(pixel.y))
  rgb(F32(color.r), F32(color.g), F32(color.b))
}

pub fn seen(tab: BrowserTab, place: Vec2) -> Rgb { color_at(tab, pixel_of(tab, place)) }

pub fn difference(a: Rgb, b: Rgb) -> F32 {
  (a.r - b.r).abs() + (a.g - b.g).abs() + (a.b - b.b).abs()
}

// How far apart two colors are in hue and strength, whatever light they're in.
pub fn tint_difference(a: Rgb, b: Rgb) -> F32 {
  difference(a / (a.r + a.g + a.b), b / (b.r + b.g + b.b))
}

// Those on a stretch of the quay that has nothing overhead, not even a shower to dim them.
pub fn in_the_open(scene: Scene) -> List<Figure> {
  scene.figures.filter(
    figure => 12 < figure.at.x < 84
      and 36 < figure.at.y < 41
      and scene.showers.all(shower => shower.rain_at(figure.at) == 0)
  )
}

// Every other panel may be pale, so this looks at three.
pub fn shows_umbrella(tab: BrowserTab, owner: Figure, tolerance: F32) -> Bool {
  [vec2(0.3, 0), vec2(0.26, 0.15), vec2(0.15, 0.26)].any(
    offset => tint_difference(seen(tab, owner.place(1) + offset), owner.color.to_srgb()) < tolerance
  )
}

pub fn shows_cloud(tab: BrowserTab, center: Vec2) -> Bool {
  difference(seen(tab, center), rgb(240, 245, 255)) < 60
}

// From a stall's center to one of its colored stripes.
pub const to_a_stripe = vec2(0.4, -0.7)

// The first stall's stripes are orange.
pub fn shows_first_stall(tab: BrowserTab, center: Vec2) -> Bool {
  tint_difference(seen(tab, center + to_a_stripe), rgb(0xd9, 0x62, 0x2b)) < 0.12
}

// A walkway's frame is yellow if it's the chosen one, and otherwise white.
pub fn shows_walkway(
  tab: BrowserTab,
  center: Vec2,
  half_size: Vec2,
  is_chosen: Bool = true,
) -> Bool {
  rails = [vec2(half_size.x - 0.07, 0.55), vec2(0.55, half_size.y - 0.07)]
  rails.flat_map(rail => [center + rail, center - rail]).all(place => {
    color = seen(tab, place)
    color.r > 190 and color.g > 150 and (color.b < 100) == is_chosen
  })
}

// ## Trials

// `rows` has dry, wet, late and not out, for each gate and then in total.
pub data Card { rows: List<List<Int>>, previous: Text, best: Int, is_new_best: Bool }

pub fn Card.score(self) -> Int { @rows[5][0] }

pub fn read_card(tab: BrowserTab) -> Card {
  expect becomes_true(2s, () => tab.count(css(".result")) == 1)
  expect tab.texts(css(".result thead th")) == ["Gate", "Dry", "Wet", "Late", "Not out"]
  cells = tab.texts(css(".result tbody :is(th, td)"))
  expect List.filled_by(6, row => cells[row * 5])
    == ["Trams", "Old Town", "Station", "Offices", "Buses", "Total"]
  rows = List.filled_by(6, row => cells[row * 5 + 1..row * 5 + 5].map(text => number_in(text)))
  expect rows[5] == List.filled_by(4, column => rows[..5].sum(row => row[column]))
  expect rows[5].sum() == 1000 and tab.is_visible("{rows[5][0]} of 1,000 left dry")
  expect tab.texts(css(".result dt")) == ["Previous", "Best"]
  scores = tab.texts(css(".result dd"))
  Card {
    rows,
    previous: scores[0],
    best: number_in(scores[1]),
    is_new_best: tab.is_visible("New best"),
  }
}

pub fn skip_a_trial(tab: BrowserTab) -> Card {
  tab.click("Run a trial")
  expect tab.count(css(".result")) == 0
  tab.click("Skip")
  read_card(tab)
}

// The same, and then gets the card out of the way.
pub fn try_layout(tab: BrowserTab) -> Card {
  card = skip_a_trial(tab)
  tab.click("Close the result")
  card
}

pub fn put_back_best(tab: BrowserTab) {
  if tab.count(css(".result")) == 0 { tab.click("Last result") }
  tab.click("Put back best")
  expect tab.count(css(".result")) == 0
  wait(40ms)
}

// What the sliders say of how many stalls and walkways stand.
pub fn standing(tab: BrowserTab) -> (Text, Text) { (tab.value("Stalls"), tab.value("Walkways")) }
