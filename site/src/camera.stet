// Which part of the waterfront the window shows.
import shading { Camera2d, Vec2, clamp, vec2 }

const home = vec2(48, 28.5)
const waterfront = vec2(104, 63)
const closest_zoom = 6
const following_zoom = 3

// How far south the gates begin and the docked ferries end, and how much room they're given when
// the view has to be fitted to them.
const gates_top: F32 = 0
const ferries_bottom: F32 = 53.1
const room_for_gates: F32 = 2.2
const room_for_ferries: F32 = 0.5

// In pixels. A wide window that's lower than this opens zoomed right out. It's the same limit as
// the `max-height: 35rem` in style.css, which makes the bar one row, so change the two together.
const short_window = 560

// Some rows of the window or of the waterfront.
pub data Band { top: F32, bottom: F32 }

// `window` is the size of the canvas in CSS pixels, and `below_words` is what's between the
// heading's words and the controls. `is_closing_in` lasts from when someone is chosen until the
// viewer zooms.
pub type Camera {
  pub readonly window: Vec2 = vec2(1280, 720),
  below_words: Band? = none,
  center: Vec2 = home,
  zoom: F32 = 1,
  is_closing_in: Bool = false,
}

pub fn Camera.new() -> Camera { Camera {} }

// A view that has been zoomed right out stays so.
pub fn Camera.resize(edit self, window: Vec2, below_words: Band? = none) {
  is_right_out = @zoom < 1 and @zoom <= @widest_zoom()
  (@window, @below_words) = (window.max(vec2(1, 1)), below_words)
  @zoom = if is_right_out { @widest_zoom() } else { max(@zoom, @widest_zoom()) }
  @look_at(@center)
}

// Moves the picture by this many pixels.
pub fn Camera.pan(edit self, pixels: Vec2) { @look_at(@center - pixels * @meters_per_pixel()) }

// What's under the pixel stays under it. With none, that's the middle of the window.
pub fn Camera.zoom_by(edit self, factor: F32, pixel: Vec2? = none) {
  @is_closing_in = false
  anchor = pixel else (@window / 2)
  before = @point_at(anchor)
  @zoom = clamp(@zoom * factor, @widest_zoom(), closest_zoom)
  @look_at(@center + before - @point_at(anchor))
}

pub fn Camera.close_in(edit self) { @is_closing_in = true }

// Glides after someone who's being followed.
pub fn Camera.chase(edit self, point: Vec2, seconds: F32) {
  share = 1 - (-seconds * 2.5).exp()
  if @is_closing_in { @zoom += max(following_zoom - @zoom, 0) * share * 0.6 }
  @look_at(@center.mix(point, share))
}

// The view stops at the edge of the waterfront, so the square can't be lost.
fn Camera.look_at(edit self, point: Vec2) {
  rows = @fitted_rows()
    else Band { top: home.y - waterfront.y / 2, bottom: home.y + waterfront.y / 2 }
  middle = vec2(home.x, (rows.top + rows.bottom) / 2)
  slack = ((vec2(waterfront.x, rows.bottom - rows.top) - @view().size) / 2).max(Vec2.zero())
  @center = point.max(middle - slack).min(middle + slack)
}

// How many meters there are from the top of the window to the bottom when it just holds the whole
// waterfront.
fn Camera.snug_height(self) -> F32 { max(waterfront.x * @window.y / @window.x, waterfront.y) }

// If the heading or the controls would then hide a gate or a ferry, these are the rows of the
// waterfront for the window to show instead.
fn Camera.fitted_rows(self) -> Band? {
  band = try @below_words
  (snug_top, snug_scale) = (home.y - @snug_height() / 2, @snug_height() / @window.y)
  if snug_top + band.top * snug_scale <= gates_top
      and snug_top + band.bottom * snug_scale >= ferries_bottom {
    return none
  }

  // A window may be so small that the heading and the controls meet.
  (first, last) = (gates_top - room_for_gates, ferries_bottom + room_for_ferries)
  scale = max((last - first) / max(band.bottom - band.top, @window.y / 4), snug_scale)
  top = (first + last - (band.top + band.bottom) * scale) / 2
  Band { top, bottom: max(top + @window.y * scale, home.y + waterfront.y / 2) }
}

// The window's height in meters when it's zoomed right out.
fn Camera.whole_height(self) -> F32 {
  if @fitted_rows() is some(rows) { rows.bottom - rows.top } else { @snug_height() }
}

// The same at a zoom of 1. A tall window opens on a slice, or people would be specks.
fn Camera.first_height(self) -> F32 {
  if @window.y < min(@window.x, short_window) { @whole_height() } else { min(@snug_height(), 80) }
}

fn Camera.widest_zoom(self) -> F32 { @first_height() / @whole_height() }

fn Camera.meters_per_pixel(self) -> F32 { @first_height() / @window.y / @zoom }

pub fn Camera.view(self) -> Camera2d {
  size = @window * @meters_per_pixel()
  Camera2d { top_left: @center - size / 2, size }
}

pub fn Camera.pixel_of(self, point: Vec2) -> Vec2 {
  (point - @view().top_left) / @meters_per_pixel()
}

pub fn Camera.point_at(self, pixel: Vec2) -> Vec2 { @view().top_left + pixel * @meters_per_pixel() }
