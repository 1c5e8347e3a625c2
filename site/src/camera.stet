// Which part of the waterfront the window shows.
import shading { Camera2d, Vec2, clamp, vec2 }

const home = vec2(48, 28.5)
const waterfront = vec2(104, 63)
const closest_zoom = 6
const following_zoom = 3

// `window` is the size of the canvas in CSS pixels. `is_closing_in` lasts from when someone is
// chosen until the viewer zooms.
pub type Camera {
  pub readonly window: Vec2 = vec2(1280, 720),
  center: Vec2 = home,
  zoom: F32 = 1,
  is_closing_in: Bool = false,
}

pub fn Camera.new() -> Camera { Camera {} }

pub fn Camera.resize(edit self, window: Vec2) {
  @window = window.max(vec2(1, 1))
  @zoom = max(@zoom, @widest_zoom())
  @look_at(@center)
}

// Moves the picture by this many pixels.
pub fn Camera.pan(edit self, pixels: Vec2) { @look_at(@center - pixels * @meters_per_pixel()) }

// What's under the pixel stays under it. With none, that's the middle of the window.
pub fn Camera.zoom_by(edit self, factor: F32, pixel: Vec2? = none) {
  @is_closing_in = false
  anchor = pixel else (@window / 2)
  before = @point_at(anchor)
  @zoom = clamp(@zoom * factor, @widest_zoom(), closest_zoom)
  @look_at(@center + before - @point_at(anchor))
}

pub fn Camera.close_in(edit self) { @is_closing_in = true }

// Glides after someone who's being followed.
pub fn Camera.chase(edit self, point: Vec2, seconds: F32) {
  share = 1 - (-seconds * 2.5).exp()
  if @is_closing_in { @zoom += max(following_zoom - @zoom, 0) * share * 0.6 }
  @look_at(@center.mix(point, share))
}

// The view stops at the edge of the waterfront, so the square can't be lost.
fn Camera.look_at(edit self, point: Vec2) {
  slack = ((waterfront - @view().size) / 2).max(Vec2.zero())
  @center = point.max(home - slack).min(home + slack)
}

// How many meters there are from the top of the window to the bottom when it just holds the whole
// waterfront.
fn Camera.whole_height(self) -> F32 { max(waterfront.x * @window.y / @window.x, waterfront.y) }

// The same at a zoom of 1. A tall window opens on a slice, or people would be specks.
fn Camera.first_height(self) -> F32 { min(@whole_height(), 80) }

fn Camera.widest_zoom(self) -> F32 { @first_height() / @whole_height() }

fn Camera.meters_per_pixel(self) -> F32 { @first_height() / @window.y / @zoom }

pub fn Camera.view(self) -> Camera2d {
  size = @window * @meters_per_pixel()
  Camera2d { top_left: @center - size / 2, size }
}

pub fn Camera.pixel_of(self, point: Vec2) -> Vec2 {
  (point - @view().top_left) / @meters_per_pixel()
}

pub fn Camera.point_at(self, pixel: Vec2) -> Vec2 { @view().top_left + pixel * @meters_per_pixel() }
