// Which part of the waterfront the window shows.
import shading { Camera2d, Vec2, clamp, vec2 }

const home = vec2(48, 28.5)

// `window` is the size of the canvas in CSS pixels.
pub type Camera { window: Vec2 = vec2(1280, 720), center: Vec2 = home }

pub fn Camera.new() -> Camera { Camera {} }

pub fn Camera.resize(edit self, window: Vec2) { @window = window.max(vec2(1, 1)) }

// A wide window shows the whole square. A tall one shows a slice, or people would be specks.
pub fn Camera.meters_per_pixel(self) -> F32 {
  clamp(104 * @window.y / @window.x, 63, 80) / @window.y
}

pub fn Camera.view(self) -> Camera2d {
  size = @window * @meters_per_pixel()
  Camera2d { top_left: @center - size / 2, size }
}

pub fn Camera.pixel_of(self, point: Vec2) -> Vec2 {
  (point - @view().top_left) / @meters_per_pixel()
}

pub fn Camera.point_at(self, pixel: Vec2) -> Vec2 { @view().top_left + pixel * @meters_per_pixel() }
