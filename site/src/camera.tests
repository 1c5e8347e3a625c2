test "zooming keeps the point under the pointer where it is" {
  var camera = Camera()
  point = camera.point_at(vec2(400, 300))
  camera.zoom_by(3, vec2(400, 300))
  expect (camera.pixel_of(point) - vec2(400, 300)).length() < 0.01
  expect (camera.view().size.y - 21).abs() < 0.01
}

test "panning stops at the edge, and zooming out comes home" {
  var camera = Camera()
  camera.zoom_by(100)
  camera.pan(vec2(1e6, 1e6))
  expect (camera.view().top_left - vec2(-4, -3)).length() < 0.01
  camera.zoom_by(0.001)
  expect camera == Camera()
}

test "the camera closes in on someone, until the viewer zooms" {
  var camera = Camera()
  camera.close_in()
  for _ in 0..100 { camera.chase(vec2(30, 20), 0.1) }
  expect (camera.pixel_of(vec2(30, 20)) - vec2(640, 360)).length() < 1
  camera.zoom_by(0.5)
  camera.chase(vec2(30, 20), 10)
  expect (camera.zoom - 1.5).abs() < 0.01
}

type Pixels = Int where 1 <= it <= 4000

// The waterfront runs from (-4, -3) to (100, 60).
test "a window of any shape zooms out until the whole waterfront is in view, and no further" (
  shapes: List<(Pixels, Pixels)>,
) {
  var camera = Camera()
  for (width, height) in shapes {
    // The window may have been zoomed right out when it changed shape.
    camera.resize(vec2(F32(width), F32(height)))
    expect camera.view().size.x < 104.01 or camera.view().size.y < 63.01
    camera.zoom_by(3)
    camera.pan(vec2(F32(height), -F32(width)))
    for _ in 0..16 { camera.zoom_by(0.5, vec2(0, 0)) }
    view = camera.view()
    expect view.top_left.x < -3.99 and view.top_left.x + view.size.x > 99.99
    expect view.top_left.y < -2.99 and view.top_left.y + view.size.y > 59.99
    expect view.size.x < 104.01 or view.size.y < 63.01
  }
}

const stylesheet: [u8] = embed "../style.css"

test "the stylesheet takes a window to be short at the height that the camera does" {
  expect stylesheet.contains("@media (max-height: {short_window / 16}rem)")
}
