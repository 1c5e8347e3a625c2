test "zooming keeps the point under the pointer where it is" {
  var camera = Camera()
  point = camera.point_at(vec2(400, 300))
  camera.zoom_by(3, vec2(400, 300))
  expect (camera.pixel_of(point) - vec2(400, 300)).length() < 0.01
  expect (camera.view().size.y - 21).abs() < 0.01
}

test "panning stops at the edge, and zooming out comes home" {
  var camera = Camera()
  camera.zoom_by(100)
  camera.pan(vec2(1e6, 1e6))
  expect (camera.view().top_left - vec2(-4, -3)).length() < 0.01
  camera.zoom_by(0.001)
  expect camera == Camera()
}

test "the camera closes in on someone, until the viewer zooms" {
  var camera = Camera()
  camera.close_in()
  for _ in 0..100 { camera.chase(vec2(30, 20), 0.1) }
  expect (camera.pixel_of(vec2(30, 20)) - vec2(640, 360)).length() < 1
  camera.zoom_by(0.5)
  camera.chase(vec2(30, 20), 10)
  expect (camera.zoom - 1.5).abs() < 0.01
}
