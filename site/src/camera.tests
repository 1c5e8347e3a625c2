test "zooming keeps the point under the pointer where it is" {
  var camera = Camera()
  point = camera.point_at(vec2(400, 300))
  camera.zoom_by(3, vec2(400, 300))
  expect (camera.pixel_of(point) - vec2(400, 300)).length() < 0.01
  expect (camera.view().size.y - 21).abs() < 0.01
}

test "panning stops at the edge, and zooming out comes home" {
  var camera = Camera()
  camera.zoom_by(100)
  camera.pan(vec2(1e6, 1e6))
  expect (camera.view().top_left - vec2(-4, -3)).length() < 0.01
  camera.zoom_by(0.001)
  expect camera == Camera()
}
