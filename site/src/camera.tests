test "the picture covers any window, without being stretched" (width: u16, height: u16) {
  var camera = Camera()
  camera.resize(vec2(F32(width), F32(height)))
  view = camera.view()
  (near, far) = (view.top_left - top_left, top_left + whole_size - view.top_left - view.size)
  expect min(near.x, near.y) > -0.01 and min(far.x, far.y) > -0.01

  scale = view.size / camera.window
  expect (scale.x / scale.y - 1).abs() < 0.001
}

test "what's under the pointer stays there as it zooms and drags, until an edge stops it" {
  var camera = Camera()
  held = camera.to_picture(vec2(500, 400))
  camera.shift(vec2(500, 400), Vec2.zero(), 3)
  camera.shift(vec2(620, 350), vec2(120, -50), 1)
  expect camera.zoom == 3
  expect (camera.to_window(held) - vec2(620, 350)).length() < 0.1

  camera.shift(vec2(620, 350), vec2(9000, 9000), 100)
  expect camera.zoom == most_zoom and camera.view().top_left == top_left
}
