test "the picture covers any window, without being stretched" (width: u16, height: u16) {
  var camera = Camera()
  camera.resize(vec2(F32(width), F32(height)))
  view = camera.view()
  (near, far) = (view.top_left - top_left, top_left + whole_size - view.top_left - view.size)
  expect min(near.x, near.y) > -0.01 and min(far.x, far.y) > -0.01

  scale = view.size / camera.window
  expect (scale.x / scale.y - 1).abs() < 0.001
}
