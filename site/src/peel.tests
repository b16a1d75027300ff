const log: (Vec2, Vec2) = (vec2(300, 500), vec2(200, 510))

test "an open log fits the window, and stands on end in a tall one" {
  var peel = Peel(1)
  peel.advance(2)
  for window in [vec2(1400, 800), vec2(390, 800)] {
    plate = peel.plate(window, log, 5)
    expect (plate.along.y.abs() > plate.along.x.abs()) == (window.y > window.x)
    for corner in [Vec2.zero(), sheet_size] {
      pixel = plate.to_window(corner)
      expect 0 < pixel.x < window.x and top_margin < pixel.y < window.y - bottom_margin
      expect (plate.to_sheet(pixel) - corner).length() < 0.01
    }
  }
}

test "a log is lifted from where it lies, and put back there" {
  var peel = Peel(1)
  peel.advance(2)
  peel.close()
  expect not peel.is_put_back()
  peel.advance(1)
  expect peel.is_put_back() and peel.plate(vec2(1400, 800), log, 5).center == vec2(250, 505)
}

test "zooming keeps the same patch under the pointer" {
  var peel = Peel(1)
  (window, pointer) = (vec2(1400, 800), vec2(900, 300))
  peel.advance(2)
  before = peel.plate(window, log, 5).to_sheet(pointer)
  peel.shift(window, pointer, Vec2.zero(), 3)
  expect (peel.plate(window, log, 5).to_sheet(pointer) - before).length() < 0.01
}

test "a log that's been zoomed into and dragged is still in view when the phone is turned" {
  var peel = Peel(1)
  peel.advance(2)
  peel.shift(vec2(390, 800), vec2(195, 150), vec2(0, 100), 5)
  turned = vec2(800, 390)
  expect peel.plate(turned, log, 5).holds(turned / 2)
}

// A drag and a pinch, after the window has been given this size.
data Gesture { window: (u8, u8), at: (u8, u8), by: (i8, i8), scale: u8 }

test "however an open log is moved and the window resized, the middle of the view is on the log" (
  gestures: List<Gesture>,
) {
  var peel = Peel(1)
  peel.advance(2)
  for gesture in gestures {
    window = vec2(F32(gesture.window.0), F32(gesture.window.1)) * 10 + 1
    expect peel.plate(window, log, 5).holds(middle_of(window))
    at = vec2(F32(gesture.at.0), F32(gesture.at.1)) / 255 * window
    peel.shift(window, at, vec2(F32(gesture.by.0), F32(gesture.by.1)) * 20, F32(gesture.scale) / 32)
    expect peel.plate(window, log, 5).holds(middle_of(window))
  }
}

test "each corner of a log can be dragged into view from close up" {
  window = each(vec2(1400, 800), vec2(390, 800), vec2(800, 390))
  corner = sheet_size * vec2(each(0, 1), each(0, 1))
  var peel = Peel(1)
  peel.advance(2)
  peel.shift(window, middle_of(window), Vec2.zero(), 5)
  by = middle_of(window) - peel.plate(window, log, 5).to_window(corner)
  peel.shift(window, middle_of(window), by, 1)
  pixel = peel.plate(window, log, 5).to_window(corner)
  expect 0 < pixel.x < window.x and top_margin < pixel.y < window.y - bottom_margin
}
