// Which part of the picture the window shows.
import shading { Camera2d, Vec2, clamp, vec2 }

// The whole picture, with the sky above the forest floor.
const top_left: Vec2 = vec2(-20, -36)
const whole_size: Vec2 = vec2(240, 130)

pub const most_zoom: F32 = 6

// `window` is in CSS pixels. At a zoom of 1, the picture just covers the window.
pub type Camera {
  pub readonly window: Vec2 = vec2(1600, 900),
  pub readonly zoom: F32 = 1,
  center: Vec2 = vec2(100, 33),
}

pub fn Camera.new() -> Camera { Camera {} }

// The window never shows anything beyond the picture's edges.
pub fn Camera.view(self) -> Camera2d {
  size = @window * (min(whole_size.x / @window.x, whole_size.y / @window.y) / @zoom)
  corner = (@center - size / 2).max(top_left).min(top_left + whole_size - size)
  Camera2d { top_left: corner, size }
}

pub fn Camera.resize(edit self, window: Vec2) { @window = window.max(vec2(1, 1)) }

pub fn Camera.to_picture(self, pixel: Vec2) -> Vec2 {
  @view().top_left + pixel / @window * @view().size
}

pub fn Camera.to_window(self, point: Vec2) -> Vec2 {
  (point - @view().top_left) / @view().size * @window
}

// What was at the pixel `at - by` moves to `at`, and everything grows around it by `scale`.
pub fn Camera.shift(edit self, at: Vec2, by: Vec2, scale: F32) {
  held = @to_picture(at - by)
  @zoom = clamp(@zoom * scale, 1, most_zoom)
  @center = held + (@window / 2 - at) / @window * @view().size
}
