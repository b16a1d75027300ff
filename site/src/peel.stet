// A log that's been picked up to be peeled, and where it's held in the window.
import math { pi }
import shading { Quad, Vec2, clamp, direction, mix, saturate, smoothstep, vec2 }
import ./life/tunnels { sheet_size }

// The sheet of inner bark, with the ends of the log and the curls of outer bark around it.
pub const outer_size: Vec2 = sheet_size + vec2(22, 26)

const seconds_to_open: F32 = 1.7
const most_zoom: F32 = 5

// These many pixels are left for the caption above, and the buttons below.
const top_margin: F32 = 84
const bottom_margin: F32 = 100

// Where the sheet is in the window. `along` and `around` are the steps, in pixels, from one patch
// to the next.
pub data Plate { center: Vec2, along: Vec2, around: Vec2 }

pub fn Plate.to_window(self, spot: Vec2) -> Vec2 {
  @center + @along * (spot.x - sheet_size.x / 2) + @around * (spot.y - sheet_size.y / 2)
}

pub fn Plate.to_sheet(self, pixel: Vec2) -> Vec2 {
  offset = pixel - @center
  vec2(offset.dot(@along) / @along.length_squared(), offset.dot(@around) / @around.length_squared())
    + sheet_size / 2
}

pub fn Plate.holds(self, pixel: Vec2) -> Bool {
  ((@to_sheet(pixel) - sheet_size / 2) / outer_size).max_abs_component() <= 0.5
}

pub fn Plate.quad(self, spot: Vec2, reach: Vec2) -> Quad {
  Quad { center: @to_window(spot), across: @along * reach.x, down: @around * reach.y }
}

// `progress` runs from 0, when it lies on the floor, to 1, when it's wide open. `pan` is in pixels.
pub type Peel {
  pub readonly tree: Int,
  pub readonly is_closing: Bool = false,
  progress: F32 = 0,
  zoom: F32 = 1,
  pan: Vec2 = Vec2.zero(),
}

pub fn Peel.new(tree: Int) -> Peel { Peel { tree } }

pub fn Peel.close(edit self) { @is_closing = true }

pub fn Peel.is_put_back(self) -> Bool { @is_closing and @progress == 0 }

pub fn Peel.advance(edit self, seconds: F32) {
  @progress = saturate(@progress + seconds / seconds_to_open * if @is_closing { -2.5 } else { 1 })
}

// First the log is lifted, and then its bark is rolled back. Both of these run from 0 to 1.
pub fn Peel.lift(self) -> F32 { smoothstep(0, 0.42, @progress) }

pub fn Peel.opening(self) -> F32 { smoothstep(0.36, 1, @progress) }

fn middle_of(window: Vec2) -> Vec2 { (window + vec2(0, top_margin - bottom_margin)) / 2 }

// It's as large as will fit, and stands on end in a tall window.
fn fit(window: Vec2) -> (F32, F32) {
  room = (window - vec2(16, top_margin + bottom_margin)).max(vec2(50, 50))
  lying = min(room.x / outer_size.x, room.y / outer_size.y)
  standing = min(room.y / outer_size.x, room.x / outer_size.y)
  if standing > lying { (pi / 2, standing) } else { (0, lying) }
}

// However the window changes, no edge of the log comes farther in than it is with no zoom.
fn Peel.pan_in(self, window: Vec2) -> Vec2 {
  (angle, scale) = fit(window)
  limit = outer_size.rotate(direction(angle)).map(F32.abs) * (scale * (@zoom - 1) / 2)
  @pan.min(limit).max(limit * -1)
}

// `log` is the two ends of the log on the floor, and `radius` is how thick it is there.
pub fn Peel.plate(self, window: Vec2, log: (Vec2, Vec2), radius: F32) -> Plate {
  span = if log.1.x > log.0.x { log.1 - log.0 } else { log.0 - log.1 }
  (angle, scale) = fit(window)
  heading = direction(mix(span.y.atan2(span.x), angle, @lift()))
  Plate {
    center: log.0.mix(log.1, 0.5).mix(middle_of(window) + @pan_in(window), @lift()),
    along: heading * mix(span.length() / outer_size.x, scale * @zoom, @lift()),
    around: heading.perpendicular() * mix(radius * 2 / sheet_size.y, scale * @zoom, @lift()),
  }
}

// This zooms and pans as `Camera.shift` does.
pub fn Peel.shift(edit self, window: Vec2, at: Vec2, by: Vec2, scale: F32) {
  zoom = clamp(@zoom * scale, 1, most_zoom)
  from_middle = at - middle_of(window)
  @pan = from_middle - (from_middle - by - @pan_in(window)) * (zoom / @zoom)
  @zoom = zoom
}
