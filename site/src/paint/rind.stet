// The outside of a log that's being peeled. Its bark splits down the middle, and each half rolls up
// as it's pulled back. Places are in patches, and colors are premultiplied.
import shading { Rgb, Rgba, Vec2, abs, floor, fract, noise, random, rgb, rgba, saturate }
import shading { smoothstep, sqrt, vec2 }
import ../life/tunnels { sheet_size }
import ./shapes { coverage, over }

// `opening` is how far the bark has been rolled back, from 0 to 1. `pixel` is the size of one.
pub data Rind { opening: F32, seed: F32, pixel: F32 }

// How far a spot is from the log's middle line, where its edges are -1 and 1.
pub fn around(spot: Vec2) -> F32 { (spot.y * 2 - sheet_size.y) / (sheet_size.y + 6) }

// How far a cylinder stands out toward the viewer, this far across it.
pub fn bulge(across: F32) -> F32 { sqrt(max(1 - across * across, 0)) }

fn past_sheet(spot: Vec2) -> F32 { abs(spot.x - sheet_size.x / 2) - sheet_size.x / 2 }

// How far a spot is inside the log's outline, whose ends are rounded.
pub fn inside_log(spot: Vec2) -> F32 {
  ends = 3 + bulge(around(spot)) * 6 + noise(vec2(spot.y * 0.4, 0)) - past_sheet(spot)
  min(ends, (1 - abs(around(spot))) * sheet_size.y / 2)
}

pub fn Rind.color_at(self, spot: Vec2) -> Rgba {
  side: F32 = if spot.y < sheet_size.y / 2 { -1 } else { 1 }
  ragged =
    noise(vec2(spot.x * 0.04, side * 5 + @seed)) * 1.8 + noise(vec2(spot.x * 0.5, side)) * 0.4
  past_roll = abs(spot.y - sheet_size.y / 2) - (sheet_size.y / 2 + 4.4 + ragged) * @opening
  radius = 0.01 + 4.6 * sqrt(@opening)
  over(@roll_at(spot, past_roll / radius * side, radius), @unpeeled_at(spot, past_roll, radius))
}

// The bark that's still on the log, which always includes a collar at each end, and its shadow.
fn Rind.unpeeled_at(self, spot: Vec2, past_roll: F32, radius: F32) -> Rgba {
  collar = past_sheet(spot) - bulge(around(spot)) * 2 + noise(spot * vec2(0.01, 0.35)) * 1.8 - 0.5
  bark = plates_at(spot + @seed) * (0.2 + 0.95 * bulge(around(spot)) - around(spot) * 0.25)
  shadow = rgba(0, 0, 0, smoothstep(-5, 0, max(past_roll + radius, collar * 2.5)) * 0.6)
  over(bark.opaque() * coverage(max(past_roll, collar) + @pixel, @pixel), shadow)
    * coverage(inside_log(spot), @pixel)
}

// A roll shows the bark's smooth, rusty inner side. `across` runs from -1 at its top to 1.
fn Rind.roll_at(self, spot: Vec2, across: F32, radius: F32) -> Rgba {
  fibers = noise(vec2(spot.x * 0.04, across * 9)) * 0.7 + noise(spot * vec2(0.3, 4)) * 0.3
  lit = bulge(across) * 0.75 + 0.2 - across * 0.25
  color = rgb(0.1, 0.028, 0.01).mix(rgb(0.38, 0.14, 0.045), fibers) * (lit * lit)
  inside = min((1 - abs(across)) * radius, bulge(across) * 2 + 1 - past_sheet(spot))
  color.opaque() * (coverage(inside, @pixel) * saturate(@opening * 30))
}

// Long plates of bark, laid like crooked bricks, with dark furrows between them.
fn plates_at(spot: Vec2) -> Rgb {
  y = spot.y / 5 + noise(spot * vec2(0.05, 0.12)) * 1.6 + noise(spot * vec2(0.4, 0.6)) * 0.18
  row = floor(y).to_int_clamped(-99, 99) + 99
  x = spot.x / 19 + random(row) * 7 + noise(spot * 0.5) * 0.16
  inside = min((0.5 - abs(fract(y) - 0.5)) * 5, (0.5 - abs(fract(x) - 0.5)) * 19)
  tone =
    random(row * 100 + floor(x).to_int_clamped(-9, 90)) * 0.45 + noise(spot * vec2(0.5, 2.4)) * 0.35
  rgb(0.06, 0.028, 0.016).mix(rgb(0.26, 0.13, 0.07), tone + (1 - fract(y)) * 0.35)
    * (0.15 + 0.85 * smoothstep(0, 0.7, inside))
}
