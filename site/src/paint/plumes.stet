// The two scents made visible, as glowing pools with contour lines that travel outward.
import gpu
import graphics { Frame, Texture }
import shading {
  Rgb, Vec2, abs, black, floor, fract, ln, noise, rgb, smoothstep, transparent, vec2,
}
import ../life/ground
import ../life/scent { Air, Odor, columns, rows, to_uv }
import ./light { Light }

pub const invitation_color: Rgb = rgb(1, 0.42, 0.05)
pub const crowding_color: Rgb = rgb(0.25, 0.3, 1.25)

// A smooth map of the air. Red is the invitation and green the crowding, each as a logarithm.
pub fn map(edit frame: Frame, air: Air) -> Texture {
  cells = gpu.Buffer.of(air.cells)
  frame.render_to_texture(columns * 4, rows * 4, transparent, (edit pass) => pass.fill(pixel => {
    odor = blend(cells.items(), pixel.uv * vec2(F32(columns), F32(rows)))
    rgb(ln(1 + max(odor.invitation, 0) / 14), ln(1 + max(odor.crowding, 0) / 14), 0)
  }))
}

// A weighted mean of the nine nearest cells, whose contours have no corners.
fn blend(cells: [Odor], at: Vec2) -> Odor {
  var sum = Odor {}
  for down in -1..=1 {
    for across in -1..=1 {
      cell = at.map(floor) + vec2(F32(across), F32(down))
      index = cell.y.to_int_clamped(0, rows - 1) * columns + cell.x.to_int_clamped(0, columns - 1)
      sum += cells[index] * (weight(cell.x + 0.5 - at.x) * weight(cell.y + 0.5 - at.y))
    }
  }

  sum
}

fn weight(distance: F32) -> F32 {
  if abs(distance) < 0.5 { 0.75 - distance * distance } else { (1.5 - abs(distance)).powi(2) / 2 }
}

fn levels_at(map: Texture, at: Vec2) -> Vec2 {
  uv = to_uv(ground.from_picture(at))
  map.sample(uv).rg() * smoothstep(0.5, 0.42, (uv - 0.5).max_abs_component())
}

// It turns blue just where a beetle would be turned away.
fn tint(levels: Vec2) -> Rgb {
  invitation_color.mix(crowding_color, smoothstep(-0.15, 0.1, levels.y - levels.x))
}

// The light that the scents throw on the floor.
pub fn pool_at(map: Texture, at: Vec2, light: Light) -> Rgb {
  ripple = noise(at * vec2(0.16, 0.28) - light.weather.wind * 0.2 + vec2(0, light.time * 0.3)) - 0.5
  place = at + vec2(ripple * 1.2, ripple * 0.7 + 0.6)
  levels = levels_at(map, place)
  level = max(levels.x, levels.y)
  if level < 0.15 { return black }

  (right, below) = (levels_at(map, place + vec2(0.4, 0)), levels_at(map, place + vec2(0, 0.4)))
  slope = vec2(max(right.x, right.y) - level, max(below.x, below.y) - level).length() / 0.4
  from_line = abs(fract(level * 2 + light.time * 0.45) - 0.5) / 2 / max(slope, 0.01)
  line = light.coverage(0.05 - from_line) * smoothstep(0.5, 1.8, level)
  tint(levels) * (smoothstep(0.15, 4.5, level) * 0.22 + line * 0.36)
}

// The wisps that rise from those pools, in front of the trees.
pub fn wisps_at(map: Texture, at: Vec2, light: Light) -> Rgb {
  levels = levels_at(map, at + vec2(0, 4))
  level = max(levels.x, levels.y)
  if level < 0.8 { return black }

  curl = noise(at * 0.2 + vec2(0, light.time * 0.35))
  wisp = noise(at * vec2(0.45, 0.14) + vec2(curl * 2, light.time * 0.5))
  tint(levels) * (smoothstep(0.8, 4.5, level) * wisp * wisp * 0.24)
}
