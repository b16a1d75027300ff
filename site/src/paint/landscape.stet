// The sky, the ridges and the forest floor.
import shading { Rgb, Vec2, abs, exp, floor, fract, mix, noise, random, rgb, smoothstep, vec2 }
import ./light { Light, in_weather }

const sun_at: Vec2 = vec2(68, -23.5)
const ridge_count = 4

pub fn color_at(at: Vec2, light: Light) -> Rgb {
  horizon = -3.5 + noise(vec2(at.x * 0.03, 0)) * 2.5
  if at.y > horizon + 2 { return floor_at(at, light) }
  distance_at(at, light).mix(floor_at(at, light), smoothstep(-2, 2, at.y - horizon))
}

fn glare(at: Vec2) -> F32 { exp(-((at - sun_at) * vec2(0.55, 1)).length() / 13) }

fn sky_at(at: Vec2, light: Light) -> Rgb {
  high =
    in_weather(light.weather, rgb(0.05, 0.13, 0.26), rgb(0.2, 0.13, 0.2), rgb(0.04, 0.07, 0.12))
  low = in_weather(light.weather, rgb(0.85, 0.5, 0.32), rgb(1.1, 0.46, 0.16), rgb(0.2, 0.27, 0.34))
  disc = light.coverage(3 - (at - sun_at).length()) * (1 - light.weather.rain)
  clear = high.mix(low, smoothstep(-46, -16, at.y)) + light.sun * (glare(at) * 0.45 + disc * 2)

  drift = vec2(at.x * 0.022 - light.time * 0.012, at.y * 0.3)
  billows = noise(drift) * 0.6 + noise(drift * 2.7) * 0.28 + noise(drift * vec2(9, 5)) * 0.12
  cover = billows + light.weather.rain * 0.25 - light.weather.drought * 0.12
  cloud = (high + low) * 0.4 + light.sun * (glare(at) * 0.7 + smoothstep(0.7, 0.5, cover) * 0.1)
  clear.mix(cloud, smoothstep(0.52, 0.66, cover) * 0.8)
}

// Each ridge is darker than the one behind it, and has mist at its foot.
fn distance_at(at: Vec2, light: Light) -> Rgb {
  var color = sky_at(at, light)
  mist = light.haze * 1.15 + light.sun * (glare(at) * 0.22)
  for ridge in 0..ridge_count {
    nearness = F32(ridge) / F32(ridge_count - 1)
    below = at.y - skyline(at.x, nearness)
    slope = (light.haze * rgb(1.25, 1.0, 1.2)).mix(light.haze * rgb(0.42, 0.55, 0.6), nearness)
    lit = (slope + light.sun * (glare(at) * mix(0.25, 0.06, nearness)))
    color = color.mix(lit.mix(mist, smoothstep(0, 11, below) * 0.8), light.coverage(below))
  }

  color
}

// The nearer ridges are toothed with treetops.
fn skyline(x: F32, nearness: F32) -> F32 {
  hills = noise(vec2(x * 0.021 + nearness * 31, nearness * 9)) * mix(13, 4, nearness)
  crags = noise(vec2(x * 0.09, nearness * 5)) * mix(3.5, 1, nearness)
  tooth = x / mix(0.3, 1.5, nearness)
  treetop = (1 - abs(fract(tooth) * 2 - 1)) * (0.4 + random(floor(tooth).to_int_clamped(-99, 999)))
  mix(-13, -3, nearness) - hills - crags - treetop * nearness * 2.6
}

fn floor_at(at: Vec2, light: Light) -> Rgb {
  // Details are finer toward the horizon.
  spot = vec2((at.x - 100) * 190, at.y * 560) / (at.y + 150)
  fine = noise(spot * vec2(3.4, 1.7))
  clumps = noise(spot * 0.3) * 0.45 + noise(spot * 0.9) * 0.3 + fine * 0.25
  patches = noise(spot * 0.055 + 7) * 0.7 + clumps * 0.3

  green = rgb(0.016, 0.055, 0.04).mix(rgb(0.05, 0.105, 0.04), smoothstep(0.3, 0.75, clumps))
  moss = green.mix(rgb(0.095, 0.085, 0.035), light.weather.drought * clumps)
  litter = rgb(0.05, 0.04, 0.032) * (0.65 + fine * 0.7)
  color = moss.mix(litter, smoothstep(0.56, 0.66, patches) * 0.85)
  light.shade(color, (0.15 + light.sunshine(at)) * (0.25 + clumps * 0.4), at.y)
}
