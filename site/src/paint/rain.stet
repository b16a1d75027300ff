// Falling water.
import shading { Rgb, Vec2, abs, floor, fract, random, rgb, smoothstep, vec2 }
import ./light { Light }

pub const drop_color: Rgb = rgb(0.35, 0.55, 0.8)

// How bright the streaks are at a point, from 0 to 1. Each lane has its own drops, and `density` is
// the share of the lanes that are in use.
pub fn streaks_at(at: Vec2, density: F32, light: Light) -> F32 {
  lanes = (at.x - at.y * light.weather.wind.x * 0.12) * 1.5
  lane = floor(lanes).to_int_clamped(-999, 999) + 1000
  fallen = (at.y - light.time * (55 + random(lane) * 30)) / 24 + random(lane + 3000)
  streak = smoothstep(0.86, 1, fract(fallen)) * light.coverage(0.04 - abs(fract(lanes) - 0.5) / 1.5)
  streak * smoothstep(0, 0.1, density - random(lane + 6000))
}
