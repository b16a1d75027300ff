// Falling water.
import shading { Quad, Rgb, Vec2, Vec3, abs, floor, fract, random, rgb, smoothstep, sqrt, vec2 }
import ../life/ground
import ../life/shower { Shower }
import ./light { Light }

pub const drop_color: Rgb = rgb(0.35, 0.55, 0.8)

// How bright the streaks are at a point, from 0 to 1. Each lane has its own drops, and `density` is
// the share of the lanes that are in use.
pub fn streaks_at(at: Vec2, density: F32, light: Light) -> F32 {
  lanes = (at.x - at.y * light.weather.wind.x * 0.12) * 1.5
  lane = floor(lanes).to_int_clamped(-999, 999) + 1000
  fallen = (at.y - light.time * (55 + random(lane) * 30)) / 24 + random(lane + 3000)
  streak = smoothstep(0.86, 1, fract(fallen)) * light.coverage(0.04 - abs(fract(lanes) - 0.5) / 1.5)
  streak * smoothstep(0, 0.1, density - random(lane + 6000))
}

const shower_height: F32 = 34

// A shower from the viewer's can, which falls on an oval of the floor.
pub data Pour { foot: Vec2, age: F32 }

pub fn Pour.of(falling: Shower) -> Pour {
  Pour { foot: ground.to_picture(Vec3.of(falling.at, 0)), age: falling.age }
}

pub fn Pour.quad(self) -> Quad {
  size = vec2(shower.reach * 2 + 2, shower_height + shower.reach * 2)
  Quad.rectangle(@foot - vec2(0, shower_height / 2), size, 0)
}

// The light that it adds: streaks in the air, and ripples where they land.
pub fn Pour.color_at(self, at: Vec2, light: Light) -> Rgb {
  spot = ground.from_picture(at - @foot) / shower.reach
  landing = sqrt(max(1 - spot.x * spot.x, 0))
  column = smoothstep(0, 0.5, landing) * smoothstep(0.3, -0.3, spot.y - landing * 0.6)
    * smoothstep(-shower_height, -shower_height / 2, at.y - @foot.y)
  streaks = streaks_at(at, 2, light) + streaks_at(at + vec2(40.3, 9), 2, light)
  ripples = smoothstep(0.8, 1, fract(spot.length() * 3 - @age * 1.2))
  puddle = smoothstep(1, 0.9, spot.length()) * (0.1 + ripples * 0.16)
  drop_color * (((streaks * 1.5 + 0.05) * column + puddle) * smoothstep(shower.duration, 3.5, @age))
}
