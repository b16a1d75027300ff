// The weather goes round from fair days through a drought to rain, and the time alone decides it.
import shading { Vec2, direction, modulo, sin, smoothstep }

const cycle_seconds: F32 = 210

pub table Spell | label: Str {
  fair          | "Fair"
  drought       | "Drought"
  rain          | "Rain"
}

// `drought` and `rain` run from 0 to 1, and `wind` is in ground units a second.
pub data Weather { drought: F32 = 0, rain: F32 = 0, wind: Vec2 = Vec2.zero() }

pub fn Weather.at(time: F32) -> Weather {
  phase = modulo(time, cycle_seconds)
  Weather {
    drought: smoothstep(80, 100, phase) * smoothstep(170, 158, phase),
    rain: smoothstep(166, 174, phase) * smoothstep(202, 192, phase),
    wind: direction(time * 0.019 + sin(time * 0.05) * 0.6) * (1.1 + sin(time * 0.13) * 0.4),
  }
}

pub fn Weather.spell(self) -> Spell {
  if @rain > 0.3 { :rain } else if @drought > 0.5 { :drought } else { :fair }
}

// How moist the soil would end up if this weather went on.
pub fn Weather.wetness(self) -> F32 { 0.5 - 0.32 * @drought + 0.5 * @rain }
