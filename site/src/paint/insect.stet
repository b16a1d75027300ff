// How a beetle looks: a spark from afar, and a small brown cylinder with wings from close up.
import shading { Quad, Rgb, Rgba, Vec2, abs, exp, mix, rgb, saturate, sin, smoothstep, vec2 }
import ../life/beetle { Beetle }
import ../life/ground
import ./light { Light }
import ./plumes { crowding_color, invitation_color }
import ./shapes { coverage, inside_oval, inside_stroke, over }

// `size` is half of its length, and `glow` is the color of its wings, which tells its mood.
pub data Insect { at: Vec2, facing: Vec2, size: F32, glow: Rgb, phase: F32 }

// `progress` is how far the clock has got from the last tick toward the next.
pub fn Insect.of(beetle: Beetle, progress: F32) -> Insect {
  (was, at) = (ground.to_picture(beetle.was), ground.to_picture(beetle.at))
  Insect {
    at: was.mix(at, progress),
    facing: if beetle.hole is none {
      (at - was).normalize() else beetle.heading
    } else {
      beetle.heading
    },
    size: (0.125 + 0.015 * F32(beetle.vigor)) * ground.scale_at(beetle.at.xy()),
    glow: glow_of(beetle),
    phase: F32(beetle.tag % 97),
  }
}

fn glow_of(beetle: Beetle) -> Rgb {
  if beetle.is_tired() {
    return rgb(0.2, 0.16, 0.14) * saturate(1 + F32(beetle.energy) / 20)
  }

  keen = rgb(0.42, 0.34, 0.17).mix(invitation_color * 1.7, beetle.excitement)
  keen.mix((crowding_color + 0.15) * 2, saturate(F32(beetle.spurned) / 30))
}

pub fn Insect.quad(self, light: Light) -> Quad {
  reach = @size * 2 + light.pixel
  Quad {
    center: @at - @facing * (reach * 0.8),
    across: @facing * (reach * 1.8),
    down: @facing.perpendicular() * reach,
  }
}

// A point in its own terms, where x runs from -1 at its tail to 1 at its head.
fn Insect.local(self, at: Vec2) -> Vec2 {
  vec2((at - @at).dot(@facing), @facing.cross(at - @at)) / @size
}

pub fn Insect.flying_at(self, at: Vec2, light: Light) -> Rgba {
  (spot, pixel) = (@local(at), light.pixel / @size)
  beat = sin(light.time * 47 + @phase)
  side = vec2(spot.x, abs(spot.y))
  wings = coverage(inside_stroke(side, vec2(0.2, 0.4), vec2(beat * 0.35 - 0.4, 1.45), 0.34), pixel)
  trail = smoothstep(-5, 0, spot.x) * smoothstep(0.5, -1, spot.x) * exp(-spot.y * spot.y * 2)
  glint = 1 + sin(light.time * 3 + @phase * 5) * 0.35

  // From afar its dark body would only dim the spark.
  closeness = smoothstep(0.9, 0.3, pixel)
  halo = smoothstep(1.7, 0, spot.length()) * (1 - closeness * 0.7)
  shine = @glow * ((wings * mix(0.2, 0.55, closeness) + halo + trail * 0.22) * glint)
  over(body_at(spot, pixel) * closeness, shine.with_alpha(0))
}

pub fn Insect.perched_at(self, at: Vec2, light: Light) -> Rgba {
  spot = @local(at) + vec2(sin(light.time * 9 + @phase) * 0.12, 0)
  body_at(spot, light.pixel / @size)
}

// A beetle from above, in the terms of `local`. The color is premultiplied.
pub fn body_at(spot: Vec2, pixel: F32) -> Rgba {
  side = vec2(spot.x, abs(spot.y))
  legs = max(
    inside_stroke(side, vec2(0.45, 0.3), vec2(0.75, 0.62), 0.05),
    max(
      inside_stroke(side, vec2(0.05, 0.3), vec2(0.05, 0.7), 0.05),
      inside_stroke(side, vec2(-0.3, 0.3), vec2(-0.6, 0.66), 0.05),
    ),
  )
  feelers = inside_stroke(side, vec2(0.9, 0.1), vec2(1.12, 0.32), 0.05)
  wing_cases = inside_stroke(spot, vec2(-0.58, 0), vec2(-0.1, 0), 0.42)
  shield = inside_oval(spot - vec2(0.5, 0), vec2(0.48, 0.4))

  grooves = 0.8 + 0.2 * sin(spot.y * 45) - smoothstep(0.05, 0, side.y) * 0.5
  shell = if shield > wing_cases {
    rgb(0.03, 0.012, 0.007)
  } else {
    rgb(0.12, 0.032, 0.01) * grooves
  }

  sheen = rgb(0.5, 0.3, 0.16) * smoothstep(0.2, 0.45, max(shield, wing_cases))
    * exp(-(spot.y + 0.14).powi(2) * 90)
  over(
    (shell + sheen).opaque() * coverage(max(shield, wing_cases), pixel),
    rgb(0.06, 0.025, 0.01).opaque() * coverage(max(legs, feelers), pixel),
  )
}
