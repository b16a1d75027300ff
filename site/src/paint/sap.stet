// Resin as the viewer sees it: the beads where beetles were flushed out, and a gauge of what's
// left.
import shading { Quad, Rgba, Vec2, exp, rgb, smoothstep, vec2 }
import ../life/ground
import ../life/tree { Tree }
import ../rules/resin { most_units }
import ./light { Light }
import ./shapes { inside_stroke, over }

// Beads last this long after their tree has died.
pub const bead_seconds: F32 = 35

// A bead dulls once its tree has died, as `freshness` goes from 1 to 0.
pub data Bead { at: Vec2, radius: F32, freshness: F32 }

pub fn Bead.of(tree: Tree, spot: Vec2) -> Bead {
  Bead {
    at: ground.to_picture(tree.place_on_trunk(spot)),
    radius: tree.height() * 0.0075,
    freshness: smoothstep(bead_seconds, 0, tree.seconds_dead()),
  }
}

pub fn Bead.quad(self) -> Quad { Quad.square(@at + vec2(0, @radius), @radius * 3) }

pub fn Bead.color_at(self, at: Vec2, light: Light) -> Rgba {
  spot = (at - @at) / @radius
  drip = max(1 - spot.length(), inside_stroke(spot, Vec2.zero(), vec2(0, 2.6), 0.4))
  gleam = exp((spot + 0.35).length_squared() * -6)
  color = rgb(0.5, 0.3, 0.09) + rgb(0.9, 0.85, 0.6) * gleam
  color.opaque() * (light.coverage(drip * @radius) * @freshness)
}

const gauge_reach: F32 = 3.6

// `level` runs from 0 to 1, where 1 is the most resin that any tree can hold.
pub data Gauge { at: Vec2, level: F32, opacity: F32 }

pub fn Gauge.of(tree: Tree, opacity: F32) -> Gauge {
  Gauge {
    at: ground.to_picture(tree.place_on_trunk(Vec2.zero())) + vec2(0, 1.8),
    level: F32(tree.resin.units) / F32(most_units),
    opacity,
  }
}

pub fn Gauge.quad(self) -> Quad { Quad.rectangle(@at, vec2(gauge_reach * 2 + 2, 2), 0) }

pub fn Gauge.color_at(self, at: Vec2, light: Light) -> Rgba {
  spot = at - @at
  inside = inside_stroke(spot, vec2(-gauge_reach, 0), vec2(gauge_reach, 0), 0.3)
  full_to = (@level * 2 - 1) * (gauge_reach + 0.3)
  resin = rgb(2, 0.15, 0.06).mix(rgb(1.9, 1.25, 0.25), smoothstep(0.1, 0.3, @level))
  over(
    resin.opaque() * light.coverage(min(inside, full_to - spot.x)),
    rgb(0.01, 0.01, 0.01).opaque() * (light.coverage(inside + 0.18) * 0.85),
  ) * @opacity
}
