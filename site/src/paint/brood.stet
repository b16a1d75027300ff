// The occupants of a peeled log, each at the end of its own tunnel.
import shading { Rgb, Rgba, Vec2, mix, rgb, sin, smoothstep, vec2 }
import ../life/gallery { Gallery, Stage }
import ./insect { body_at }
import ./shapes { coverage, inside_oval, inside_stroke, over }

const ivory: Rgb = rgb(1, 0.94, 0.78)
const slate: Rgb = rgb(0.17, 0.19, 0.27)

pub data Inmate { stage: Stage, at: Vec2, facing: Vec2, growth: F32, phase: F32 }

pub fn Inmate.all(gallery: Gallery) -> List<Inmate> {
  // Each occupant is shown once, as what it is, where it is, and as large as its meals make it.
  claim result.size == gallery.occupants.size
  claim every number, one in gallery.occupants {
    shown = result[number]
    shown.stage == one.stage
      and identical((shown.at, shown.facing), (one.at, one.facing))
      and shown.growth == gallery.growth(number)
  }

  List.filled_by(gallery.occupants.size, number => {
    one = gallery.occupants[number]
    Inmate {
      stage: one.stage,
      at: one.at,
      facing: one.facing,
      growth: gallery.growth(number),
      phase: F32(number),
    }
  })
}

// `at` and `pixel` are in patches, and the color is premultiplied.
pub fn Inmate.color_at(self, at: Vec2, pixel: F32, time: F32) -> Rgba {
  spot = vec2((at - @at).dot(@facing), @facing.cross(at - @at))
  wriggle = sin(time * 6 + @phase + spot.x * 2.5)
  match @stage {
    :laying => mother_at(spot + vec2(0.8 + sin(time * 9 + @phase) * 0.1, 0), pixel)
    :spent => mother_at(spot + vec2(0.8, 0), pixel)
    :egg => plump(ivory, inside_oval(spot, vec2(0.46, 0.38)), 0.38, pixel)
    :feeding => larva_at(spot + vec2(0, wriggle * 0.08), mix(0.3, 0.62, @growth), pixel)
    :pupa => pupa_at(spot, pixel)
    :flown => exit_hole_at(spot, pixel)
    :starved => rgb(0.3, 0.27, 0.25).opaque() * coverage(inside_oval(spot, vec2(0.4, 0.2)), pixel)
    :killed_egg => husk(inside_oval(spot, vec2(0.46, 0.3)), spot, pixel)
    :killed_larva => dead_larva_at(spot, mix(0.3, 0.62, @growth), pixel)
    :killed_pupa => husk(inside_oval(spot + vec2(0.3, 0), vec2(1.2, 0.58)), spot, pixel)
  }
}

// The killed are wrinkled and slate gray, and lie still.
fn husk(inside: F32, spot: Vec2, pixel: F32) -> Rgba {
  (slate * (0.85 + 0.15 * sin(spot.x * 14))).opaque() * coverage(inside, pixel)
}

// It has shrunk and curled, but stays within the room that it took up alive.
fn dead_larva_at(spot: Vec2, radius: F32, pixel: F32) -> Rgba {
  curled = spot - vec2(0, (spot.x + radius).powi(2) * 0.25 / radius - radius * 0.2)
  husk(inside_stroke(curled, vec2(-radius * 2, 0), Vec2.zero(), radius * 0.75), spot, pixel)
}

// A rounded body, which is brightest along its back.
fn plump(color: Rgb, inside: F32, radius: F32, pixel: F32) -> Rgba {
  (color * mix(0.55, 1, smoothstep(0, radius * 0.8, inside))).opaque() * coverage(inside, pixel)
}

// She's shown redder than she is outside, so that she stands out from her dark corridor.
fn mother_at(spot: Vec2, pixel: F32) -> Rgba {
  body = body_at(spot / 2, pixel / 2)
  (body.rgb() * rgb(3.4, 2.6, 2)).with_alpha(body.a)
}

fn larva_at(spot: Vec2, radius: F32, pixel: F32) -> Rgba {
  body = inside_stroke(spot, vec2(-radius * 2.2, 0), vec2(-radius * 0.4, 0), radius)
  rings = 0.9 + 0.1 * sin(spot.x / radius * 9)
  head = radius * 0.62 - (spot - vec2(radius * 0.45, 0)).length()
  over(
    plump(rgb(0.75, 0.26, 0.04), head, radius * 0.6, pixel),
    plump(ivory * rings, body, radius, pixel),
  )
}

// A pupa is a pale ghost of the beetle that it will be.
fn pupa_at(spot: Vec2, pixel: F32) -> Rgba {
  body = inside_oval(spot + vec2(0.3, 0), vec2(1.25, 0.72))
  folds = smoothstep(0.6, 1, sin((spot.x + spot.y.abs() * 1.2) * 7)) * smoothstep(0.4, 0, spot.x)
  plump(rgb(1, 0.72, 0.3) * (1 - folds * 0.3), body, 0.7, pixel)
}

fn exit_hole_at(spot: Vec2, pixel: F32) -> Rgba {
  rgb(0.008, 0.004, 0.003).opaque() * coverage(0.7 - spot.length(), pixel)
}
