// A peeled log: pale wood, the tunnels that are cut into it, and the bark rolled back on both
// sides, unless it's been stripped off.
import gpu
import graphics { Frame, RenderPass, Texture }
import shading { Camera2d, Quad, Rgb, Rgba, Vec2, mix, noise, rgb, rgba, saturate }
import shading { smoothstep, transparent, vec2 }
import ../life/gallery { Gallery }
import ../life/tunnels { sheet_size }
import ../peel { Plate, outer_size }
import ../rules/bark
import ./brood { Inmate }
import ./rind { Rind, around, bulge, inside_log }
import ./shapes { coverage, inside_stroke }

const texels_a_patch = 6

// The map of the tunnels reaches this many patches past their walls.
const map_reach: F32 = 1.5

// `is_corridor` and `is_picked` are 0 or 1.
data Groove { from: Vec2, to: Vec2, radius: F32, is_corridor: F32, is_picked: F32 }

fn Groove.all(gallery: Gallery, picked: Int?) -> List<Groove> {
  // There's a groove for each cut and for nothing else, in its place and at its width.
  claim result.size == gallery.tunnels.cuts.size
  claim every number, cut in gallery.tunnels.cuts {
    groove = result[number]
    identical((groove.from, groove.to, groove.radius), (cut.from, cut.to, cut.radius))
      and (groove.is_corridor == 1) == (cut.part is :chamber | :corridor)
      and (groove.is_picked == 1) == (picked == cut.eater)
  }

  gallery.tunnels.cuts.map(cut => Groove {
    from: cut.from,
    to: cut.to,
    radius: cut.radius,
    is_corridor: if gallery.occupants[cut.eater].is_mother() { 1 } else { 0 },
    is_picked: if picked == cut.eater { 1 } else { 0 },
  })
}

// A map of how far inside a tunnel each spot is, which stays sharp however it's enlarged. Red is
// for any tunnel, green for a mother's corridor, and blue for the tunnel of the `picked` occupant.
pub fn map(edit frame: Frame, gallery: Gallery, picked: Int?) -> Texture {
  grooves = gpu.Buffer.of(Groove.all(gallery, picked))
  (width, height) = (bark.columns * texels_a_patch, bark.rows * texels_a_patch)
  frame.render_to_texture(width, height, transparent, (edit pass) => {
    pass.camera = Camera2d { top_left: Vec2.zero(), size: sheet_size }
    pass.draw_quads(
      grooves,
      :max,
      one => Quad.stroke(one.from, one.to, one.radius + map_reach),
      (pixel, one) => {
        depth = inside_stroke(pixel.position_2d(), one.from, one.to, one.radius + map_reach)
        rgba(depth, depth * one.is_corridor, depth * one.is_picked, 1)
      },
    )
  })
}

// `opening` is how far the bark has been rolled back, from 0 to 1. `pixel` is in patches.
pub data Engraving {
  plate: Plate,
  is_stripped: Bool,
  opening: F32,
  opacity: F32,
  seed: F32,
  pixel: F32,
  time: F32,
}

pub fn Engraving.draw(self, edit pass: RenderPass, gallery: Gallery, tunnels: Texture) {
  whole = gpu.Buffer.of([@plate.quad(sheet_size / 2, outer_size / 2 + 2)])
  pass.draw_quads(
    whole,
    :premultiplied,
    quad => quad,
    (pixel, _) => {
      @wood_at(@plate.to_sheet(pixel.position_2d()), tunnels) * (@opacity * @opacity)
    },
  )
  pass.draw_quads(
    gpu.Buffer.of(if @opening > 0 or @is_stripped { Inmate.all(gallery) } else { [] }),
    :premultiplied,
    inmate => @plate.quad(inmate.at, vec2(3.2, 3.2)),
    (pixel, inmate) => inmate.color_at(@plate.to_sheet(pixel.position_2d()), @pixel, @time)
      * (@opacity * @opacity),
  )
  if @is_stripped { return }
  pass.draw_quads(
    whole,
    :premultiplied,
    quad => quad,
    (pixel, _) => {
      Rind { opening: @opening, seed: @seed, pixel: @pixel }.color_at(
        @plate.to_sheet(pixel.position_2d())
      ) * @opacity
    },
  )
}

fn Engraving.wood_at(self, spot: Vec2, tunnels: Texture) -> Rgba {
  wander = noise(spot * vec2(0.018, 0.05) + @seed) * 7
  grain = noise(vec2(spot.x * 0.015, (spot.y + wander) * 0.7)) * 0.6
    + noise(vec2(spot.x * 0.12, (spot.y + wander) * 3.2)) * 0.4
  pale = rgb(0.46, 0.24, 0.085).mix(rgb(0.76, 0.5, 0.23), grain * 0.8 + wander * 0.04)
  roundness = 0.35 + 0.7 * bulge(around(spot)) - around(spot) * 0.07
  (@carve(pale, spot, tunnels) * roundness).opaque() * coverage(inside_log(spot) - 1, @pixel)
}

// The lamp is above and to the left, so each groove has a shadow on that side and a bright far lip.
fn Engraving.carve(self, wood: Rgb, spot: Vec2, tunnels: Texture) -> Rgb {
  is_on_sheet = ((spot - sheet_size / 2) / sheet_size).max_abs_component() < 0.5
  if not is_on_sheet { return wood }
  inside = tunnels.sample(spot / sheet_size).rgb() - map_reach
  toward_lamp = tunnels.sample((spot - vec2(0.2, 0.28)) / sheet_size).r - map_reach

  stained = wood.mix(wood * rgb(0.74, 0.56, 0.42), smoothstep(-map_reach, 0.3, inside.r))
  lip = stained * (1 + 0.5 * smoothstep(-0.15, 0.15, toward_lamp))

  // A mother sweeps her corridor clean, but a larva packs its tunnel with dust.
  dust = rgb(0.1, 0.03, 0.01).mix(rgb(0.26, 0.1, 0.03), noise(spot * 4))
  floor = dust.mix(rgb(0.11, 0.036, 0.014), saturate(inside.g * 4))
  shadowed = floor * mix(0.3, 1, smoothstep(-0.1, 0.5, toward_lamp))
  carved = lip.mix(shadowed, coverage(inside.r, @pixel))
  carved.mix(rgb(0.1, 0.55, 0.75), smoothstep(-0.7, -0.1, inside.b) * 0.85)
}
