// Draws the forest, from far to near.
import gpu
import graphics { RenderPass }
import shading { rgb, smoothstep, white }
import ../life/forest { Forest }
import ./landscape
import ./light { Light }
import ./spruce { Spruce }

pub fn draw(edit pass: RenderPass, forest: Forest, light: Light) {
  spruces =
    gpu.Buffer.of(forest.stand.trees.map((_, tree) => Spruce.of(tree)).sorted_by(one => one.foot.y))
  pass.fill(pixel => landscape.color_at(pixel.position_2d(), light))
  pass.draw_quads(
    spruces,
    :multiply,
    spruce => spruce.shadow_quad(),
    (pixel, spruce) => {
      strength = smoothstep(-8, 22, spruce.foot.y) * (1 - light.weather.rain * 0.6)
      white.mix(rgb(0.36, 0.48, 0.62), spruce.shadow_at(pixel.uv) * strength).opaque()
    },
  )
  pass.draw_quads(
    spruces,
    :premultiplied,
    spruce => spruce.quad(),
    (pixel, spruce) => spruce.color_at(pixel.position_2d(), light),
  )
}
