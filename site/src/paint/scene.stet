// Draws the forest, from far to near.
import gpu
import graphics { RenderPass, Texture }
import shading { Quad, Rgba, Vec2, rgb, smoothstep, white }
import ../life/forest { Forest }
import ../life/tree { Tree }
import ./insect { Insect }
import ./landscape
import ./light { Light }
import ./plumes
import ./rain { Pour }
import ./sap { Bead, Gauge, bead_seconds }
import ./spruce { Spruce }
import ./undergrowth { Plant, fireweed_by }

// Anything that stands on the floor or clings to a trunk. These hide one another, so they're sorted
// and drawn together.
type Figure = spruce(Spruce) | plant(Plant) | bead(Bead) | borer(Insect)

fn Figure.quad(self, light: Light) -> Quad {
  match self {
    :spruce(spruce) => spruce.quad()
    :plant(plant) => plant.quad()
    :bead(bead) => bead.quad()
    :borer(insect) => insect.quad(light)
  }
}

fn Figure.color_at(self, at: Vec2, light: Light) -> Rgba {
  match self {
    :spruce(spruce) => spruce.color_at(at, light)
    :plant(plant) => plant.color_at(at, light)
    :bead(bead) => bead.color_at(at, light)
    :borer(insect) => insect.perched_at(at, light)
  }
}

// Each figure comes with how near it is to the viewer.
pub type Scene {
  figures: List<(F32, Figure)> = [],
  spruces: List<Spruce> = [],
  fliers: List<Insect> = [],
  gauges: List<Gauge> = [],
  pours: List<Pour> = [],
}

// `progress` is how far the clock has got from the forest's last tick toward its next. The
// `picked` tree is lit up.
pub fn Scene.of(forest: Forest, plants: [Plant], progress: F32, picked: Int?) -> Scene {
  var scene = Scene { pours: forest.showers.map(Pour.of) }, borers = Map<Int, List<Insect>>()
  for beetle in forest.swarm.beetles {
    match beetle.hole {
      some(hole) => borers.get_or_insert(hole.tree, []).push(Insect.of(beetle, progress))
      none => scene.fliers.push(Insect.of(beetle, progress))
    }
  }

  for id, tree in forest.stand.trees { scene.add_tree(tree, borers.get(id) else [], picked == id) }
  scene.add_plants(plants)
  scene.figures.sort_by(figure => figure.0)
  scene
}

fn Scene.add_plants(edit self, plants: [Plant]) {
  for plant in plants { @figures.push((plant.foot.y, :plant(plant))) }
}

fn Scene.add_tree(edit self, tree: Tree, borers: [Insect], is_picked: Bool) {
  spruce = Spruce.of(tree, is_picked)
  @spruces.push(spruce)
  @figures.push((spruce.foot.y, :spruce(spruce)))
  @add_plants(fireweed_by(tree))
  if tree.seconds_dead() < bead_seconds and not tree.is_stripped() {
    for spot in tree.pitch_tubes { @figures.push((spruce.foot.y, :bead(Bead.of(tree, spot)))) }
  }

  for insect in borers { @figures.push((spruce.foot.y, :borer(insect))) }
  opacity = if is_picked { 1 } else { smoothstep(2, 7, F32(borers.size)) }
  if tree.is_alive() and opacity > 0 { @gauges.push(Gauge.of(tree, opacity)) }
}

pub fn Scene.draw(self, edit pass: RenderPass, air: Texture, light: Light) {
  pass.fill(pixel => landscape.color_at(pixel.position_2d(), light))
  @draw_shadows(edit pass, light)
  pass.fill_with_alpha(:add, pixel => plumes.pool_at(air, pixel.position_2d(), light).opaque())
  pass.draw_quads(
    gpu.Buffer.of(@figures.map(figure => figure.1)),
    :premultiplied,
    figure => figure.quad(light),
    (pixel, figure) => figure.color_at(pixel.position_2d(), light),
  )
  pass.fill_with_alpha(:add, pixel => {
    streaks = rain.streaks_at(pixel.position_2d(), light.weather.rain, light)
    (plumes.wisps_at(air, pixel.position_2d(), light) + rain.drop_color * (streaks * 0.5)).opaque()
  })

  pass.draw_quads(
    gpu.Buffer.of(@fliers),
    :premultiplied,
    insect => insect.quad(light),
    (pixel, insect) => insect.flying_at(pixel.position_2d(), light),
  )
  pass.draw_quads(
    gpu.Buffer.of(@pours),
    :add,
    pour => pour.quad(),
    (pixel, pour) => pour.color_at(pixel.position_2d(), light).opaque(),
  )
  pass.draw_quads(
    gpu.Buffer.of(@gauges),
    :premultiplied,
    gauge => gauge.quad(),
    (pixel, gauge) => gauge.color_at(pixel.position_2d(), light),
  )
}

fn Scene.draw_shadows(self, edit pass: RenderPass, light: Light) {
  pass.draw_quads(
    gpu.Buffer.of(@spruces),
    :multiply,
    spruce => spruce.shadow_quad(),
    (pixel, spruce) => {
      strength = smoothstep(-8, 22, spruce.foot.y) * (1 - light.weather.rain * 0.6)
      white.mix(rgb(0.36, 0.48, 0.62), spruce.shadow_at(pixel.uv) * strength).opaque()
    },
  )
}
