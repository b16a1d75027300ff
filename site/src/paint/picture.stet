// Draws one frame: the forest, and in front of it the log that's being peeled.
import browser
import graphics { Frame, RenderPass, Texture }
import shading { Camera2d, Vec2, black, transparent }
import ../life/gallery { Gallery }
import ../life/pace { tick }
import ../world { World }
import ./engraving { Engraving }
import ./film
import ./plumes
import ./scene { Scene }

pub fn draw(world: World, canvas: HTMLCanvasElement) {
  // The tunnels and occupants that are drawn are those of the log that's open.
  claim before engraving.map(_, gallery, _) { is_in_open_log(gallery, world) }
  claim before Engraving.draw(_, _, gallery, _) { is_in_open_log(gallery, world) }
  claim if world.peel is not none { engraving.map called }

  var frame = Frame.new(canvas)
  sharp = draw_forest(edit frame, world)
  soft = film.blur(edit frame, sharp)
  match (world.peel, world.plate()) {
    (some(peel), some(plate)) => {
      tree = world.forest.stand.trees[peel.tree]
      log = Engraving {
        plate,
        is_stripped: tree.is_stripped(),
        opening: peel.opening(),
        opacity: min(peel.lift() * 12, 1),
        seed: F32(peel.tree % 50),
        pixel: world.camera.window.y / F32(frame.height) / plate.along.length(),
        time: world.time(),
      }

      gallery = tree.gallery else Gallery()
      tunnels = engraving.map(edit frame, gallery, world.occupant_under_pointer())
      frame.render_to_screen(black, (edit pass) => {
        fill_backdrop(edit pass, sharp, soft, peel.lift())
        pass.camera = Camera2d { top_left: Vec2.zero(), size: world.camera.window }
        log.draw(edit pass, gallery, tunnels)
      })
    }
    else => frame.render_to_screen(black, (edit pass) => fill_backdrop(edit pass, sharp, soft, 0))
  }
}

// A log that no beetle has tried has nothing in it.
spec fn is_in_open_log(gallery: Gallery, world: World) -> Bool {
  peel = world.peel else return false
  log = world.forest.stand.trees.get(peel.tree) else return false
  if log.gallery is some(own) {
    identical(gallery, own)
  } else {
    gallery.occupants.is_empty() and gallery.tunnels.cuts.is_empty()
  }
}

fn draw_forest(edit frame: Frame, world: World) -> Texture {
  view = world.camera.view()
  light = world.light(F32(frame.height))
  scene = Scene.of(world.forest, world.plants, world.unspent / tick, world.tree_under_pointer())
  air = plumes.map(edit frame, world.forest.air)
  frame.render_to_texture(frame.width, frame.height, transparent, (edit pass) => {
    pass.camera = view
    scene.draw(edit pass, air, light)
  })
}

// The forest dims and goes out of focus as `veil` goes from 0 to 1.
fn fill_backdrop(edit pass: RenderPass, sharp: Texture, soft: Texture, veil: F32) {
  pass.fill(pixel => {
    blurred = soft.sample(pixel.uv).rgb()
    film.develop(sharp.sample(pixel.uv).rgb().mix(blurred, veil), blurred, pixel.uv)
      * (1 - veil * 0.86)
  })
}
