// What the tests of a world share with those of the page, which keep a twin of the page's world.
import shading { Vec2 }
import ./life/gallery { Gallery }
import ./life/tree { Tree }
import ./peel { Plate }
import ./picking { point_on }
import ./world { Request, World }

pub fn count_living(world: World) -> Int {
  world.forest.stand.trees.count((_, tree) => tree.is_alive())
}

// ## Touching a tree

// Where the window shows a tree's trunk, this far from its foot to its tip.
pub fn pixel_of(world: World, tree: Tree, along: F32) -> Vec2 {
  world.camera.to_window(point_on(tree, along))
}

// A tree, and a pixel at which a touch finds it.
pub data Target { tree: Tree, pixel: Vec2 }

// The trees that pass this test and can be touched this far up, in the order that they came up.
pub fn targets(world: World, along: F32, is_so: fn(Tree) -> Bool) -> List<Target> {
  world.forest.stand.trees.values()
    .filter(tree => is_so(tree) and world.tree_at(point_on(tree, along)) == tree.id)
    .map(tree => Target { tree, pixel: pixel_of(world, tree, along) })
}

// ## Peeling a log

pub fn gallery_on_show(world: World) -> Gallery {
  log = world.forest.stand.trees[world.peel?.tree else panic("a log is open")]
  log.gallery else panic("beetles found it")
}

pub fn plate_on_show(world: World) -> Plate { world.plate() else panic("a log is open") }

// Asks for a log, and waits with the forest paused until it's wide open.
pub fn peel_log(edit world: World, request: Request = :next_log) {
  _ = world.handle(request)
  world.advance(2, 0)
}
