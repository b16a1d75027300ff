import shading { Vec2 }
import test_tabs { BrowserTab, TestColor, css, open_blank_tab, open_tab, wait }
import ./life/ground
import ./life/tree { Tree }

with test_tabs

const width = 800
const height = 480

fn open_forest() -> BrowserTab {
  tab = open_blank_tab()
  tab.add_gpu()
  tab.resize(width, height)
  tab.visit("/")
  wait(50ms)
  tab
}

// The same world that the page opens with, which says where to look for things.
fn twin() -> World {
  var world = World(1)
  world.camera.resize(vec2(F32(width), F32(height)))
  world
}

fn color_at(tab: BrowserTab, pixel: Vec2) -> TestColor {
  tab.color_at(css("canvas"), F64(pixel.x), F64(pixel.y))
}

// Where the window shows a tree's trunk, this far from its foot to its tip.
fn pixel_of(world: World, tree: Tree, along: F32) -> Vec2 {
  world.camera.to_window(ground.to_picture(tree.place_on_trunk(vec2(0, along))))
}

fn nearest_grown_tree(world: World) -> Tree {
  grown = world.forest.stand.trees.values().filter(tree => tree.is_alive() and tree.growth == 1)
  grown.max_by(tree => tree.at.y) else panic("the forest opens with grown trees")
}

test "the forest has a warm sky, and trees with brown trunks and green crowns" {
  set_time_limit(120s)
  (tab, world) = (open_forest(), twin())
  sky = color_at(tab, vec2(60, 70))
  expect sky.r > 180 and sky.r > sky.b

  tree = nearest_grown_tree(world)
  trunk = color_at(tab, pixel_of(world, tree, 0.15))
  crown = color_at(tab, pixel_of(world, tree, 0.6))
  expect trunk.r > trunk.g and trunk.g > trunk.b
  expect crown.g > crown.r and crown.g > crown.b
}

test "a browser with no GPU is told what the page needs" {
  tab = open_tab("/")
  wait(50ms)
  expect tab.is_visible("This page needs WebGPU.")
}
