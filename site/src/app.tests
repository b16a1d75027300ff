import shading { Vec2, Vec3 }
import test_tabs { BrowserTab, TestColor, css, open_blank_tab, open_tab, wait }
import ./life/ground
import ./life/scent { Odor }
import ./life/tree { Tree }
import ./picking { point_on, tree_at }

with test_tabs

const width = 800
const height = 480

fn open_forest() -> BrowserTab {
  tab = open_blank_tab()
  tab.add_gpu()
  tab.resize(width, height)
  tab.visit("/")
  wait(50ms)
  tab
}

// The same world that the page opens with, which says where to look for things.
fn twin() -> World {
  var world = World(1)
  world.camera.resize(vec2(F32(width), F32(height)))
  world
}

fn color_at(tab: BrowserTab, pixel: Vec2) -> TestColor {
  tab.color_at(css("canvas"), F64(pixel.x), F64(pixel.y))
}

// Where the window shows a tree's trunk, this far from its foot to its tip.
fn pixel_of(world: World, tree: Tree, along: F32) -> Vec2 {
  world.camera.to_window(point_on(tree, along))
}

fn nearest_grown_tree(world: World) -> Tree {
  grown = world.forest.stand.trees.values().filter(tree => tree.is_alive() and tree.growth == 1)
  grown.max_by(tree => tree.at.y) else panic("the forest opens with grown trees")
}

test "the forest has a warm sky, and trees with brown trunks and green crowns" {
  set_time_limit(120s)
  (tab, world) = (open_forest(), twin())
  sky = color_at(tab, vec2(60, 45))
  expect sky.r > 180 and sky.r > sky.b

  tree = nearest_grown_tree(world)
  trunk = color_at(tab, pixel_of(world, tree, 0.15))
  crown = color_at(tab, pixel_of(world, tree, 0.6))
  expect trunk.r > trunk.g and trunk.g > trunk.b
  expect crown.g > crown.r and crown.g > crown.b
}

test "a browser with no GPU is told what the page needs" {
  tab = open_tab("/")
  wait(50ms)
  expect tab.is_visible("This page needs WebGPU.")
}

// The pixel of bare floor, with no tree in front of it, where the air scores highest.
fn floor_where(world: World, score: fn(Odor) -> F32) -> Vec2 {
  spots = List.filled_by(100 * 60, k => vec2(F32(k % 100), F32(k / 100)) * 2)
  ranked = spots.sorted_by(at => -score(world.forest.air.smell(at)))
  points = ranked.map(at => ground.to_picture(Vec3.of(at, 0)))
  bare = points.first_where(point => tree_at(world.forest.stand, point) is none)
  world.camera.to_window(bare else panic("some of the floor is in sight"))
}

test "the floor glows amber by a tree that's under attack, and blue by one that's full" {
  set_time_limit(120s)
  (tab, world) = (open_forest(), twin())
  amber = color_at(tab, floor_where(world, odor => odor.invitation - odor.crowding * 3))
  blue = color_at(tab, floor_where(world, odor => odor.crowding - odor.invitation))
  expect amber.r > 120 and amber.r > amber.g and amber.g > amber.b
  expect blue.b > 130 and blue.b > blue.r
}

test "stones lie gray among the green of the floor" {
  set_time_limit(120s)
  (tab, world) = (open_forest(), twin())
  stones = world.plants.filter(plant => plant.kind == :stone and 82 < plant.foot.y < 88)
  expect not stones.is_empty()
  for stone in stones {
    color = color_at(tab, world.camera.to_window(stone.foot - vec2(0.2, 0.3) * stone.size))
    expect color.b > 55 and (Int(color.r) - color.g).abs() < 20
  }
}
