// What the tests of the page share. Each of the other files here has the tests of one subject.
import shading { Vec2, vec2 }
import test_tabs { BrowserTab, TestColor, css, open_blank_tab, role, wait }
import ../life/forest_helpers { borers }
import ../life/gallery { Gallery, Occupant }
import ../life/tree { Tree }
import ../world { World }
import ../world_helpers { peel_log, pixel_of, targets }

// ## Opening the page

pub const width = 800
pub const height = 480

pub type Hand = mouse | finger

// A viewer who asks for reduced motion gets a paused forest, which holds still to be looked at.
// Drawing is slow in a test, so it's off except in `look`.
pub fn open_forest(
  across: Int = width,
  down: Int = height,
  by: Hand = :mouse,
  is_motion_reduced: Bool = true,
) -> BrowserTab {
  tab = open_blank_tab()
  tab.add_gpu()
  if by == :finger { tab.add_touch_screen() }
  tab.resize(across, down)
  tab.set_reduced_motion(is_motion_reduced)
  tab.set_frame_rate(10)
  tab.visit("/")
  tab.set_gpu_drawing(false)
  wait(300ms)
  tab
}

// The forest with Fell chosen and the record shown, which covers the left of the window.
pub fn open_with_axe() -> BrowserTab {
  tab = open_forest()
  for key in ["4", "r"] { tab.press(key) }
  tab
}

// ## Using it

pub fn hover(tab: BrowserTab, pixel: Vec2) {
  tab.point_at(css("canvas"), F64(pixel.x), F64(pixel.y))
  wait(100ms)
}

pub fn touch(tab: BrowserTab, pixel: Vec2, by: Hand = :mouse) {
  touch_in(tab, css("canvas"), pixel, by)
}

// It fails if something else is in front of the target at that pixel of it.
pub fn touch_in(tab: BrowserTab, target: Str, pixel: Vec2, by: Hand) {
  if by == :finger {
    tab.finger_down(target, F64(pixel.x), F64(pixel.y))
    tab.finger_up()
  } else {
    tab.point_at(target, F64(pixel.x), F64(pixel.y))
    tab.pointer_down()
    tab.pointer_up()
  }

  wait(100ms)
}

// Moves the sight from one pixel to another, ten at a time.
pub fn aim(tab: BrowserTab, from: Vec2, to: Vec2) {
  steps = ((to - from) / 10).map(F32.round)
  (across, down) = (steps.x.to_int_clamped(-99, 99), steps.y.to_int_clamped(-99, 99))
  for _ in 0..across.abs() {
    tab.press(if across < 0 { "shift+left" } else { "shift+right" })
  }

  for _ in 0..down.abs() {
    tab.press(if down < 0 { "shift+up" } else { "shift+down" })
  }

  wait(100ms)
}

// Zooms all the way in, and drags a point to the middle, in both the page and its twin.
pub fn zoom_in_on(tab: BrowserTab, edit world: World, point: Vec2) {
  middle = world.camera.window / 2
  for _ in 0..12 { tab.scroll_by(css("canvas"), 0.0, -300.0) }
  _ = world.handle(:shift(middle, Vec2.zero(), 100))

  by = ((middle - world.camera.to_window(point)) / 5).map(F32.round)
  for _ in 0..5 {
    hover(tab, middle)
    tab.pointer_down()
    hover(tab, middle + by)
    tab.pointer_up()
    _ = world.handle(:shift(middle + by, by, 1))
  }
}

pub fn play_for(tab: BrowserTab, time: Duration) {
  tab.click("Play")
  wait(time)
  tab.click("Pause")
}

// ## Reading it

// Draws a frame, and reads these pixels of it.
pub fn look(tab: BrowserTab, pixels: [Vec2]) -> List<TestColor> {
  tab.set_gpu_drawing(true)
  wait(100ms)
  colors = pixels.map(pixel => tab.color_at(css("canvas"), F64(pixel.x), F64(pixel.y)))
  tab.set_gpu_drawing(false)
  colors
}

pub fn is_green(color: TestColor) -> Bool { color.g > color.r and color.g > color.b }

pub fn is_warm(color: TestColor) -> Bool { color.r > color.g and color.g > color.b }

pub fn is_blue(color: TestColor) -> Bool { color.b > 130 and color.b > color.r }

pub fn caption(tab: BrowserTab) -> List<Text> { tab.texts(css(".caption .tally span")) }

pub fn card_at(tab: BrowserTab, pixel: Vec2) -> List<Text> {
  hover(tab, pixel)
  tab.texts(css(".tree-card :is(h2, dd)"))
}

// The record's counts of trees, and of young.
pub fn record_on(tab: BrowserTab) -> (Text, Text) {
  wait(100ms)
  (tab.texts(css(".record .trees dd")).join(" "), tab.texts(css(".record .young dd")).join(" "))
}

// The record's last two counts of trees, which are the felled and those alive now.
pub fn felled_and_alive(tab: BrowserTab) -> List<Text> {
  wait(100ms)
  tab.texts(css(".record .trees dd"))[4..]
}

pub const nothing_to_undo = "No felling can be undone now."

pub fn offers_undo(tab: BrowserTab) -> Bool { tab.count(role(:button, "Undo felling")) == 1 }

// ## Where things are

// The same world that the page opens with, which says where to look for things.
pub fn twin(across: Int = width, down: Int = height) -> World {
  var world = World(1)
  world.camera.resize(vec2(F32(across), F32(down)))
  world
}

// The nearest grown tree at the left of the forest, where the beetles haven't been yet.
pub fn left_spruce(world: World) -> Tree {
  trees = world.forest.stand.trees.values().filter(tree => tree.growth == 1 and tree.at.x < 50)
  trees.max_by(tree => tree.at.y) else panic("the forest opens with grown trees")
}

// The crowns to the right of the record, nearest first, of the trees that pass this test and have
// no beetle boring in.
pub fn crowns_in_reach(world: World, is_so: fn(Tree) -> Bool) -> List<Vec2> {
  targets(world, 0.6, tree => is_so(tree) and borers(world.forest, tree.id) == 0)
    .sorted_by(target => -target.tree.at.y)
    .map(target => target.pixel)
    .filter(pixel => 400 < pixel.x < 780 and 180 < pixel.y < 370)
}

// How a tree will lie, this long after it's felled.
pub fn as_felled(take tree: Tree, seconds: F32) -> Tree {
  tree.fell()
  tree.age(seconds, 0.5, false)
  tree
}

// Pixels in the middle of the window, which are ten apart so that the keys can aim at each.
pub fn aimable_pixels() -> List<Vec2> {
  List.filled_by(400, k => vec2(F32(k % 20) + 30, F32(k / 20) + 20) * 10)
}

// Plants a seedling in the twin, and returns the pixel that had room for it.
pub fn plant_seedling(edit world: World) -> Vec2 {
  aimable_pixels().first_where(pixel => world.handle(:touch(pixel, :plant)) is none)
    else panic("there's room for a seedling")
}

pub fn front_log(world: World) -> Tree {
  logs = world.forest.stand.trees.values().filter(tree => tree.is_log())
  logs.max_by(tree => tree.at.y) else panic("the forest opens with logs")
}

// Touches the nearest log in both the page and its twin, and waits for it to open.
pub fn peel_front_log(tab: BrowserTab, edit world: World) {
  pixel = pixel_of(world, front_log(world), 0.2)
  touch(tab, pixel)
  wait(2s)
  peel_log(edit world, :touch(pixel, :look))
  expect world.peel?.tree == front_log(world).id
}

// Whether a spot is out of the shadow of the rolled bark.
pub fn is_well_lit(at: Vec2) -> Bool { 6 < at.x < 202 and 6 < at.y < 90 }

// The occupants that no neighbor lies over.
pub fn uncovered(gallery: Gallery) -> List<Occupant> {
  gallery.occupants.filter(one => {
    is_well_lit(one.at) and gallery.occupants.all(other => {
      other == one or (other.at - one.at).length() > if other.is_mother() { 2.6 } else { 1.5 }
    })
  })
}
