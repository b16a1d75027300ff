// Which tree a click or a tap goes to, and what doesn't count as one.
import shading { Vec2, vec2 }
import test_tabs { BrowserTab, TestColor, css }
import ../life/forest_helpers { gold_tree }
import ../life/tree { Tree }
import ../picking { point_on }
import ../world_helpers { targets }
import ./helpers { Hand, card_at, felled_and_alive, hover, is_green, look, offers_undo }
import ./helpers { open_forest, open_with_axe, touch, twin, zoom_in_on }

with test_tabs

test "a touch on the gold tree's needles fells it, and not the spruce whose tip is below them" {
  set_time_limit(480s)
  (across, down, by, pixel, is_zoomed) = each(
    (1280, 720, Hand.mouse, vec2(500, 407), false),
    (1280, 720, Hand.mouse, vec2(500, 407), true),
    (390, 844, Hand.finger, vec2(30, 477), false),
  )
  tab = open_forest(across, down, by)
  var world = twin(across, down)
  needles = world.camera.to_picture(pixel)
  if is_zoomed { zoom_in_on(tab, edit world, needles) }
  tab.click("Fell")
  touch(tab, world.camera.to_window(needles), by)
  card = tab.texts(css(".tree-card :is(h2, dd)"))
  expect (card[0], card[2]) == ("Falling", "264")
  tab.press("r")
  expect felled_and_alive(tab) == ["0", "89"] and not offers_undo(tab)
}

test "a touch on the green crown in front of the gold tree fells that spruce" {
  set_time_limit(480s)
  tab = open_forest(1280, 720)
  for key in ["4", "r"] { tab.press(key) }
  touch(tab, vec2(501, 500))
  expect felled_and_alive(tab) == ["1", "88"]
}

// The rings of scent on the floor are amber too, but paler than these needles.
fn is_gold(color: TestColor) -> Bool {
  (r, g, b) = (Int(color.r), Int(color.g), Int(color.b))
  g > 100 and g * 2 > b * 5 and (r - g).abs() < 25
}

test "from close up, the gold tree is lit where the GPU paints it, and not on the green tip in front" {
  set_time_limit(480s)
  tab = open_forest()
  var world = twin(), (on_gold, on_green) = (0, 0)
  gold = copy gold_tree(world.forest)
  zoom_in_on(tab, edit world, point_on(gold, 0.5))
  hover(tab, vec2(5, 200))
  pixels = List.filled_by(9 * 24, k => vec2(F32(k % 9) * 4 + 412, F32(k / 9) * 5 + 270))

  // A color counts if it's there for a pixel all round.
  corners = [vec2(-1, -1), vec2(1, -1), vec2(-1, 1), vec2(1, 1)]
  colors = look(tab, pixels.flat_map(pixel => corners.map(corner => pixel + corner)))
  for k, pixel in pixels {
    _ = world.handle(:point(pixel))
    around = colors[k * 4..k * 4 + 4]
    if around.all(is_gold) {
      on_gold += 1
      expect world.tree_under_pointer() == gold.id
    } else if around.all(is_green) {
      on_green += 1
      expect world.tree_under_pointer() != gold.id
    }
  }

  expect on_gold > 50 and on_green > 20
}

// ## What isn't a touch

test "neither a right click nor a drag fells a tree, but a click where the drag ended does" {
  set_time_limit(480s)
  tab = open_with_axe()

  // This is in the middle of the canvas, where the drag begins.
  tab.right_click(css("canvas"))
  expect felled_and_alive(tab) == ["0", "89"]

  hover(tab, vec2(400, 240))
  tab.pointer_down()
  hover(tab, vec2(460, 240))
  tab.pointer_up()
  expect felled_and_alive(tab) == ["0", "89"]
  touch(tab, vec2(460, 240))
  expect felled_and_alive(tab) == ["1", "88"]
}

// The resin of the tree at each of these pixels, as its card gives it.
fn resin_shown(tab: BrowserTab, pixels: [Vec2]) -> List<Text?> {
  pixels.map(pixel => card_at(tab, pixel).get(1))
}

test "two fingers that spread zoom in, and fell nothing" {
  set_time_limit(480s)
  tab = open_forest(390, 844, :finger)
  var zoomed = twin(390, 844)
  _ = zoomed.handle(:shift(vec2(195, 420), Vec2.zero(), 3))
  in_view = targets(zoomed, 0.6, Tree.is_alive)
    .filter(one => 0 < one.pixel.x < 390 and 120 < one.pixel.y < 700)
  pixels = in_view.map(one => one.pixel)
  resin: List<Text?> = in_view.map(one => some("{one.tree.resin.units}"))
  expect pixels.size >= 2 and resin_shown(tab, pixels) != resin

  tab.tap("Fell")
  tab.finger_down(css("canvas"), 170.0, 420.0, finger: 1)
  tab.finger_down(css("canvas"), 220.0, 420.0, finger: 2)
  tab.finger_move(css("canvas"), 120.0, 420.0, finger: 1)
  tab.finger_move(css("canvas"), 270.0, 420.0, finger: 2)
  for finger in [1, 2] { tab.finger_up(finger: finger) }
  expect resin_shown(tab, pixels) == resin
  tab.press("r")
  expect felled_and_alive(tab) == ["0", "89"] and not offers_undo(tab)
}
