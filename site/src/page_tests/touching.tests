// Which tree a click or a tap goes to.
import shading { vec2 }
import test_tabs { TestColor, css }
import ../life/forest_helpers { gold_tree }
import ../picking { point_on }
import ./helpers { Hand, felled_and_alive, hover, is_green, look, offers_undo, open_forest, touch }
import ./helpers { twin, zoom_in_on }

with test_tabs

test "a touch on the gold tree's needles fells it, and not the spruce whose tip is below them" {
  set_time_limit(480s)
  (across, down, by, pixel, is_zoomed) = each(
    (1280, 720, Hand.mouse, vec2(500, 407), false),
    (1280, 720, Hand.mouse, vec2(500, 407), true),
    (390, 844, Hand.finger, vec2(30, 477), false),
  )
  tab = open_forest(across, down, by)
  var world = twin(across, down)
  needles = world.camera.to_picture(pixel)
  if is_zoomed { zoom_in_on(tab, edit world, needles) }
  tab.click("Fell")
  touch(tab, world.camera.to_window(needles), by)
  card = tab.texts(css(".tree-card :is(h2, dd)"))
  expect (card[0], card[2]) == ("Falling", "264")
  tab.press("r")
  expect felled_and_alive(tab) == ["0", "89"] and not offers_undo(tab)
}

test "a touch on the green crown in front of the gold tree fells that spruce" {
  set_time_limit(480s)
  tab = open_forest(1280, 720)
  for key in ["4", "r"] { tab.press(key) }
  touch(tab, vec2(501, 500))
  expect felled_and_alive(tab) == ["1", "88"]
}

// The rings of scent on the floor are amber too, but paler than these needles.
fn is_gold(color: TestColor) -> Bool {
  (r, g, b) = (Int(color.r), Int(color.g), Int(color.b))
  g > 100 and g * 2 > b * 5 and (r - g).abs() < 25
}

test "from close up, the gold tree is lit where the GPU paints it, and not on the green tip in front" {
  set_time_limit(480s)
  tab = open_forest()
  var world = twin(), (on_gold, on_green) = (0, 0)
  gold = copy gold_tree(world.forest)
  zoom_in_on(tab, edit world, point_on(gold, 0.5))
  hover(tab, vec2(5, 200))
  pixels = List.filled_by(9 * 24, k => vec2(F32(k % 9) * 4 + 412, F32(k / 9) * 5 + 270))

  // A color counts if it's there for a pixel all round.
  corners = [vec2(-1, -1), vec2(1, -1), vec2(-1, 1), vec2(1, 1)]
  colors = look(tab, pixels.flat_map(pixel => corners.map(corner => pixel + corner)))
  for k, pixel in pixels {
    _ = world.handle(:point(pixel))
    around = colors[k * 4..k * 4 + 4]
    if around.all(is_gold) {
      on_gold += 1
      expect world.tree_under_pointer() == gold.id
    } else if around.all(is_green) {
      on_green += 1
      expect world.tree_under_pointer() != gold.id
    }
  }

  expect on_gold > 50 and on_green > 20
}
