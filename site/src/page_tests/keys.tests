// Using the page with a keyboard.
import shading { Vec2, vec2 }
import test_tabs { BrowserTab, css, wait }
import ../tools { Tool }
import ../world { World }
import ../world_helpers { count_living, peel_log, pixel_of }
import ./helpers { aim, aimable_pixels, front_log, hover, left_spruce, look, open_forest }
import ./helpers { plant_seedling, play_for, twin }

with test_tabs

test "the keys choose tools and speeds, and the guide can start a new forest" {
  set_time_limit(480s)
  tab = open_forest()
  tab.press("3")
  expect tab.attribute("Water", "aria-pressed") == "true"
  tab.press("l")
  wait(100ms)
  expect tab.is_visible("Under the bark")
  tab.press("escape")
  wait(1s)

  tab.press("?")
  expect tab.has_text(css("dialog"), "one beetle alone is pitched out")
  expect tab.has_text(css("dialog"), "foresters also strip the log's bark")
  tab.click("Start a new forest")
  wait(100ms)
  expect tab.count(css("dialog")) == 0
  expect tab.is_visible("{World(2).forest.swarm.beetles.size.with_commas()} beetles")

  tab.press("f")
  expect tab.attribute("Fast forward", "aria-pressed") == "true"
  wait(15s)
  expect tab.is_visible("Drought")
  wait(20s)
  sky = look(tab, [vec2(700, 12)])[0]
  expect tab.is_visible("Rain") and sky.b > sky.r
}

fn chosen_speeds(tab: BrowserTab) -> List<Str> {
  labels: List<Str> = ["Pause", "Play", "Fast forward"]
  labels.filter(label => tab.attribute(label, "aria-pressed") == "true")
}

test "without reduced motion the forest opens playing, and F and P each go back to that" {
  set_time_limit(480s)
  tab = open_forest(is_motion_reduced: false)
  expect chosen_speeds(tab) == ["Play"]
  for (key, speed) in [
    ("f", "Fast forward"), ("f", "Play"), ("f", "Fast forward"), ("p", "Pause"), ("p", "Play"),
  ] {
    tab.press(key)
    expect chosen_speeds(tab) == [speed]
  }
}

// ## Panning and zooming

// The figures of the tree under the pointer, once this key has moved the view.
fn card_after(tab: BrowserTab, key: Str) -> List<Text> {
  tab.press(key)
  wait(100ms)
  tab.texts(css(".tree-card dd"))
}

test "the keys still zoom after a tool's button has been clicked" {
  set_time_limit(480s)
  (tab, world) = (open_forest(), twin())
  tab.click("Fell")
  hover(tab, pixel_of(world, left_spruce(world), 0.6))
  before = tab.texts(css(".tree-card dd"))
  expect before.size == 5 and card_after(tab, "+") != before
}

test "every key that pans or zooms does the same, whichever button has the focus" {
  set_time_limit(480s)
  tab = open_forest()
  hover(tab, vec2(300, 300))

  // The last keys go back to where the first began, against the left edge of the picture.
  for key in ["left", "left"] { tab.press(key) }
  keys = ["+", "right", "up", "up", "up", "down", "down", "+", "left", "-", "0", "left", "left"]
  cards = keys.map(key => card_after(tab, key))
  changed = List.filled_by(keys.size - 1, k => k + 1).filter(k => cards[k] != cards[k - 1])
  expect Set.of(changed.map(k => keys[k])) == Set.of(keys)

  others: List<Str> = ["Field guide", "Forester's record", "Peel", "Pause", "Fast forward"]
  for label in Tool.all.map(tool => tool.label) + others {
    tab.focus(label)
    expect keys.map(key => card_after(tab, key)) == cards
  }
}

// ## Aiming and touching

test "a tree can be looked at and felled with only a keyboard, but not before the sight shows" {
  set_time_limit(480s)
  tab = open_forest()
  living = count_living(twin())
  tab.press("4")
  tab.key_down("t")
  tab.key_repeat("t")
  tab.key_up("t")
  wait(100ms)
  expect tab.is_visible("{living} trees")

  aim(tab, vec2(400, 240), vec2(400, 300))
  expect tab.texts(css(".tree-card h2")) == ["A healthy spruce"]
  box = tab.bounding_box(css(".sight"))
  expect (box.x + box.width / 2, box.y + box.height / 2) == (400.0, 300.0)
  tab.press("t")
  wait(100ms)
  expect tab.is_visible("{living - 1} trees")

  hover(tab, vec2(300, 300))
  expect tab.count(css(".sight")) == 0
}

// What the page says after each of these touches has had two seconds to take effect.
fn screens_after(touches: [(Tool, Vec2)], is_by_keys: Bool) -> List<Text> {
  tab = open_forest()
  var sight = vec2(400, 240), screens = List<Text>()
  for (tool, pixel) in touches {
    tab.press(tool.key)
    if is_by_keys { aim(tab, replace(edit sight, pixel), pixel) } else { hover(tab, pixel) }
    if is_by_keys {
      tab.press("t")
    } else {
      tab.pointer_down()
      tab.pointer_up()
    }

    play_for(tab, 2s)
    screens.push(tab.screen())
  }

  tab.close()
  screens
}

test "the keys can do and find out all that a mouse can, with each tool and in an open log" {
  set_time_limit(480s)
  var world = twin()
  floor = plant_seedling(edit world)
  log = (pixel_of(world, front_log(world), 0.3) / 10).map(F32.round) * 10
  peel_log(edit world, :touch(log, :look))
  tunnel = aimable_pixels().first_where(pixel => {
    _ = world.handle(:point(pixel))
    world.occupant_under_pointer() is not none
  }) else panic("the log has tunnels")

  touches = Tool.all.map(tool => (tool, if tool == :plant { floor } else { vec2(400, 300) }))
    + [(Tool.look, log), (Tool.look, tunnel)]
  by_mouse = screens_after(touches, false)
  expect by_mouse[1].contains("A sapling") and by_mouse[6].contains("of beetle")
  expect screens_after(touches, true) == by_mouse
}
