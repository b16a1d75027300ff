import shading { Vec2 }
import test_tabs { BoundingBox, BrowserTab, TestColor, becomes_true, css, open_tab, wait }
import ./page_tests/helpers { Hand, aim, card_at, crowns_in_reach, felled_and_alive, front_log }
import ./page_tests/helpers { gold_tree, hover, is_green, is_warm, look, nothing_to_undo }
import ./page_tests/helpers { offers_undo, open_forest, open_with_axe, pixel_of, play_for }
import ./page_tests/helpers { quiet_tree, record_on, touch, touch_in, twin, zoom_in_on }
import ./picking { point_on }
import ./tools { Tool }

with test_tabs

test "U is refused at the start, undoes a felling once however long it's held, and is in the guide" {
  set_time_limit(480s)
  (tab, world) = (open_forest(), twin())
  tab.press("u")
  wait(100ms)
  expect tab.is_visible(nothing_to_undo) and tab.is_visible("89 trees")
  wait(4s)

  tab.click("Fell")
  touch(tab, pixel_of(world, quiet_tree(world), 0.6))
  expect tab.is_visible("88 trees")
  tab.key_down("u")
  tab.key_repeat("u")
  tab.key_up("u")
  wait(100ms)
  expect tab.is_visible("89 trees") and not tab.is_visible(nothing_to_undo)

  tab.press("?")
  (labels, keys) = (tab.texts(css(".guide dt")), tab.texts(css(".guide dd")))
  expect labels.find("Undo felling").map(row => keys[row]) == "U"
}

// The toast covers some of the trees, so this points at the sky and waits for it to go.
fn expect_no_undoing(tab: BrowserTab) {
  expect not offers_undo(tab) and not tab.is_visible(nothing_to_undo)
  before = record_on(tab)
  tab.press("u")
  expect record_on(tab) == before and tab.is_visible(nothing_to_undo)
  hover(tab, vec2(400, 20))
  wait(3s)
}

fn healthy_crowns(world: World) -> List<Vec2> {
  crowns_in_reach(world, tree => tree.is_alive() and tree.growth == 1 and tree.resin.units > 90)
}

test "the button shows after a felling, undoes it and goes, and the keys still work" {
  set_time_limit(480s)
  (tab, crown) = (open_with_axe(), healthy_crowns(twin())[0])
  card = card_at(tab, crown)
  expect card[0] == "A healthy spruce"
  expect_no_undoing(tab)

  touch(tab, crown)
  expect felled_and_alive(tab) == ["1", "88"] and offers_undo(tab)
  tab.click("Undo felling")
  expect felled_and_alive(tab) == ["0", "89"] and not offers_undo(tab)
  expect card_at(tab, crown) == card
  tab.press("3")
  expect tab.attribute("Water", "aria-pressed") == "true"
}

test "a tree that has landed stands up green with its resin, whatever the tool, and can fall again" {
  set_time_limit(480s)
  (tab, world) = (open_forest(), twin())
  (trunk, crown) =
    (pixel_of(world, quiet_tree(world), 0.15), pixel_of(world, quiet_tree(world), 0.6))
  card = card_at(tab, crown)
  expect card[0] == "A healthy spruce" and card[2] == "0"
  tab.click("Fell")
  touch(tab, crown)
  play_for(tab, 3s)
  tab.click("Water")
  down = look(tab, [trunk])
  expect card_at(tab, crown).get(1) != card[1]

  tab.press("u")
  expect card_at(tab, crown)[..2] == card[..2]
  up = look(tab, [trunk, crown])
  expect is_warm(up[0]) and up[0].r > down[0].r + 30 and is_green(up[1])

  tab.click("Fell")
  touch(tab, crown)
  tab.press("r")
  expect felled_and_alive(tab)[0] == "1"
  tab.click("Undo felling")
  expect felled_and_alive(tab)[0] == "0"
}

test "of two fellings only the second can be undone" {
  set_time_limit(480s)
  (tab, crowns) = (open_with_axe(), healthy_crowns(twin()))
  for crown in crowns[..2] { touch(tab, crown) }
  tab.press("u")
  expect crowns[..2].map(crown => card_at(tab, crown)[0]) == ["Falling", "A healthy spruce"]
  expect_no_undoing(tab)
  expect felled_and_alive(tab) == ["1", "88"]
}

test "felling the gold tree is never undone, and leaves the offer as it was" {
  set_time_limit(480s)
  (tab, world) = (open_forest(), twin())
  (healthy, gold) = (healthy_crowns(world)[0], pixel_of(world, gold_tree(world), 0.7))
  is_alone = each(false, true)
  tab.click("Fell")
  if not is_alone { touch(tab, healthy) }
  touch(tab, gold)
  tab.press("r")
  if is_alone { expect_no_undoing(tab) } else { tab.press("u") }
  expect felled_and_alive(tab) == ["0", "89"]
  expect card_at(tab, healthy)[0] == "A healthy spruce"

  tab.press("r")
  play_for(tab, 2s)
  var log = copy gold_tree(world)
  log.fell()
  log.age(2, 0.5, false)
  expect card_at(tab, pixel_of(world, log, 0.5))[0] == "A fallen log"
}

test "a touch on the gold tree's needles fells it, and not the spruce whose tip is below them" {
  set_time_limit(480s)
  (across, down, by, pixel, is_zoomed) = each(
    (1280, 720, Hand.mouse, vec2(500, 407), false),
    (1280, 720, Hand.mouse, vec2(500, 407), true),
    (390, 844, Hand.finger, vec2(30, 477), false),
  )
  tab = open_forest(across, down, by)
  var world = twin()
  world.camera.resize(vec2(F32(across), F32(down)))
  needles = world.camera.to_picture(pixel)
  if is_zoomed { zoom_in_on(tab, edit world, needles) }
  tab.click("Fell")
  touch(tab, world.camera.to_window(needles), by)
  card = tab.texts(css(".tree-card :is(h2, dd)"))
  expect (card[0], card[2]) == ("Falling", "264")
  tab.press("r")
  expect felled_and_alive(tab) == ["0", "89"] and not offers_undo(tab)
}

// The rings of scent on the floor are amber too, but paler than these needles.
fn is_gold(color: TestColor) -> Bool {
  (r, g, b) = (Int(color.r), Int(color.g), Int(color.b))
  g > 100 and g * 2 > b * 5 and (r - g).abs() < 25
}

test "from close up, the gold tree is lit where the GPU paints it, and not on the green tip in front" {
  set_time_limit(480s)
  tab = open_forest()
  var world = twin(), (on_gold, on_green) = (0, 0)
  gold = copy gold_tree(world)
  zoom_in_on(tab, edit world, point_on(gold, 0.5))
  hover(tab, vec2(5, 200))
  pixels = List.filled_by(9 * 24, k => vec2(F32(k % 9) * 4 + 412, F32(k / 9) * 5 + 270))

  // A color counts if it's there for a pixel all round.
  corners = [vec2(-1, -1), vec2(1, -1), vec2(-1, 1), vec2(1, 1)]
  colors = look(tab, pixels.flat_map(pixel => corners.map(corner => pixel + corner)))
  for k, pixel in pixels {
    _ = world.handle(:point(pixel))
    around = colors[k * 4..k * 4 + 4]
    if around.all(is_gold) {
      on_gold += 1
      expect world.tree_under_pointer() == gold.id
    } else if around.all(is_green) {
      on_green += 1
      expect world.tree_under_pointer() != gold.id
    }
  }

  expect on_gold > 50 and on_green > 20
}

test "a touch on the green crown in front of the gold tree fells that spruce" {
  set_time_limit(480s)
  tab = open_forest(1280, 720)
  for key in ["4", "r"] { tab.press(key) }
  touch(tab, vec2(501, 500))
  expect felled_and_alive(tab) == ["1", "88"]
}

test "the offer outlasts nine seconds of play and a minute's pause, but not eleven seconds" {
  set_time_limit(480s)
  tab = open_with_axe()
  crown = crowns_in_reach(twin(), tree => tree.is_alive() and not tree.is_host())[0]
  card = card_at(tab, crown)
  expect card[0] == "A sapling, too thin for beetles"
  played = each(9s, 11s)
  touch(tab, crown)
  play_for(tab, played)
  wait(1m)
  if played == 9s {
    tab.click("Undo felling")
    expect felled_and_alive(tab)[0] == "0" and card_at(tab, crown)[..2] == card[..2]
  } else {
    expect_no_undoing(tab)
    expect felled_and_alive(tab)[0] == "1"
  }
}

test "a new forest ends the offer" {
  set_time_limit(480s)
  tab = open_with_axe()
  touch(tab, healthy_crowns(twin())[0])
  expect offers_undo(tab)
  tab.press("?")
  tab.click("Start a new forest")
  expect felled_and_alive(tab)[0] == "0"
  expect_no_undoing(tab)
}

// At 800 by 480, the button that undoes the felling of this spruce hides another at this pixel.
const middle_spruce: Vec2 = vec2(400, 240)
const on_undo: Vec2 = vec2(584, 392)

fn corner_of(box: BoundingBox) -> Vec2 { vec2(F32(box.x), F32(box.y)) }

test "a double click on the button to undo fells nothing, but a click there two seconds later does" {
  set_time_limit(480s)
  tab = open_with_axe()
  touch(tab, middle_spruce)
  touch_in(tab, css(".undo"), on_undo - corner_of(tab.bounding_box(css(".undo"))), :mouse)
  wait(50ms)
  touch(tab, on_undo)
  expect felled_and_alive(tab) == ["0", "89"] and not offers_undo(tab)
  wait(2s)
  touch(tab, on_undo)
  expect felled_and_alive(tab) == ["1", "88"]
}

test "a click that's half a second too late for the button to undo fells nothing" {
  set_time_limit(480s)
  tab = open_with_axe()
  touch(tab, middle_spruce)
  tab.click("Play")
  expect offers_undo(tab) and becomes_true(6s, () => not offers_undo(tab))
  wait(500ms)
  touch(tab, on_undo)
  expect felled_and_alive(tab)[0] == "1"
}

type Ending = button | key | key_in_its_log | time | beetle | stripping | seedling | new_forest

// Fells a tree, and ends the offer to undo that. Returns where the button was last seen.
fn end_offer(tab: BrowserTab, ending: Ending, window: Vec2, by: Hand) -> BoundingBox {
  var world = twin()
  world.camera.resize(window)
  middle = world.camera.to_picture(window / 2)
  tree = copy (world.forest.stand.trees.values()
      .filter(one => one.is_alive() and one.is_host() == (ending == :beetle))
      .filter(one => world.tree_at(point_on(one, 0.6)) == one.id)
      .min_by(one => (point_on(one, 0.6) - middle).length())
    else panic("there are trees"))
  tab.press("4")
  touch(tab, pixel_of(world, tree, 0.6), by)
  _ = world.handle(:touch(pixel_of(world, tree, 0.6), :fell))

  if ending is :key_in_its_log | :stripping {
    play_for(tab, 3s)
    world.advance(3, 1)
    tab.press("5")
  }

  log = pixel_of(world, world.forest.stand.trees[tree.id], 0.3)
  if ending == :key_in_its_log {
    tab.press("1")
    touch(tab, log, by)
  }

  if ending == :seedling { tab.press("2") }
  wait(100ms)
  box = tab.bounding_box(css(".undo"))
  match ending {
    :button => touch_in(tab, css(".undo"), vec2(20, 20), by)
    :key | :key_in_its_log => tab.press("u")
    :time | :beetle => tab.press("p")
    :stripping => touch(tab, log, by)
    :seedling => touch(tab, pixel_of(world, tree, 0) + vec2(22, 0), by)
    :new_forest => {
      tab.press("?")
      tab.click("Start a new forest")
    }
  }

  expect becomes_true(11s, () => not offers_undo(tab))
  if ending is :time | :beetle { tab.press("p") }
  box
}

// With Plant chosen, any touch changes this: it plants, opens a log or is refused.
fn outcome(tab: BrowserTab) -> List<Text> { tab.texts(css(".tally span, .toast")) }

test "however the button to undo goes, a touch anywhere it was does nothing for one second" {
  set_time_limit(1920s)
  (across, down, by) = each((800, 480, Hand.mouse), (360, 640, Hand.finger))
  tab = open_forest(across, down, by)
  box = end_offer(tab, each(Ending.all), vec2(F32(across), F32(down)), by)
  tab.press("2")
  size = vec2(F32(box.width), F32(box.height)) - 2
  spots = [vec2(0, 0), vec2(1, 0), vec2(0, 1), vec2(1, 1), vec2(0.5, 0.5)]
  pixels = spots.map(spot => corner_of(box) + 1 + size * spot)
  (before, shown) = (outcome(tab), tab.screen())
  for pixel in pixels { touch(tab, pixel, by) }
  wait(300ms)
  touch(tab, pixels[4], by)
  expect outcome(tab) == before

  // A mouse brings up a tree's card just by being there, but a finger has to touch.
  expect by == :mouse or tab.screen() == shown
  wait(200ms)
  touch(tab, pixels[4], by)
  expect outcome(tab) != before
}

test "just after the button to undo goes, a touch beside its place acts, and so does the button" {
  set_time_limit(480s)
  tab = open_with_axe()
  touch(tab, middle_spruce)
  box = tab.bounding_box(css(".undo"))
  tab.press("u")
  expect felled_and_alive(tab) == ["0", "89"]
  touch(tab, vec2(on_undo.x, F32(box.y) - 2))
  expect felled_and_alive(tab) == ["1", "88"]
  tab.click("Undo felling")
  expect felled_and_alive(tab) == ["0", "89"]
}

test "where the button to undo just was, a slow click does nothing, but T and a drag still work" {
  set_time_limit(480s)
  tab = open_with_axe()
  touch(tab, middle_spruce)
  aim(tab, middle_spruce, vec2(590, 390))
  tab.press("u")
  expect felled_and_alive(tab) == ["0", "89"]
  tab.press("t")
  expect felled_and_alive(tab) == ["1", "88"]

  tab.press("u")
  wait(100ms)
  hover(tab, on_undo)
  tab.pointer_down()
  wait(2s)
  tab.pointer_up()
  expect felled_and_alive(tab) == ["0", "89"]

  card = card_at(tab, middle_spruce)
  touch(tab, middle_spruce)
  tab.press("u")
  wait(100ms)
  hover(tab, on_undo)
  tab.pointer_down()
  hover(tab, on_undo + vec2(40, 0))
  tab.pointer_up()
  expect card_at(tab, middle_spruce) != card and card_at(tab, middle_spruce + vec2(40, 0)) == card
}

test "the keys choose tools and speeds, and the guide can start a new forest" {
  set_time_limit(480s)
  tab = open_forest()
  tab.press("3")
  expect tab.attribute("Water", "aria-pressed") == "true"
  tab.press("l")
  wait(100ms)
  expect tab.is_visible("Under the bark")
  tab.press("escape")
  wait(1s)

  tab.press("?")
  expect tab.has_text(css("dialog"), "one beetle alone is pitched out")
  expect tab.has_text(css("dialog"), "foresters also strip the log's bark")
  tab.click("Start a new forest")
  wait(100ms)
  expect tab.count(css("dialog")) == 0
  expect tab.is_visible("{World(2).forest.swarm.beetles.size.with_commas()} beetles")

  tab.press("f")
  expect tab.attribute("Fast forward", "aria-pressed") == "true"
  wait(15s)
  expect tab.is_visible("Drought")
  wait(20s)
  sky = look(tab, [vec2(700, 12)])[0]
  expect tab.is_visible("Rain") and sky.b > sky.r
}

// The figures of the tree under the pointer, once this key has moved the view.
fn card_after(tab: BrowserTab, key: Str) -> List<Text> {
  tab.press(key)
  wait(100ms)
  tab.texts(css(".tree-card dd"))
}

test "the keys still zoom after a tool's button has been clicked" {
  set_time_limit(480s)
  (tab, world) = (open_forest(), twin())
  tab.click("Fell")
  hover(tab, pixel_of(world, quiet_tree(world), 0.6))
  before = tab.texts(css(".tree-card dd"))
  expect before.size == 5 and card_after(tab, "+") != before
}

test "every key that pans or zooms does the same, whichever button has the focus" {
  set_time_limit(480s)
  tab = open_forest()
  hover(tab, vec2(300, 300))

  // The last keys go back to where the first began, against the left edge of the picture.
  for key in ["left", "left"] { tab.press(key) }
  keys = ["+", "right", "up", "up", "up", "down", "down", "+", "left", "-", "0", "left", "left"]
  cards = keys.map(key => card_after(tab, key))
  changed = List.filled_by(keys.size - 1, k => k + 1).filter(k => cards[k] != cards[k - 1])
  expect Set.of(changed.map(k => keys[k])) == Set.of(keys)

  others: List<Str> = ["Field guide", "Forester's record", "Peel", "Pause", "Fast forward"]
  for label in Tool.all.map(tool => tool.label) + others {
    tab.focus(label)
    expect keys.map(key => card_after(tab, key)) == cards
  }
}

test "a tree can be looked at and felled with only a keyboard, but not before the sight shows" {
  set_time_limit(480s)
  tab = open_forest()
  living = twin().forest.stand.trees.count((_, tree) => tree.is_alive())
  tab.press("4")
  tab.key_down("t")
  tab.key_repeat("t")
  tab.key_up("t")
  wait(100ms)
  expect tab.is_visible("{living} trees")

  aim(tab, vec2(400, 240), vec2(400, 300))
  expect tab.texts(css(".tree-card h2")) == ["A healthy spruce"]
  box = tab.bounding_box(css(".sight"))
  expect (box.x + box.width / 2, box.y + box.height / 2) == (400.0, 300.0)
  tab.press("t")
  wait(100ms)
  expect tab.is_visible("{living - 1} trees")

  hover(tab, vec2(300, 300))
  expect tab.count(css(".sight")) == 0
}

// What the page says after each of these touches has had two seconds to take effect.
fn screens_after(touches: [(Tool, Vec2)], is_by_keys: Bool) -> List<Text> {
  tab = open_forest()
  var sight = vec2(400, 240), screens = List<Text>()
  for (tool, pixel) in touches {
    tab.press(tool.key)
    if is_by_keys { aim(tab, replace(edit sight, pixel), pixel) } else { hover(tab, pixel) }
    if is_by_keys {
      tab.press("t")
    } else {
      tab.pointer_down()
      tab.pointer_up()
    }

    play_for(tab, 2s)
    screens.push(tab.screen())
  }

  tab.close()
  screens
}

test "the keys can do and find out all that a mouse can, with each tool and in an open log" {
  set_time_limit(480s)
  var world = twin()
  grid = List.filled_by(400, k => vec2(F32(k % 20) + 30, F32(k / 20) + 20) * 10)
  floor = grid.first_where(pixel => world.handle(:touch(pixel, :plant)) is none)
    else panic("there's room for a seedling")
  log = (pixel_of(world, front_log(world), 0.3) / 10).map(F32.round) * 10
  _ = world.handle(:touch(log, :look))
  world.advance(2, 0)
  tunnel = grid.first_where(pixel => {
    _ = world.handle(:point(pixel))
    world.occupant_under_pointer() is not none
  }) else panic("the log has tunnels")

  touches = Tool.all.map(tool => (tool, if tool == :plant { floor } else { vec2(400, 300) }))
    + [(Tool.look, log), (Tool.look, tunnel)]
  by_mouse = screens_after(touches, false)
  expect by_mouse[1].contains("A sapling") and by_mouse[6].contains("of beetle")
  expect screens_after(touches, true) == by_mouse
}

fn expect_to_fit_a_phone(tab: BrowserTab) {
  wait(100ms)
  for box in tab.bounding_boxes(css(".panel")) { expect box.x >= 0 and box.x + box.width <= 360 }
  expect not tab.overflows_horizontally(css(".dock .panel"))
  expect not tab.overflows_horizontally(css(".record"))
  (above, record) = (tab.bounding_box(css("header")), tab.bounding_box(css(".record")))
  expect above.y + above.height <= record.y
  expect record.y + record.height <= tab.bounding_box(css(".dock")).y
}

test "the panels fit a phone" {
  set_time_limit(480s)
  tab = open_forest()
  tab.resize(360, 740)
  tab.press("r")
  expect_to_fit_a_phone(tab)
  tab.click("Peel")
  wait(100ms)
  tab.click("Strip this log")
  expect_to_fit_a_phone(tab)
}

test "the button to undo moves no other, and fits a phone with each tool and over an open log" {
  set_time_limit(480s)
  tab = open_forest()
  var world = twin()
  across = each(800, 360)
  tab.resize(across, 740)
  world.camera.resize(vec2(F32(across), 740))
  tab.press("4")
  wait(100ms)
  others = tab.bounding_boxes(css("button"))
  crowns = world.forest.stand.trees.values().map(tree => pixel_of(world, tree, 0.6))
  touch(tab, crowns.min_by(at => (at - vec2(180, 300)).length()) else panic("there are trees"))
  expect offers_undo(tab) and tab.bounding_boxes(css("button:not(.undo)")) == others

  tab.resize(360, 740)
  tab.press("r")
  for key in ["1", "2", "3", "4", "5", "l"] {
    tab.press(key)
    expect_to_fit_a_phone(tab)
    button = tab.bounding_box(css(".undo"))
    expect button.x >= 0 and button.x + button.width <= 360
    expect not tab.overflows_horizontally(css(".undo"))
  }
}

fn is_in_window(box: BoundingBox, across: Int, down: Int) -> Bool {
  0 <= box.x <= F64(across) - box.width and 0 <= box.y <= F64(down) - box.height
}

test "on a phone that's turned sideways, every button is in view and Fast forward can be tapped" {
  set_time_limit(480s)
  tab = open_forest(667, 375, :finger)
  for key in ["4", "t", "t"] { tab.press(key) }
  for key in ["4", "l"] {
    tab.press(key)
    for across in [641, 667, 695] {
      tab.resize(across, 375)
      wait(100ms)
      expect offers_undo(tab)
      expect tab.bounding_boxes(css("button")).all(box => is_in_window(box, across, 375))
    }
  }

  tab.press("escape")
  wait(1s)
  tab.resize(641, 375)
  tab.tap("Fast forward")
  wait(15s)
  expect tab.is_visible("Drought")
}

test "on a touch screen, the field guide's button and the record's each take a tap at their edge" {
  set_time_limit(480s)
  (across, down) = each((360, 640), (820, 1180))
  tab = open_forest(across, down, :finger)
  for label in ["Field guide", "Forester's record"] {
    expect tab.bounding_box(label).width >= 44 and tab.bounding_box(label).height >= 44
  }

  touch_in(tab, "Forester's record", vec2(22, 1), :finger)
  expect tab.count(css(".record")) == 1 and tab.count(css("dialog")) == 0
  touch_in(tab, "Field guide", vec2(22, 43), :finger)
  expect tab.count(css(".record")) == 1 and tab.count(css("dialog")) == 1
}

fn do_overlap(a: BoundingBox, b: BoundingBox) -> Bool {
  max(a.x, b.x) < min(a.x + a.width, b.x + b.width)
    and max(a.y, b.y) < min(a.y + a.height, b.y + b.height)
}

// Whether each of these buttons is wholly in the window, and overlaps none of the others.
fn have_room(tab: BrowserTab, buttons: Str, across: Int, down: Int) -> Bool {
  boxes = tab.bounding_boxes(css(buttons))
  boxes.all(box => {
    is_in_window(box, across, down) and boxes.count(other => do_overlap(box, other)) == 1
  })
}

fn are_clear_of(tab: BrowserTab, buttons: Str, covers: Str) -> Bool {
  over = tab.bounding_boxes(css(covers))
  tab.bounding_boxes(css(buttons)).all(box => not over.any(cover => do_overlap(box, cover)))
}

// The smallest, those on each side of a change in the layout, and some common ones.
const windows: [(Int, Int); _] = [
  (360, 320),
  (360, 640),
  (390, 844),
  (568, 320),
  (640, 360),
  (640, 461),
  (641, 375),
  (667, 375),
  (695, 375),
  (740, 360),
  (760, 1024),
  (761, 360),
  (820, 1180),
  (844, 390),
  (1000, 620),
  (1280, 720),
]

test "in any window, by mouse or finger, every button is in view and clear of all the others" {
  set_time_limit(1920s)
  by = each(Hand.mouse, :finger)
  (tab, world) = (open_forest(by: by), twin())
  sapling = crowns_in_reach(world, tree => tree.is_alive() and tree.growth < 0.3)[0]

  // The masthead is at its fullest in a drought.
  tab.press("f")
  expect becomes_true(15s, () => tab.is_visible("Drought"))
  for key in ["p", "4", "r"] { tab.press(key) }
  touch(tab, sapling, by)
  tab.press("5")

  var faults = List<Text>()
  for (across, down) in windows {
    // The sight comes up on a tree in the middle, and each try at stripping that is refused.
    tab.resize(across, down)
    hover(tab, vec2(2, 2))
    for _ in 0..4 { tab.press("t") }
    wait(500ms)
    expect offers_undo(tab) and tab.count(css(".tree-card")) == 1 and tab.count(css(".toast")) > 0
    is_fine = have_room(tab, "button", across, down)
      and are_clear_of(tab, "header button", ".record, .tree-card")
      and are_clear_of(tab, ":is(header, .dock) button", ".toast")
    if not is_fine { faults.push("forest {across}x{down}") }
  }

  tab.press("l")
  wait(3s)
  for (across, down) in windows {
    tab.resize(across, down)
    wait(100ms)
    is_fine =
      have_room(tab, "button", across, down) and are_clear_of(tab, "header button", ".record")
    if not is_fine { faults.push("log {across}x{down}") }
  }

  for _ in 0..2 { tab.click("Strip this log") }
  expect becomes_true(1s, () => tab.is_visible("That log is already stripped."))
  tab.press("?")
  expect not tab.is_visible("That log is already stripped.")
  for (across, down) in windows {
    tab.resize(across, down)
    wait(100ms)
    if not have_room(tab, "dialog button", across, down) { faults.push("guide {across}x{down}") }
  }

  expect faults.join(", ") == ""
}

test "a low window shows only the newest notice" {
  set_time_limit(480s)
  tab = open_forest(640, 360, :finger)
  for key in ["u", "5", "t", "t"] { tab.press(key) }
  wait(500ms)
  expect tab.is_visible("Only a fallen log can be stripped.")
    and not tab.is_visible(nothing_to_undo)
  tab.resize(640, 480)
  expect tab.is_visible(nothing_to_undo)
}

test "in a low window, the keys can reach the record and scroll to its chart" {
  set_time_limit(480s)
  tab = open_forest()
  tab.focus("Field guide")
  for key in ["tab", "enter"] { tab.press(key) }
  wait(100ms)
  record = tab.bounding_box(css(".record"))
  expect tab.bounding_box(css(".chart .key")).y > record.y + record.height
  tab.press("tab")
  expect tab.is_focused(css(".record"))
  tab.press("end")
  expect becomes_true(5s, () => tab.bounding_box(css(".chart .key")).y < record.y + record.height)
}

test "the forest comes back after the browser takes its GPU away" {
  set_time_limit(480s)
  (tab, world) = (open_forest(), twin())
  tab.lose_gpu(missing_for: 1s)
  wait(3s)
  expect is_green(look(tab, [pixel_of(world, quiet_tree(world), 0.6)])[0])
}

test "a browser with no GPU is told what the page needs" {
  tab = open_tab("/")
  wait(50ms)
  expect tab.is_visible("This page needs WebGPU.")
}
