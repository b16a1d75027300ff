// Where the panels and the buttons are, in windows of each size and for a mouse or a finger.
import shading { vec2 }
import test_tabs { BoundingBox, BrowserTab, becomes_true, css, wait }
import ../world_helpers { pixel_of }
import ./helpers { Hand, crowns_in_reach, hover, nothing_to_undo, offers_undo, open_forest, touch }
import ./helpers { touch_in, twin }

with test_tabs

// ## On a phone

fn expect_to_fit_a_phone(tab: BrowserTab) {
  wait(100ms)
  for box in tab.bounding_boxes(css(".panel")) { expect box.x >= 0 and box.x + box.width <= 360 }
  expect not tab.overflows_horizontally(css(".dock .panel"))
  expect not tab.overflows_horizontally(css(".record"))
  (above, record) = (tab.bounding_box(css("header")), tab.bounding_box(css(".record")))
  expect above.y + above.height <= record.y
  expect record.y + record.height <= tab.bounding_box(css(".dock")).y
}

test "the panels fit a phone" {
  set_time_limit(480s)
  tab = open_forest()
  tab.resize(360, 740)
  tab.press("r")
  expect_to_fit_a_phone(tab)
  tab.click("Peel")
  wait(100ms)
  tab.click("Strip this log")
  expect_to_fit_a_phone(tab)
}

test "the button to undo moves no other, and fits a phone with each tool and over an open log" {
  set_time_limit(480s)
  tab = open_forest()
  across = each(800, 360)
  tab.resize(across, 740)
  world = twin(across, 740)
  tab.press("4")
  wait(100ms)
  others = tab.bounding_boxes(css("button"))
  crowns = world.forest.stand.trees.values().map(tree => pixel_of(world, tree, 0.6))
  touch(tab, crowns.min_by(at => (at - vec2(180, 300)).length()) else panic("there are trees"))
  expect offers_undo(tab) and tab.bounding_boxes(css("button:not(.undo)")) == others

  tab.resize(360, 740)
  tab.press("r")
  for key in ["1", "2", "3", "4", "5", "l"] {
    tab.press(key)
    expect_to_fit_a_phone(tab)
    button = tab.bounding_box(css(".undo"))
    expect button.x >= 0 and button.x + button.width <= 360
    expect not tab.overflows_horizontally(css(".undo"))
  }
}

fn is_in_window(box: BoundingBox, across: Int, down: Int) -> Bool {
  0 <= box.x <= F64(across) - box.width and 0 <= box.y <= F64(down) - box.height
}

test "on a phone that's turned sideways, every button is in view and Fast forward can be tapped" {
  set_time_limit(480s)
  tab = open_forest(667, 375, :finger)
  for key in ["4", "t", "t"] { tab.press(key) }
  for key in ["4", "l"] {
    tab.press(key)
    for across in [641, 667, 695] {
      tab.resize(across, 375)
      wait(100ms)
      expect offers_undo(tab)
      expect tab.bounding_boxes(css("button")).all(box => is_in_window(box, across, 375))
    }
  }

  tab.press("escape")
  wait(1s)
  tab.resize(641, 375)
  tab.tap("Fast forward")
  wait(15s)
  expect tab.is_visible("Drought")
}

test "on a touch screen, the field guide's button and the record's each take a tap at their edge" {
  set_time_limit(480s)
  (across, down) = each((360, 640), (820, 1180))
  tab = open_forest(across, down, :finger)
  for label in ["Field guide", "Forester's record"] {
    expect tab.bounding_box(label).width >= 44 and tab.bounding_box(label).height >= 44
  }

  touch_in(tab, "Forester's record", vec2(22, 1), :finger)
  expect tab.count(css(".record")) == 1 and tab.count(css("dialog")) == 0
  touch_in(tab, "Field guide", vec2(22, 43), :finger)
  expect tab.count(css(".record")) == 1 and tab.count(css("dialog")) == 1
}

// ## In a low window

test "a low window shows only the newest notice" {
  set_time_limit(480s)
  tab = open_forest(640, 360, :finger)
  for key in ["u", "5", "t", "t"] { tab.press(key) }
  wait(500ms)
  expect tab.is_visible("Only a fallen log can be stripped.")
    and not tab.is_visible(nothing_to_undo)
  tab.resize(640, 480)
  expect tab.is_visible(nothing_to_undo)
}

test "in a low window, the keys can reach the record and scroll to its chart" {
  set_time_limit(480s)
  tab = open_forest()
  tab.focus("Field guide")
  for key in ["tab", "enter"] { tab.press(key) }
  wait(100ms)
  record = tab.bounding_box(css(".record"))
  expect tab.bounding_box(css(".chart .key")).y > record.y + record.height
  tab.press("tab")
  expect tab.is_focused(css(".record"))
  tab.press("end")
  expect becomes_true(5s, () => tab.bounding_box(css(".chart .key")).y < record.y + record.height)
}

// ## In any window

fn do_overlap(a: BoundingBox, b: BoundingBox) -> Bool {
  max(a.x, b.x) < min(a.x + a.width, b.x + b.width)
    and max(a.y, b.y) < min(a.y + a.height, b.y + b.height)
}

// Whether each of these buttons is wholly in the window, and overlaps none of the others.
fn have_room(tab: BrowserTab, buttons: Str, across: Int, down: Int) -> Bool {
  boxes = tab.bounding_boxes(css(buttons))
  boxes.all(box => {
    is_in_window(box, across, down) and boxes.count(other => do_overlap(box, other)) == 1
  })
}

fn are_clear_of(tab: BrowserTab, buttons: Str, covers: Str) -> Bool {
  over = tab.bounding_boxes(css(covers))
  tab.bounding_boxes(css(buttons)).all(box => not over.any(cover => do_overlap(box, cover)))
}

// The smallest, those on each side of a change in the layout, and some common ones.
const windows: [(Int, Int); _] = [
  (360, 320),
  (360, 640),
  (390, 844),
  (568, 320),
  (640, 360),
  (640, 461),
  (641, 375),
  (667, 375),
  (695, 375),
  (740, 360),
  (760, 1024),
  (761, 360),
  (820, 1180),
  (844, 390),
  (1000, 620),
  (1280, 720),
]

test "in any window, by mouse or finger, every button is in view and clear of all the others" {
  set_time_limit(1920s)
  by = each(Hand.mouse, :finger)
  (tab, world) = (open_forest(by: by), twin())
  sapling = crowns_in_reach(world, tree => tree.is_alive() and tree.growth < 0.3)[0]

  // The masthead is at its fullest in a drought.
  tab.press("f")
  expect becomes_true(15s, () => tab.is_visible("Drought"))
  for key in ["p", "4", "r"] { tab.press(key) }
  touch(tab, sapling, by)
  tab.press("5")

  var faults = List<Text>()
  for (across, down) in windows {
    // The sight comes up on a tree in the middle, and each try at stripping that is refused.
    tab.resize(across, down)
    hover(tab, vec2(2, 2))
    for _ in 0..4 { tab.press("t") }
    wait(500ms)
    expect offers_undo(tab) and tab.count(css(".tree-card")) == 1 and tab.count(css(".toast")) > 0
    is_fine = have_room(tab, "button", across, down)
      and are_clear_of(tab, "header button", ".record, .tree-card")
      and are_clear_of(tab, ":is(header, .dock) button", ".toast")
    if not is_fine { faults.push("forest {across}x{down}") }
  }

  tab.press("l")
  wait(3s)
  for (across, down) in windows {
    tab.resize(across, down)
    wait(100ms)
    is_fine =
      have_room(tab, "button", across, down) and are_clear_of(tab, "header button", ".record")
    if not is_fine { faults.push("log {across}x{down}") }
  }

  for _ in 0..2 { tab.click("Strip this log") }
  expect becomes_true(1s, () => tab.is_visible("That log is already stripped."))
  tab.press("?")
  expect not tab.is_visible("That log is already stripped.")
  for (across, down) in windows {
    tab.resize(across, down)
    wait(100ms)
    if not have_room(tab, "dialog button", across, down) { faults.push("guide {across}x{down}") }
  }

  expect faults.join(", ") == ""
}
