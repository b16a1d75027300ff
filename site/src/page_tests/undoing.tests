// Undoing a felling, by its button or with U.
import shading { Vec2, vec2 }
import test_tabs { BrowserTab, css, wait }
import ../life/forest_helpers { gold_tree, is_sapling }
import ../world { World }
import ../world_helpers { pixel_of }
import ./helpers { as_felled, card_at, crowns_in_reach, felled_and_alive, hover, is_green, is_warm }
import ./helpers { left_spruce, look, nothing_to_undo, offers_undo, open_forest, open_with_axe }
import ./helpers { play_for, record_on, touch, twin }

with test_tabs

fn healthy_crowns(world: World) -> List<Vec2> {
  crowns_in_reach(world, tree => tree.is_alive() and tree.growth == 1 and tree.resin.units > 90)
}

// The toast covers some of the trees, so this points at the sky and waits for it to go.
fn expect_u_to_be_refused(tab: BrowserTab) {
  expect not offers_undo(tab) and not tab.is_visible(nothing_to_undo)
  before = record_on(tab)
  tab.press("u")
  expect record_on(tab) == before and tab.is_visible(nothing_to_undo)
  hover(tab, vec2(400, 20))
  wait(3s)
}

test "U is refused at the start, undoes a felling once however long it's held, and is in the guide" {
  set_time_limit(480s)
  (tab, world) = (open_forest(), twin())
  tab.press("u")
  wait(100ms)
  expect tab.is_visible(nothing_to_undo) and tab.is_visible("89 trees")
  wait(4s)

  tab.click("Fell")
  touch(tab, pixel_of(world, left_spruce(world), 0.6))
  expect tab.is_visible("88 trees")
  tab.key_down("u")
  tab.key_repeat("u")
  tab.key_up("u")
  wait(100ms)
  expect tab.is_visible("89 trees") and not tab.is_visible(nothing_to_undo)

  tab.press("?")
  (labels, keys) = (tab.texts(css(".guide dt")), tab.texts(css(".guide dd")))
  expect labels.find("Undo felling").map(row => keys[row]) == "U"
}

test "the button shows after a felling, undoes it and goes, and the keys still work" {
  set_time_limit(480s)
  (tab, crown) = (open_with_axe(), healthy_crowns(twin())[0])
  card = card_at(tab, crown)
  expect card[0] == "A healthy spruce"
  expect_u_to_be_refused(tab)

  touch(tab, crown)
  expect felled_and_alive(tab) == ["1", "88"] and offers_undo(tab)
  tab.click("Undo felling")
  expect felled_and_alive(tab) == ["0", "89"] and not offers_undo(tab)
  expect card_at(tab, crown) == card
  tab.press("3")
  expect tab.attribute("Water", "aria-pressed") == "true"
}

test "a tree that has landed stands up green with its resin, whatever the tool, and can fall again" {
  set_time_limit(480s)
  (tab, world) = (open_forest(), twin())
  (trunk, crown) =
    (pixel_of(world, left_spruce(world), 0.15), pixel_of(world, left_spruce(world), 0.6))
  card = card_at(tab, crown)
  expect card[0] == "A healthy spruce" and card[2] == "0"
  tab.click("Fell")
  touch(tab, crown)
  play_for(tab, 3s)
  tab.click("Water")
  down = look(tab, [trunk])
  expect card_at(tab, crown).get(1) != card[1]

  tab.press("u")
  expect card_at(tab, crown)[..2] == card[..2]
  up = look(tab, [trunk, crown])
  expect is_warm(up[0]) and up[0].r > down[0].r + 30 and is_green(up[1])

  tab.click("Fell")
  touch(tab, crown)
  tab.press("r")
  expect felled_and_alive(tab)[0] == "1"
  tab.click("Undo felling")
  expect felled_and_alive(tab)[0] == "0"
}

test "of two fellings only the second can be undone" {
  set_time_limit(480s)
  (tab, crowns) = (open_with_axe(), healthy_crowns(twin()))
  for crown in crowns[..2] { touch(tab, crown) }
  tab.press("u")
  expect crowns[..2].map(crown => card_at(tab, crown)[0]) == ["Falling", "A healthy spruce"]
  expect_u_to_be_refused(tab)
  expect felled_and_alive(tab) == ["1", "88"]
}

test "felling the gold tree is never undone, and leaves the offer as it was" {
  set_time_limit(480s)
  (tab, world) = (open_forest(), twin())
  (healthy, gold) = (healthy_crowns(world)[0], pixel_of(world, gold_tree(world.forest), 0.7))
  is_alone = each(false, true)
  tab.click("Fell")
  if not is_alone { touch(tab, healthy) }
  touch(tab, gold)
  tab.press("r")
  if is_alone { expect_u_to_be_refused(tab) } else { tab.press("u") }
  expect felled_and_alive(tab) == ["0", "89"]
  expect card_at(tab, healthy)[0] == "A healthy spruce"

  tab.press("r")
  play_for(tab, 2s)
  log = as_felled(gold_tree(world.forest), 2)
  expect card_at(tab, pixel_of(world, log, 0.5))[0] == "A fallen log"
}

test "the offer outlasts nine seconds of play and a minute's pause, but not eleven seconds" {
  set_time_limit(480s)
  tab = open_with_axe()
  crown = crowns_in_reach(twin(), is_sapling)[0]
  card = card_at(tab, crown)
  expect card[0] == "A sapling, too thin for beetles"
  played = each(9s, 11s)
  touch(tab, crown)
  play_for(tab, played)
  wait(1m)
  if played == 9s {
    tab.click("Undo felling")
    expect felled_and_alive(tab)[0] == "0" and card_at(tab, crown)[..2] == card[..2]
  } else {
    expect_u_to_be_refused(tab)
    expect felled_and_alive(tab)[0] == "1"
  }
}

test "a new forest ends the offer" {
  set_time_limit(480s)
  tab = open_with_axe()
  touch(tab, healthy_crowns(twin())[0])
  expect offers_undo(tab)
  tab.press("?")
  tab.click("Start a new forest")
  expect felled_and_alive(tab)[0] == "0"
  expect_u_to_be_refused(tab)
}
