// A click or a tap that was meant for "Undo felling", but comes just after the button has gone.
import shading { Vec2, vec2 }
import test_tabs { BoundingBox, BrowserTab, becomes_true, css, wait }
import ../world { World }
import ../world_helpers { Target, pixel_of, targets }
import ./helpers { Hand, aim, card_at, felled_and_alive, hover, offers_undo, open_forest }
import ./helpers { open_with_axe, play_for, touch, touch_in, twin }

with test_tabs

// At 800 by 480, the button that undoes the felling of this spruce hides another at this pixel.
const middle_spruce: Vec2 = vec2(400, 240)
const on_undo: Vec2 = vec2(584, 392)

fn corner_of(box: BoundingBox) -> Vec2 { vec2(F32(box.x), F32(box.y)) }

test "a double click on the button to undo fells nothing, but a click there two seconds later does" {
  set_time_limit(480s)
  tab = open_with_axe()
  touch(tab, middle_spruce)
  touch_in(tab, css(".undo"), on_undo - corner_of(tab.bounding_box(css(".undo"))), :mouse)
  wait(50ms)
  touch(tab, on_undo)
  expect felled_and_alive(tab) == ["0", "89"] and not offers_undo(tab)
  wait(2s)
  touch(tab, on_undo)
  expect felled_and_alive(tab) == ["1", "88"]
}

test "a click that's half a second too late for the button to undo fells nothing" {
  set_time_limit(480s)
  tab = open_with_axe()
  touch(tab, middle_spruce)
  tab.click("Play")
  expect offers_undo(tab) and becomes_true(6s, () => not offers_undo(tab))
  wait(500ms)
  touch(tab, on_undo)
  expect felled_and_alive(tab)[0] == "1"
}

test "just after the button to undo goes, a touch beside its place acts, and so does the button" {
  set_time_limit(480s)
  tab = open_with_axe()
  touch(tab, middle_spruce)
  box = tab.bounding_box(css(".undo"))
  tab.press("u")
  expect felled_and_alive(tab) == ["0", "89"]
  touch(tab, vec2(on_undo.x, F32(box.y) - 2))
  expect felled_and_alive(tab) == ["1", "88"]
  tab.click("Undo felling")
  expect felled_and_alive(tab) == ["0", "89"]
}

test "where the button to undo just was, a slow click does nothing, but T and a drag still work" {
  set_time_limit(480s)
  tab = open_with_axe()
  touch(tab, middle_spruce)
  aim(tab, middle_spruce, vec2(590, 390))
  tab.press("u")
  expect felled_and_alive(tab) == ["0", "89"]
  tab.press("t")
  expect felled_and_alive(tab) == ["1", "88"]

  tab.press("u")
  wait(100ms)
  hover(tab, on_undo)
  tab.pointer_down()
  wait(2s)
  tab.pointer_up()
  expect felled_and_alive(tab) == ["0", "89"]

  card = card_at(tab, middle_spruce)
  touch(tab, middle_spruce)
  tab.press("u")
  wait(100ms)
  hover(tab, on_undo)
  tab.pointer_down()
  hover(tab, on_undo + vec2(40, 0))
  tab.pointer_up()
  expect card_at(tab, middle_spruce) != card and card_at(tab, middle_spruce + vec2(40, 0)) == card
}

// ## Each way for the button to go

type Ending = button | key | key_in_its_log | time | beetle | stripping | seedling | new_forest

// Fells a tree, and ends the offer to undo that. Returns where the button was last seen.
fn end_offer(tab: BrowserTab, take world: World, ending: Ending, by: Hand) -> BoundingBox {
  middle = world.camera.window / 2
  living = targets(world, 0.6, one => one.is_alive() and one.is_host() == (ending == :beetle))
  Target { tree, pixel } =
    living.min_by(one => (one.pixel - middle).length()) else panic("there are trees")
  tab.press("4")
  touch(tab, pixel, by)
  _ = world.handle(:touch(pixel, :fell))

  if ending is :key_in_its_log | :stripping {
    play_for(tab, 3s)
    world.advance(3, 1)
    tab.press("5")
  }

  log = pixel_of(world, world.forest.stand.trees[tree.id], 0.3)
  if ending == :key_in_its_log {
    tab.press("1")
    touch(tab, log, by)
  }

  if ending == :seedling { tab.press("2") }
  wait(100ms)
  box = tab.bounding_box(css(".undo"))
  match ending {
    :button => touch_in(tab, css(".undo"), vec2(20, 20), by)
    :key | :key_in_its_log => tab.press("u")
    :time | :beetle => tab.press("p")
    :stripping => touch(tab, log, by)
    :seedling => touch(tab, pixel_of(world, tree, 0) + vec2(22, 0), by)
    :new_forest => {
      tab.press("?")
      tab.click("Start a new forest")
    }
  }

  expect becomes_true(11s, () => not offers_undo(tab))
  if ending is :time | :beetle { tab.press("p") }
  box
}

// With Plant chosen, any touch changes this: it plants, opens a log or is refused.
fn outcome(tab: BrowserTab) -> List<Text> { tab.texts(css(".tally span, .toast")) }

test "however the button to undo goes, a touch anywhere it was does nothing for one second" {
  set_time_limit(1920s)
  (across, down, by) = each((800, 480, Hand.mouse), (360, 640, Hand.finger))
  tab = open_forest(across, down, by)
  box = end_offer(tab, twin(across, down), each(Ending.all), by)
  tab.press("2")
  size = vec2(F32(box.width), F32(box.height)) - 2
  spots = [vec2(0, 0), vec2(1, 0), vec2(0, 1), vec2(1, 1), vec2(0.5, 0.5)]
  pixels = spots.map(spot => corner_of(box) + 1 + size * spot)
  (before, shown) = (outcome(tab), tab.screen())
  for pixel in pixels { touch(tab, pixel, by) }
  wait(300ms)
  touch(tab, pixels[4], by)
  expect outcome(tab) == before

  // A mouse brings up a tree's card just by being there, but a finger has to touch.
  expect by == :mouse or tab.screen() == shown
  wait(200ms)
  touch(tab, pixels[4], by)
  expect outcome(tab) != before
}
