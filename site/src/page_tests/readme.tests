// The example in README.md, step by step.
import test_tabs { css, wait }
import ../life/forest_helpers { gold_tree }
import ../world_helpers { pixel_of }
import ./helpers { as_felled, caption, hover, open_forest, play_for, touch, twin }

with test_tabs

test "a new visitor peels a log, fells and strips the gold tree, and reads the record" {
  set_time_limit(480s)
  (tab, world) = (open_forest(is_motion_reduced: false), twin())
  gold = gold_tree(world.forest)

  // It takes a visitor a moment to find the button.
  wait(each(0s, 5s))
  tab.click("Pause")

  tab.click("Peel")
  wait(2s)
  expect caption(tab)[0].ends_with(" mothers")
  tab.click("Back to the forest")
  wait(1s)

  tab.click("Fell")
  touch(tab, pixel_of(world, gold, 0.7))
  play_for(tab, 2s)

  tab.click("Strip")
  log = pixel_of(world, as_felled(gold, 2), 0.3)
  hover(tab, log)
  growing = tab.texts(css(".tree-card dd"))[1]
  expect growing.to_int() is some(200..=499)
  touch(tab, log)

  tab.press("r")
  wait(100ms)
  rows = tab.texts(css(".record dl > div"))
  expect rows.has("Killed by stripping {growing}") and rows.has("Felled 0")
}
