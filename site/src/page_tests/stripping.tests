// Stripping a log, by its button or with the tool. log_picture.tests has how it looks afterward.
import test_tabs { css, wait }
import ../life/forest_helpers { first_log, gold_tree }
import ../life/gallery { Stage }
import ../world_helpers { gallery_on_show, pixel_of, plate_on_show }
import ./helpers { caption, hover, open_forest, peel_front_log, play_for, touch, twin, uncovered }

with test_tabs

test "an open log is stripped by its button, stays as it was left, and can't be stripped again" {
  set_time_limit(480s)
  (tab, world) = (open_forest(), twin())
  tab.press("l")
  wait(2s)
  expect caption(tab) == ["20 mothers", "195 growing", "7 flown", "81 starved"]
  tab.focus("Strip this log")
  tab.press("enter")
  wait(100ms)
  stripped: List<Text> = ["20 mothers", "0 growing", "7 flown", "81 starved", "195 killed"]
  expect caption(tab) == stripped
  play_for(tab, 30s)
  expect caption(tab) == stripped

  tab.click("Back to the forest")
  wait(1s)
  tab.press("5")
  log = pixel_of(world, first_log(world.forest), 0.3)
  expect not tab.is_visible("That log is already stripped.")
  touch(tab, log)
  expect tab.is_visible("That log is already stripped.") and caption(tab) == []
  expect tab.texts(css(".tree-card h2")) == ["A stripped log"]
  tab.click("Look")
  touch(tab, log)
  expect caption(tab) == stripped
}

test "pointing at one of the killed tells what it was, and its fate" {
  set_time_limit(480s)
  tab = open_forest()
  var world = twin()
  peel_front_log(tab, edit world)
  (gallery, plate) = (gallery_on_show(world), plate_on_show(world))
  tab.click("Strip this log")
  for (stage, name) in [(Stage.egg, "An egg"), (:feeding, "A larva"), (:pupa, "A pupa")] {
    one = uncovered(gallery).first_where(one => one.stage == stage) else panic("it has each")
    hover(tab, plate.to_window(one.at))
    story = tab.texts(css(".hint"))[0]
    expect story.starts_with("{name} of beetle {one.tag.with_commas()}.")
    expect story.ends_with("was killed by stripping.")
  }
}

test "the gold tree's card has its young, and it has to be felled before it can be stripped" {
  set_time_limit(480s)
  tab = open_forest()
  var world = twin()
  gold = copy gold_tree(world.forest)
  crown = pixel_of(world, gold, 0.7)
  tab.click("Strip")
  touch(tab, crown)
  expect tab.is_visible("Only a fallen log can be stripped.")
  expect tab.texts(css(".tree-card dt"))[..3] == ["Mothers inside", "Young growing", "Young flown"]
  expect tab.texts(css(".tree-card dd"))[1..3] == ["264", "0"]

  tab.click("Fell")
  touch(tab, crown)
  play_for(tab, 2s)
  _ = world.handle(:touch(crown, :fell))
  world.advance(2, 1)
  log = pixel_of(world, world.forest.stand.trees[gold.id], 0.3)
  tab.click("Strip")
  hover(tab, log)
  expect tab.texts(css(".tree-card p")) == ["Touch it to strip it."]
  touch(tab, log)
  play_for(tab, 30s)
  hover(tab, log)
  expect tab.texts(css(".tree-card h2")) == ["A stripped log"]
  expect tab.texts(css(".tree-card dd"))[1..3] == ["0", "0"]
}
