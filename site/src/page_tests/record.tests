// The forester's record and its chart.
import test_tabs { BrowserTab, css, wait }
import ../life/forest_helpers { gold_tree }
import ../world { World }
import ../world_helpers { pixel_of }
import ./helpers { left_spruce, open_forest, plant_seedling, play_for, record_on, touch, twin }

with test_tabs

test "the record opens with nothing counted, and follows a stripping in an open log" {
  set_time_limit(480s)
  tab = open_forest()
  expect record_on(tab) == ("", "")
  tab.press("r")
  expect record_on(tab) == ("89 0 0 0 0 89", "910 0 0 0 0 0 910")
  expect tab.texts(css(".record .trees dt"))
    == ["Alive at the start", "Planted", "Self-seeded", "Killed by beetles", "Felled", "Alive now"]
  expect tab.texts(css(".record .young dt")) == [
    "Growing at the start",
    "Eggs laid",
    "Flown",
    "Starved",
    "Killed by stripping",
    "Lost with a rotten log",
    "Growing now",
  ]

  tab.press("l")
  wait(100ms)
  for _ in 0..2 {
    tab.click("Strip this log")
    expect record_on(tab) == ("89 0 0 0 0 89", "910 0 0 0 195 0 715")
    expect tab.count(css(".chart .mark")) == 1
  }

  tab.click(css(".record-button"))
  expect record_on(tab) == ("", "")
  tab.press("escape")
  wait(1s)
  tab.click(css(".record-button"))
  expect record_on(tab) == ("89 0 0 0 0 89", "910 0 0 0 195 0 715")
  tab.press("r")
  expect record_on(tab) == ("", "")
}

test "each count has its own line as the forest runs on, and a new forest starts a new record" {
  set_time_limit(480s)
  tab = open_forest()
  var world = twin()
  floor = plant_seedling(edit world)
  tab.press("2")
  touch(tab, floor)
  tab.press("4")
  for tree in [gold_tree(world.forest), left_spruce(world)] {
    touch(tab, pixel_of(world, tree, 0.7))
  }

  tab.press("r")
  expect record_on(tab) == ("89 1 0 0 1 89", "910 0 0 0 0 0 910")

  // The page stops on some tick within a second of the twentieth.
  play_for(tab, 20s)
  for tree in [gold_tree(world.forest), left_spruce(world)] {
    _ = world.handle(:touch(pixel_of(world, tree, 0.7), :fell))
  }

  world.advance(19, 1)
  shown = record_on(tab)
  var expected = List<(Text, Text)>()
  for _ in 0..40 {
    world.advance(0.05, 1)
    now = world.record.counts(world.forest)
    trees = [89, 1, now.seeded, now.overcome, 1, now.alive]
    young = [910, now.laid, now.flown, now.starved, 0, 0, now.growing]
    expected.push(
      (trees.map(n => n.with_commas()).join(" "), young.map(n => n.with_commas()).join(" "))
    )
  }

  expect expected.has(shown)

  tab.press("?")
  tab.click("Start a new forest")
  trees = World(2).forest.stand.trees.values()
  (alive, growing) =
    (trees.count(tree => tree.is_alive()), trees.sum(tree => tree.growing()).with_commas())
  expect record_on(tab) == ("{alive} 0 0 0 0 {alive}", "{growing} 0 0 0 0 0 {growing}")
}

// Where the middle of each of these is on the chart, in percent from its left and its bottom.
fn on_chart(tab: BrowserTab, selector: Literal) -> List<(F64, F64)> {
  plot = tab.bounding_box(css(".chart svg"))
  tab.bounding_boxes(css(selector)).map(box => {
    (x, y) = (box.x + box.width / 2 - plot.x, plot.y + plot.height - box.y - box.height / 2)
    (x * 100 / plot.width, y * 100 / plot.height)
  })
}

fn is_at(places: [(F64, F64)], x: F64, y: F64) -> Bool {
  places.size == 1 and (places[0].0 - x).abs() < 1 and (places[0].1 - y).abs() < 1.5
}

test "the chart has each line on its own scale, a drought and a stripping, until a new forest" {
  set_time_limit(480s)
  tab = open_forest()
  for key in ["r", "l"] { tab.press(key) }
  wait(100ms)
  expect tab.texts(css(".chart figcaption span")) == ["Living trees", "Beetles in the open"]
  expect tab.texts(css(".scale.tree-line span")) == ["100", "50", "0"]
  expect tab.texts(css(".scale.beetle-line span")) == ["3,000", "1,500", "0"]
  expect is_at(on_chart(tab, ".tree-line .dot"), 100, 89)
  expect is_at(on_chart(tab, ".beetle-line .dot"), 100, 2362.0 / 30)

  // In 150 seconds of the forest's time, the drought is from the 48th to the 122nd.
  tab.click("Strip this log")
  for key in ["escape", "f"] { tab.press(key) }
  wait(37.5s)
  tab.press("p")
  expect is_at(on_chart(tab, ".chart .mark"), 75, 0)
  expect is_at(on_chart(tab, ".chart rect"), 75 + 85.0 / 6, 50)
  expect on_chart(tab, ".chart polyline").map(place => place.0.floor()) == [87.0, 87.0]
  expect tab.texts(css(".chart .key span")) == ["Drought", "1 stripping"]

  tab.press("?")
  tab.click("Start a new forest")
  wait(100ms)
  expect tab.count(css(".chart .mark")) == 0 and tab.count(css(".chart rect")) == 0
  expect on_chart(tab, ".chart polyline").map(place => place.0.round()) == [100.0, 100.0]
}
