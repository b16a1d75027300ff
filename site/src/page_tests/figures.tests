// What the masthead, a tree's card and an open log say, in words and figures.
import shading { vec2 }
import test_tabs { css, wait }
import ../life/forest_helpers { borers }
import ../life/tree { Tree }
import ../picking { point_on }
import ../world_helpers { gallery_on_show, pixel_of, plate_on_show, targets }
import ./helpers { caption, hover, is_blue, look, open_forest, peel_front_log, twin }

with test_tabs

test "the page counts the trees and beetles, and tells of the tree under the pointer" {
  set_time_limit(480s)
  (tab, world) = (open_forest(), twin())
  (trees, beetles) = (world.forest.stand.trees.values(), world.forest.swarm.beetles)
  living = trees.filter(tree => tree.life is :living)
  expect living.size < trees.size
  expect tab.texts(css(".tally span"))
    == ["{living.size} trees", "{beetles.size.with_commas()} beetles", "Fair"]
  expect tab.count(css(".tree-card")) == 0

  in_sight = targets(world, 0.7, Tree.is_alive).map(target => target.tree)
  tree = in_sight.filter(one => one.resin.units > 60).max_by(one => borers(world.forest, one.id))
    else panic("there are trees")
  boring = borers(world.forest, tree.id)
  signals = world.forest.air.signals(tree.at)
  hover(tab, pixel_of(world, tree, 0.7))
  expect tab.texts(css(".tree-card h2")) == ["Under attack"]
  expect tab.texts(css(".tree-card dt"))
    == ["Resin", "Boring in", "Pitched out", "Invitation", "Crowding"]
  figures = [Int(tree.resin.units), boring, tree.repelled, signals.invitation, signals.crowding]
  expect tab.texts(css(".tree-card dd")) == figures.map(figure => figure.with_commas())

  // Its gauge is lit as far as its resin reaches, and dark beyond.
  gauge = point_on(tree, 0) + vec2(0, 1.8)
  full_to = (F32(tree.resin.units) / 150 - 1) * 3.9
  colors =
    look(tab, [full_to - 0.4, full_to + 0.9].map(x => world.camera.to_window(gauge + vec2(x, 0))))
  expect colors[0].r > 200 and colors[1].r < 150
}

test "an open log counts its brood, and tells whose tunnel is under the pointer" {
  set_time_limit(480s)
  tab = open_forest()
  var world = twin()
  peel_front_log(tab, edit world)
  (gallery, plate) = (gallery_on_show(world), plate_on_show(world))
  (mothers, starved) = (gallery.occupants.count(one => one.is_mother()), gallery.count(:starved))
  flown = gallery.count(:flown)
  growing = gallery.occupants.size - mothers - starved - flown
  expect tab.texts(css(".tally span"))
    == ["{mothers} mothers", "{growing} growing", "{flown} flown", "{starved} starved"]

  number = gallery.occupants.find_where(one => one.stage == :pupa) else panic("one has pupated")
  eaten = gallery.tunnels.bark.meals.count(meal => meal.eater == number)
  tunnel = plate.to_window(gallery.tunnels.cuts.filter(cut => cut.eater == number)[10].to)
  hover(tab, tunnel)
  mother = gallery.occupants[number].tag.with_commas()
  expect tab.is_visible(
    "A larva of beetle {mother}. It ate {eaten} patches, and is becoming a beetle."
  )
  expect is_blue(look(tab, [tunnel])[0])

  tab.click("Back to the forest")
  wait(1s)
  expect tab.is_visible("Engravers Under the Bark") and not tab.is_visible("Under the bark")
  tab.click("Peel")
  wait(100ms)
  expect tab.is_visible("Under the bark")
}

test "Peel and Next log go round the three opening logs, each with its own counts" {
  set_time_limit(480s)
  tab = open_forest()
  captions = ["Peel", "Next log", "Next log", "Next log"].map(button => {
    tab.click(button)
    wait(100ms)
    caption(tab).join(", ")
  })

  expect captions == [
    "20 mothers, 195 growing, 7 flown, 81 starved",
    "21 mothers, 195 growing, 18 flown, 159 starved",
    "19 mothers, 256 growing, 4 flown, 78 starved",
    "20 mothers, 195 growing, 7 flown, 81 starved",
  ]
}
