import shading { vec2 }
import ./life/dice { Dice }
import ./life/forest_helpers { first_log }
import ./life/pace { tick }

test "a tree is described truly at each stage from sapling to log" {
  var dice = Dice(1), tree = Tree(1, vec2(100, 60), 1, edit dice)
  expect condition_of(Tree(2, vec2(100, 60), 0.3, edit dice), 0) == :sapling
  expect (condition_of(tree, 1), condition_of(tree, 9)) == (:healthy, :attacked)

  for _ in 0..100 { tree.age(1, 0.1, false) }
  expect condition_of(tree, 0) == :thirsty
  while tree.resin.units > 5 { _ = tree.receive(1, 3, vec2(0, 0.1), edit dice) }
  expect condition_of(tree, 0) == :drained
  while tree.is_alive() { _ = tree.receive(1, 3, vec2(0, 0.1), edit dice) }
  expect condition_of(tree, 9) == :overcome

  tree.fell()
  expect condition_of(tree, 0) == :falling
  tree.age(2, 0.1, false)
  expect condition_of(tree, 0) == :log
  _ = tree.strip()
  expect condition_of(tree, 0) == :stripped
}

test "a feeding larva needs 26 patches, and is ready to pupate once it has had that many or more" {
  logs = World(1).forest.stand.trees.values().filter(tree => tree.is_log())
  var told = Map<Text, Int>()
  for gallery in logs.filter_map(log => log.gallery) {
    for number, larva in gallery.occupants {
      if larva.stage != :feeding or gallery.tunnels.bark.portions[number] < 25 { continue }
      story = story_of(gallery, number).replace("A larva of beetle {larva.tag.with_commas()}. ", "")
      told.get_or_insert(story, 0) += 1
    }
  }

  expect told.keys().sorted() == [
    "It has eaten 25 patches, and needs 26.",
    "It has eaten 26 patches, and is ready to pupate.",
    "It has eaten 27 patches, and is ready to pupate.",
  ]
  expect told["It has eaten 26 patches, and is ready to pupate."] == 13
  expect told["It has eaten 27 patches, and is ready to pupate."] == 17
}

test "the first log tells of mothers who are laying or done, an egg, and larvae that flew or starved" {
  gallery = copy (first_log(World(1).forest).gallery else panic("beetles found it"))
  stories = List.filled_by(gallery.occupants.size, number => story_of(gallery, number))
  expect stories.has("The corridor of beetle 1,150, who laid 22 eggs.")
  expect stories.has("The corridor of beetle 454, who has laid 3 eggs so far.")
  expect stories.has("An egg of beetle 845.")
  expect stories.has("A larva of beetle 1,150. It ate 28 patches, grew wings and flew.")
  expect stories.has("A larva of beetle 1,150. It was boxed in after 14 patches, and starved.")
}

fn resin_borers_and_invitation(world: World) -> (Int, Int, Int) {
  tree = Report.of(world).tree else panic("the pointer is on a tree")
  (tree.resin, tree.boring, tree.signals.invitation)
}

test "watering an attacked tree keeps up its resin, and washes off its beetles and their scent" {
  var neglected = World(1)
  neglected.camera.resize(vec2(1280, 720))
  _ = neglected.handle(:point(vec2(968, 388)))
  expect resin_borers_and_invitation(neglected) == (111, 68, 1016)

  var watered = copy neglected
  expect watered.handle(:touch(vec2(968, 388), :water)) is none
  for _ in 0..40 {
    watered.advance(tick, 1)
    neglected.advance(tick, 1)
  }

  expect resin_borers_and_invitation(watered) == (101, 18, 84)
  expect resin_borers_and_invitation(neglected) == (60, 71, 1077)
}
