import shading { vec2 }
import ./life/dice { Dice }

test "a tree is described truly at each stage from sapling to log" {
  var dice = Dice(1), tree = Tree(1, vec2(100, 60), 1, edit dice)
  expect condition_of(Tree(2, vec2(100, 60), 0.3, edit dice), 0) == :sapling
  expect (condition_of(tree, 1), condition_of(tree, 9)) == (:healthy, :attacked)

  for _ in 0..100 { tree.age(1, 0.1, false) }
  expect condition_of(tree, 0) == :thirsty
  while tree.resin.units > 5 { _ = tree.receive(1, 3, vec2(0, 0.1), edit dice) }
  expect condition_of(tree, 0) == :drained
  while tree.is_alive() { _ = tree.receive(1, 3, vec2(0, 0.1), edit dice) }
  expect condition_of(tree, 9) == :overcome

  tree.fell()
  expect condition_of(tree, 0) == :falling
  tree.age(2, 0.1, false)
  expect condition_of(tree, 0) == :log
  _ = tree.strip()
  expect condition_of(tree, 0) == :stripped
}

test "a feeding larva needs 26 patches, and is ready to pupate once it has had that many or more" {
  logs = World(1).forest.stand.trees.values().filter(tree => tree.is_log())
  var told = Map<Text, Int>()
  for gallery in logs.filter_map(log => log.gallery) {
    for number, larva in gallery.occupants {
      if larva.stage != :feeding or gallery.tunnels.bark.portions[number] < 25 { continue }
      story = story_of(gallery, number).replace("A larva of beetle {larva.tag.with_commas()}. ", "")
      told.get_or_insert(story, 0) += 1
    }
  }

  expect told.keys().sorted() == [
    "It has eaten 25 patches, and needs 26.",
    "It has eaten 26 patches, and is ready to pupate.",
    "It has eaten 27 patches, and is ready to pupate.",
  ]
  expect told["It has eaten 26 patches, and is ready to pupate."] == 13
  expect told["It has eaten 27 patches, and is ready to pupate."] == 17
}
