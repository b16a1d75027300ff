fn grown_tree(edit dice: Dice) -> Tree { Tree(1, vec2(100, 60), 1, edit dice) }

fn attack(edit tree: Tree, edit dice: Dice) -> Reception {
  tree.receive(0, 2, vec2(0, 0.2), edit dice)
}

test "a crowd drains a tree, gets in and kills it" {
  var dice = Dice(1), tree = grown_tree(edit dice)
  failures = tree.resin.units / 2
  expect failures > 30
  for _ in 0..failures { expect attack(edit tree, edit dice) == :pitched_out }
  expect tree.is_alive() and tree.repelled == failures and tree.odor() == Odor {}

  expect attack(edit tree, edit dice) == :settled
  expect not tree.is_alive() and tree.resin.units == 0 and tree.mothers() == 1
}

test "a felled tree has no defense, and invites beetles until they fill it" {
  var dice = Dice(1), tree = grown_tree(edit dice)
  tree.fell()
  expect tree.odor().invitation > 0
  for _ in 0..5 { expect attack(edit tree, edit dice) == :settled }
  expect tree.odor().crowding == 0

  for _ in 0..100 { _ = attack(edit tree, edit dice) }
  expect tree.odor().crowding > tree.odor().invitation
  expect attack(edit tree, edit dice) == :no_room
}

test "a killed tree dries out, and topples by itself" {
  var dice = Dice(1), tree = grown_tree(edit dice)
  while tree.is_alive() { _ = attack(edit tree, edit dice) }
  for _ in 0..45 { tree.age(1, 0.5, false) }
  expect not tree.is_host() and not tree.is_fallen() and tree.odor() == Odor {}

  for _ in 0..30 { tree.age(1, 0.5, false) }
  expect tree.is_fallen() and not tree.was_felled()
}

test "a felled tree is only just felled until time passes, and a dead one never is" {
  var dice = Dice(1), tree = grown_tree(edit dice), dead = grown_tree(edit dice)
  for _ in 0..2 {
    tree.fell()
    expect tree.life == :just_felled
  }

  tree.age(1, 0.5, false)
  expect tree.life == :fallen(Fall { killer: :axe, dead_for: 1, fallen_for: 1 })

  while dead.is_alive() { _ = attack(edit dead, edit dice) }
  dead.age(5, 0.5, false)
  dead.fell()
  expect dead.life == :fallen(Fall { killer: :beetles, dead_for: 5, fallen_for: 0 })
}

test "a sapling is of no interest to beetles" {
  var dice = Dice(1)
  expect not Tree(1, vec2(100, 60), 0.3, edit dice).is_host()
}

test "only a log can be stripped, and only once, and then it has no scent and takes no beetle" {
  var dice = Dice(1), tree = grown_tree(edit dice)
  expect tree.strip() == :not_a_log
  tree.fell()
  tree.age(1, 0.5, false)
  for _ in 0..10 { _ = attack(edit tree, edit dice) }
  expect tree.strip() == :not_a_log

  tree.age(1, 0.5, false)
  expect tree.odor().invitation > 0 and tree.odor().crowding > 0
  expect tree.strip() == :stripped
  expect tree.strip() == :already_stripped
  expect tree.odor() == Odor {} and not tree.is_host()
  expect attack(edit tree, edit dice) == :no_room and tree.mothers() == 10
}
