import ./forest_helpers { Deed, Patrol, borers, carry_out, first_log, gold_tree, ids_where, pass }
import ./gallery { Gallery }
import ./survey { expect_untangled }

fn galleries_in_logs(forest: Forest) -> List<Gallery> {
  forest.stand.trees.values().filter(tree => tree.is_log()).filter_map(tree => tree.gallery)
}

test "the three opening logs are well peopled, and have no crossings then or half a minute later" {
  set_time_limit(120s)
  var forest = Forest(1)
  for seconds in [0, 25, 5] {
    pass(edit forest, seconds)
    galleries = galleries_in_logs(forest)
    expect galleries.size == 3 and galleries.all(gallery => gallery.mothers >= 15)
    for gallery in galleries { expect_untangled(gallery) }
  }
}

test "after three minutes no log has a crossing, in the first forest or a new one" {
  set_time_limit(240s)
  var forest = Forest(each(1, 2))
  pass(edit forest, 180)
  galleries = galleries_in_logs(forest)
  expect galleries.size >= 10
  for gallery in galleries { expect_untangled(gallery) }
}

test "left alone through a drought, trees fall, broods fly and every beetle is accounted for" {
  set_time_limit(240s)
  var forest = Forest(1)
  for _ in 0..240 * 20 {
    forest.step()
    swarm = forest.swarm
    expect swarm.beetles.size + swarm.settled + swarm.died == swarm.issued
    expect 1000 < swarm.beetles.size <= 5000
  }

  trees = forest.stand.trees.values()
  expect trees.count(tree => tree.is_alive()) > 50
  expect trees.count(tree => tree.is_fallen() and (tree.gallery?.flown else 0) > 50) > 3
}

// Beetles add to the invitation as a tick goes on, but not to the crowding. So a trunk that was
// inviting enough to land on still is when the tick ends.
test "all over the forest, only tired beetles land where the crowding is the stronger" {
  set_time_limit(120s)
  var forest = Forest(1), (willing, forced) = (0, 0)
  for _ in 0..30 * 20 {
    fliers = Set.of(forest.swarm.beetles.filter(one => one.hole is none).map(one => one.tag))
    forest.step()
    for beetle in forest.swarm.beetles {
      some(hole) = beetle.hole else continue
      if not fliers.has(beetle.tag) { continue }
      odor = forest.air.smell(forest.stand.trees[hole.tree].heart())
      if odor.crowding.floor() <= odor.invitation { willing += 1 } else { forced += 1 }
      expect odor.crowding.floor() <= odor.invitation or beetle.energy <= 120
    }
  }

  expect willing > 500 and forced > 5
}

test "a log gives off its scents at the place where beetles weigh it, and not at its stump" {
  var dice = Dice(1), stand = Stand.empty()
  id = stand.add(vec2(100, 110), 1, edit dice)
  edit log = stand.trees[id]
  log.fell()
  log.age(2, 0.5, false)
  for tag in 0..30 { _ = log.receive(tag, 1, vec2(0, 0.2), edit dice) }
  (heart, stump) = (log.heart(), log.at)

  var forest = Forest { stand, swarm: Swarm.empty(), air: Air(), dice }
  forest.raise_broods()
  signals = forest.air.signals(heart)
  expect signals.crowding > signals.invitation > 0
  expect forest.air.smell(stump).crowding == 0
}

test "two trees that are felled across each other both draw beetles" {
  set_time_limit(120s)
  var dice = Dice(1)
  (stand, swarm) = (Stand.grown(edit dice), Swarm.scattered(edit dice))
  var forest = Forest { stand, swarm, air: Air(), dice }
  for id in [34, 44] { forest.fell(id) }
  pass(edit forest, 45)
  (older, younger) = (forest.stand.trees[34], forest.stand.trees[44])
  expect (older.heart() - younger.heart()).length() < 2
  expect min(older.mothers(), younger.mothers()) * 2 > max(older.mothers(), younger.mothers())
}

test "watering saves a tree that a crowd would have overcome" {
  set_time_limit(120s)
  var neglected = Forest(1)
  var tended = copy neglected
  living = neglected.stand.trees.values().filter(tree => tree.is_alive() and tree.resin.units > 90)
  tree = living.max_by(one => neglected.air.smell(one.at).invitation) else panic("there are trees")
  for ticks in 0..25 * 20 {
    if ticks % 100 == 0 { tended.water(tree.at) }
    tended.step()
    neglected.step()
  }

  expect tended.stand.trees[tree.id].is_alive()
  expect not neglected.stand.trees[tree.id].is_alive()
}

// Any change in a roll of the dice, or in a scent that a beetle follows, soon moves all of these.
fn fingerprint(forest: Forest) -> List<Int> {
  (swarm, trees) = (forest.swarm, forest.stand.trees.values())
  [
    swarm.issued,
    swarm.settled,
    swarm.died,
    swarm.beetles.sum(one => (one.at.x * 1000).to_int_clamped(-999_999, 999_999)),
    trees.sum(tree => tree.id * tree.resin.made),
    trees.sum(tree => tree.gallery?.tunnels.cuts.size else 0),
  ]
}

// These figures were taken from the program as it was before a log could be stripped.
test "a forest in which nothing is stripped plays out as it always has, tended or not" {
  set_time_limit(240s)
  var untended = Forest(1), tended = Forest(2), dice = Dice(7)
  for ticks in 0..180 * 20 {
    if ticks % 200 == 0 {
      _ = tended.plant(dice.point_between(Vec2.zero(), vec2(200, 120)))
      tended.water(dice.point_between(Vec2.zero(), vec2(200, 120)))
      tended.fell(dice.below(100))
    }

    untended.step()
    tended.step()
  }

  expect fingerprint(untended) == [9293, 1131, 5049, 200_028_581, 1_045_061, 218_835]
  expect fingerprint(tended) == [9832, 1232, 4903, 276_197_950, 1_341_505, 228_295]
}

test "the beetles on a stripped log drop off unharmed, and nothing in it ever changes again" {
  set_time_limit(120s)
  var forest = Forest(1)
  before = copy forest
  id = first_log(forest).id
  expect borers(forest, id) == 11
  expect forest.strip(id) == :stripped
  expect forest.swarm.beetles.size == 2362 and forest.air == before.air
  expect forest.swarm.beetles.map(one => one.energy) == before.swarm.beetles.map(one => one.energy)
  expect forest.swarm.beetles.count(one => one.hole is not none)
    == before.swarm.beetles.count(one => one.hole is not none) - 11

  stripped = copy forest.stand.trees[id].gallery
  while forest.stand.trees.has(id) {
    expect borers(forest, id) == 0 and forest.stand.trees[id].gallery == stripped
    forest.step()
  }

  expect forest.ticks == 115 * 20
}

// Fells a tree, and strips it on the very tick that it lands.
fn fell_and_strip(edit forest: Forest, id: Int) {
  forest.fell(id)
  while forest.strip(id) == :not_a_log { forest.step() }
}

test "the gold tree never has any young flown, if it's felled and stripped at once" {
  set_time_limit(120s)
  var forest = Forest(1)
  gold = forest.stand.trees.values().filter(tree => not tree.is_alive() and not tree.is_fallen())
  expect gold.map(tree => tree.growing()) == [264]
  fell_and_strip(edit forest, gold[0].id)
  while forest.stand.trees.get(gold[0].id) is some(log) {
    expect log.flown() == 0
    forest.step()
  }
}

test "a healthy tree that's felled and stripped never gets a mother, and is gone in 115 seconds" {
  set_time_limit(120s)
  var forest = Forest(1)
  grown = forest.stand.trees.values().filter(tree => tree.is_alive() and tree.growth == 1)
  id = grown.max_by(tree => tree.resin.units)?.id else panic("there are trees")
  felled_at = forest.ticks
  fell_and_strip(edit forest, id)
  while forest.stand.trees.get(id) is some(log) {
    expect log.gallery is none and borers(forest, id) == 0
    forest.step()
  }

  expect forest.ticks - felled_at == 115 * 20
}

// ## Undoing a felling

// The grown, living trees that no beetle is boring into.
fn quiet_spruces(forest: Forest) -> List<Int> {
  ids_where(forest, tree => tree.is_alive() and tree.growth == 1 and borers(forest, tree.id) == 0)
}

fn small_sapling(forest: Forest) -> Int {
  ids_where(forest, tree => tree.is_alive() and tree.growth < 0.5)[0]
}

fn expect_no_undoing(before: Forest) {
  var forest = copy before
  expect forest.undoable() is none and forest.undo_felling() is none
  expect forest == before
}

test "any living tree that's felled and stood up at once leaves the forest just as it was" {
  set_time_limit(120s)
  opening = Forest(1)
  expect_no_undoing(opening)
  for id, tree in opening.stand.trees {
    var forest = copy opening
    forest.fell(id)
    if tree.is_alive() {
      expect forest.undo_felling() == id and forest == opening
    } else {
      expect_no_undoing(forest)
    }
  }
}

test "a tree stands up as it was, falling or landed, and its scent fades from the air" {
  set_time_limit(120s)
  var forest = Forest(1)
  id = quiet_spruces(forest)[0]
  was = copy forest.stand.trees[id]
  forest.fell(id)
  pass(edit forest, each(1, 3))
  down = copy forest
  expect down.stand.trees[id].tilt() != 0 and down.stand.trees[id].odor().invitation > 0

  expect forest.undo_felling() == id
  tree = forest.stand.trees[id]
  expect tree.is_alive() and tree.tilt() == 0 and tree.odor().invitation == 0
  expect (tree.at, tree.height(), tree.radius()) == (was.at, was.height(), was.radius())
  expect tree.resin == was.resin
  expect forest.air == down.air and forest.swarm == down.swarm

  pass(edit forest, 5)
  heart = down.stand.trees[id].heart()
  expect forest.air.smell(heart).invitation < down.air.smell(heart).invitation / 2
}

test "only the last living tree can be stood up, and felling the dead doesn't change that" {
  set_time_limit(120s)
  var forest = Forest(1)
  (first, second, gold) = (quiet_spruces(forest)[0], quiet_spruces(forest)[1], gold_tree(forest).id)
  for id in [first, second, gold, first] { forest.fell(id) }
  expect forest.undo_felling() == second
  expect_no_undoing(forest)

  pass(edit forest, 2)
  expect [first, second, gold].map(id => forest.stand.trees[id].is_log()) == [true, false, true]
}

test "the offer lasts ten seconds, even if the log is watched or the axe is swung again" {
  set_time_limit(120s)
  var forest = Forest(1)
  id = small_sapling(forest)
  growth = forest.stand.trees[id].growth
  forest.fell(id)
  for _ in 0..199 {
    forest.step(watched: id)
    forest.fell(id)
  }

  var late = copy forest
  late.step()
  expect_no_undoing(late)

  expect forest.undo_felling() == id and forest.stand.trees[id].growth == growth
  pass(edit forest, 1)
  expect forest.stand.trees[id].growth > growth
}

test "the offer ends on the tick that a beetle gets in, and until then its borers meet resin" {
  set_time_limit(120s)
  var forest = Forest(1)
  living = forest.stand.trees.values().filter(tree => tree.is_alive() and tree.resin.units > 90)
  tree = living.max_by(one => borers(forest, one.id)) else panic("there are trees")
  forest.fell(tree.id)
  var in_time = copy forest
  while forest.stand.trees[tree.id].mothers() == 0 {
    in_time = copy forest
    forest.step()
  }

  expect_no_undoing(forest)
  expect in_time.undo_felling() == tree.id
  in_time.step()
  stood = in_time.stand.trees[tree.id]
  expect stood.is_alive() and stood.repelled > tree.repelled
}

test "a stripped log can't be stood up, but stripping another leaves the offer" {
  set_time_limit(120s)
  var forest = Forest(1)
  fell_and_strip(edit forest, small_sapling(forest))
  expect_no_undoing(forest)

  id = small_sapling(forest)
  forest.fell(id)
  fell_and_strip(edit forest, gold_tree(forest).id)
  expect forest.undo_felling() == id
}

test "whatever is done while paused, a felling can be undone exactly when that leaves no trace" {
  set_time_limit(120s)
  opening = Forest(1)
  dead = ids_where(opening, tree => not tree.is_alive())
  var dice = Dice(1), (undone, refused) = (0, 0)
  for id, tree in opening.stand.trees {
    if not tree.is_alive() { continue }
    var slipped = copy opening, careful = copy opening
    slipped.fell(id)

    // Planting and watering are done close by, where the felling is likeliest to matter to them.
    patrol = Patrol { middle: tree.at, places_a_unit: vec2(12, 12), to_fell: dead, to_strip: dead }
    for _ in 0..8 {
      (a, b) = (u8(dice.below(256)), u8(dice.below(256)))
      deed = [Deed.plant(a, b), :water(a, b), :strip(a), :fell(a)][dice.below(4)]
      carry_out(deed, patrol, edit slipped)
      carry_out(deed, patrol, edit careful)
    }

    if slipped.undo_felling() == id {
      undone += 1
      expect slipped == careful
    } else {
      refused += 1
      expect slipped.stand.trees.any((other, one) => {
        other != id and one.was_planted and (one.at - tree.at).length() < 7
      })
    }
  }

  expect undone > 20 and refused > 20
}

test "a seedling by the stump only ends the offer if it's planted before any time has passed" {
  var dice = Dice(1), stand = Stand.empty()
  id = stand.add(vec2(100, 60), 1, edit dice)
  var forest = Forest { stand, swarm: Swarm.empty(), air: Air(), dice }
  forest.fell(id)
  expect forest.plant(vec2(103, 60)) == :too_close and forest.plant(vec2(93, 60)) == :planted
  expect forest.undoable() == id

  var later = copy forest
  expect forest.plant(vec2(105, 60)) == :planted
  expect_no_undoing(forest)

  later.step()
  expect later.plant(vec2(105, 60)) == :planted and later.undo_felling() == id
  expect later.stand.trees.count((_, tree) => tree.was_planted) == 2
}
