import ./gallery { Gallery }
import ./survey { expect_untangled }

fn galleries_in_logs(forest: Forest) -> List<Gallery> {
  forest.stand.trees.values().filter(tree => tree.is_log()).filter_map(tree => tree.gallery)
}

test "the three opening logs are well peopled, and have no crossings then or half a minute later" {
  set_time_limit(120s)
  var forest = Forest(1)
  for seconds in [0, 25, 5] {
    for _ in 0..seconds * 20 { forest.step() }
    galleries = galleries_in_logs(forest)
    expect galleries.size == 3 and galleries.all(gallery => gallery.mothers >= 15)
    for gallery in galleries { expect_untangled(gallery) }
  }
}

test "after three minutes no log has a crossing, in the first forest or a new one" {
  set_time_limit(240s)
  var forest = Forest(each(1, 2))
  for _ in 0..180 * 20 { forest.step() }
  galleries = galleries_in_logs(forest)
  expect galleries.size >= 10
  for gallery in galleries { expect_untangled(gallery) }
}

test "left alone through a drought, trees fall, broods fly and every beetle is accounted for" {
  set_time_limit(240s)
  var forest = Forest(1)
  for _ in 0..240 * 20 {
    forest.step()
    swarm = forest.swarm
    expect swarm.beetles.size + swarm.settled + swarm.died == swarm.issued
    expect 1000 < swarm.beetles.size <= 5000
  }

  trees = forest.stand.trees.values()
  expect trees.count(tree => tree.is_alive()) > 50
  expect trees.count(tree => tree.is_fallen() and (tree.gallery?.flown else 0) > 50) > 3
}

test "watering saves a tree that a crowd would have overcome" {
  set_time_limit(120s)
  var neglected = Forest(1)
  var tended = copy neglected
  living = neglected.stand.trees.values().filter(tree => tree.is_alive() and tree.resin.units > 90)
  tree = living.max_by(one => neglected.air.smell(one.at).invitation) else panic("there are trees")
  for ticks in 0..25 * 20 {
    if ticks % 100 == 0 { tended.water(tree.at) }
    tended.step()
    neglected.step()
  }

  expect tended.stand.trees[tree.id].is_alive()
  expect not neglected.stand.trees[tree.id].is_alive()
}
