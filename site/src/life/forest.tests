test "left alone through a drought, trees fall, broods fly and every beetle is accounted for" {
  set_time_limit(240s)
  var forest = Forest(1)
  for _ in 0..240 * 20 {
    forest.step()
    swarm = forest.swarm
    expect swarm.beetles.size + swarm.settled + swarm.died == swarm.issued
    expect 1000 < swarm.beetles.size <= 5000
  }

  trees = forest.stand.trees.values()
  expect trees.count(tree => tree.is_alive()) > 50
  expect trees.count(tree => tree.is_fallen() and (tree.gallery?.flown else 0) > 50) > 3
}
