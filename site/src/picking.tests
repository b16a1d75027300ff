import ./life/dice { Dice }
import ./life/weather { Weather }

test "the nearer of two trees is picked where they overlap, unless the farther is a log" {
  var stand = Stand.empty(), dice = Dice(1)
  near = stand.add(vec2(100, 80), 1, edit dice)
  far = stand.add(vec2(100, 60), 1, edit dice)
  (far_foot, far_tip) = (point_on(stand.trees[far], 0.02), point_on(stand.trees[far], 0.95))
  expect tree_at(stand, far_foot) == near
  expect tree_at(stand, far_tip) == far
  expect tree_at(stand, point_on(stand.trees[near], 0.1) + vec2(4, 0)) is none
  expect tree_at(stand, point_on(stand.trees[near], 0.45) + vec2(3, 0)) == near
  expect spot_to_water(stand, far_foot) == vec2(100, 60)
  expect spot_to_water(stand, vec2(30, 0)) == vec2(30, 0)

  stand.fell(far)
  stand.step(2, Weather {}, none, edit dice)
  expect tree_at(stand, far_foot) == far
  expect tree_at(stand, point_on(stand.trees[far], 0.55)) == far
  expect tree_at(stand, far_tip) != far
}
