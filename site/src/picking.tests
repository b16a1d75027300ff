import ./life/dice { Dice }
import ./life/weather { Weather }
import ./paint/light { Light }
import ./paint/spruce { Spruce }

test "the nearer of two trees is picked where they overlap, unless the farther is a log" {
  var stand = Stand.empty(), dice = Dice(1)
  near = stand.add(vec2(100, 80), 1, edit dice)
  far = stand.add(vec2(100, 60), 1, edit dice)
  (far_foot, far_tip) = (point_on(stand.trees[far], 0.02), point_on(stand.trees[far], 0.95))
  expect tree_at(stand, far_foot) == near
  expect tree_at(stand, far_tip) == far
  expect tree_at(stand, point_on(stand.trees[near], 0.1) + vec2(4, 0)) is none
  expect tree_at(stand, point_on(stand.trees[near], 0.45) + vec2(3, 0)) == near
  expect spot_to_water(stand, far_foot) == vec2(100, 80)
  expect spot_to_water(stand, point_on(stand.trees[near], 0.1) + vec2(3, 0)) == vec2(100, 80)
  expect spot_to_water(stand, vec2(30, 0)) == vec2(30, 0)

  stand.fell(far)
  stand.step(2, Weather {}, none, edit dice)
  expect tree_at(stand, far_foot) == far
  expect tree_at(stand, point_on(stand.trees[far], 0.55)) == far
  expect tree_at(stand, far_tip) != far
}

// Whether the shader paints the tree at a point, and for half a unit all round it.
fn is_painted(tree: Tree, point: Vec2) -> Bool {
  (spruce, light) = (Spruce.of(tree, false), Light(Weather {}, 0, 0.1))
  around = [Vec2.zero(), vec2(0.5, 0), vec2(-0.5, 0), vec2(0, 0.5), vec2(0, -0.5)]
  around.all(offset => spruce.color_at(point + offset, light).a > 0.5)
}

// Adds a tree that was felled up to 2.5 seconds ago, or never.
fn add_tree(edit stand: Stand, at: Vec2, growth: F32, felled: u8?, edit dice: Dice) -> Int {
  id = stand.add(at, growth, edit dice)
  if felled is some(hundredths) {
    stand.fell(id)
    stand.trees[id].age(F32(hundredths) / 100, 0.5, false)
  }

  id
}

test "a tree is picked wherever it's painted, all through its fall, unless a log lies there" (
  growth: u8,
  near_felled: u8?,
  far_felled: u8?,
  seed: u32,
) {
  set_time_limit(120s)
  var stand = Stand.empty(), dice = Dice(seed)
  near = add_tree(edit stand, vec2(100, 80), 0.4 + F32(growth) / 425, near_felled, edit dice)
  far = add_tree(edit stand, vec2(100, 68), 1, far_felled, edit dice)
  points = List.filled_by(61 * 40, k => vec2(F32(k % 61 + 70), F32(k / 61 + 22)))
  for point in points.filter(point => is_painted(stand.trees[near], point)) {
    picked = tree_at(stand, point)
    expect picked == near or (picked == far and stand.trees[far].is_log())
  }

  // A small log may be too thin to count as painted anywhere.
  expect stand.trees[near].is_log() or points.any(point => is_painted(stand.trees[near], point))
}
