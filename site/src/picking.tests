import ./life/dice { Dice }
import ./life/weather { Weather }

const calm = Light(Weather {}, 0, 0.1)

test "the nearer of two trees is picked where they overlap, unless the farther is a log" {
  var stand = Stand.empty(), dice = Dice(1)
  near = stand.add(vec2(100, 80), 1, edit dice)
  far = stand.add(vec2(100, 60), 1, edit dice)
  (far_foot, far_tip) = (point_on(stand.trees[far], 0.02), point_on(stand.trees[far], 0.95))
  expect tree_at(stand, far_foot, calm) == near
  expect tree_at(stand, far_tip, calm) == far
  expect tree_at(stand, point_on(stand.trees[near], 0.1) + vec2(4, 0), calm) is none
  expect tree_at(stand, point_on(stand.trees[near], 0.45) + vec2(3, 0), calm) == near
  expect spot_to_water(stand, far_foot, calm) == vec2(100, 80)
  expect spot_to_water(stand, point_on(stand.trees[near], 0.1) + vec2(3, 0), calm) == vec2(100, 80)
  expect spot_to_water(stand, vec2(30, 0), calm) == vec2(30, 0)

  stand.fell(far)
  stand.step(2, Weather {}, none, edit dice)
  expect tree_at(stand, far_foot, calm) == far
  expect tree_at(stand, point_on(stand.trees[far], 0.55), calm) == far
  expect tree_at(stand, far_tip, calm) != far
}

test "a near miss on bare ground finds the tree, but not where another is painted" {
  var stand = Stand.empty(), dice = Dice(1)
  near = stand.add(vec2(100, 80), 1, edit dice)
  misses = [0.1, 0.99].map(along => point_on(stand.trees[near], F32(along)) + vec2(1.5, 0))
  for miss in misses {
    expect not is_painted(stand.trees[near], miss, calm) and tree_at(stand, miss, calm) == near
  }

  far = stand.add(vec2(101.5, 60), 1, edit dice)
  expect misses.map(miss => tree_at(stand, miss, calm)) == [some(near), some(far)]
}

test "water that's aimed beside a felled tree goes to it only until time passes" {
  var stand = Stand.empty(), dice = Dice(1)
  id = stand.add(vec2(100, 80), 1, edit dice)
  beside = point_on(stand.trees[id], 0.1) + vec2(3, 0)
  stand.fell(id)
  expect spot_to_water(stand, beside, calm) == vec2(100, 80)
  stand.step(0.05, Weather {}, none, edit dice)
  expect spot_to_water(stand, beside, calm) == ground.from_picture(beside)
}

// Whether the shader paints the tree at a point, and for half a unit all round it.
fn is_plainly_painted(tree: Tree, point: Vec2) -> Bool {
  spruce = Spruce.of(tree, false)
  around = [Vec2.zero(), vec2(0.5, 0), vec2(-0.5, 0), vec2(0, 0.5), vec2(0, -0.5)]
  around.all(offset => spruce.color_at(point + offset, calm).a > 0.5)
}

// Adds a tree that was felled up to 2.5 seconds ago, or never.
fn add_tree(edit stand: Stand, at: Vec2, growth: F32, felled: u8?, edit dice: Dice) -> Int {
  id = stand.add(at, growth, edit dice)
  if felled is some(hundredths) {
    stand.fell(id)
    stand.trees[id].age(F32(hundredths) / 100, 0.5, false)
  }

  id
}

test "a tree is picked wherever it's painted, all through its fall, unless a log lies there" (
  growth: u8,
  near_felled: u8?,
  far_felled: u8?,
  seed: u32,
) {
  set_time_limit(120s)
  var stand = Stand.empty(), dice = Dice(seed)
  near = add_tree(edit stand, vec2(100, 80), 0.4 + F32(growth) / 425, near_felled, edit dice)
  far = add_tree(edit stand, vec2(100, 68), 1, far_felled, edit dice)
  points = List.filled_by(61 * 40, k => vec2(F32(k % 61 + 70), F32(k / 61 + 22)))
  for point in points.filter(point => is_plainly_painted(stand.trees[near], point)) {
    picked = tree_at(stand, point, calm)
    expect picked == near or (picked == far and stand.trees[far].is_log())
  }

  // A small log may be too thin to count as painted anywhere.
  expect stand.trees[near].is_log()
    or points.any(point => is_plainly_painted(stand.trees[near], point))
}
