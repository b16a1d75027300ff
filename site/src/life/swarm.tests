import ./weather { Weather }

const middle: Vec2 = vec2(100, 60)

// A few trees and beetles, in still air and with no migrants.
data Plot { stand: Stand, swarm: Swarm, air: Air, dice: Dice }

fn Plot.new(trees: [Vec2]) -> Plot {
  var plot = Plot { stand: Stand.empty(), swarm: Swarm.empty(), air: Air(), dice: Dice(1) }
  for at in trees { _ = plot.stand.add(at, 1, edit plot.dice) }
  plot
}

fn Plot.release(edit self, count: Int) {
  for _ in 0..count {
    @swarm.add(Vec3.of(middle + @dice.heading() * 8, 5), edit @dice)
  }
}

// Puts one more beetle on the first tree.
fn Plot.land(edit self) {
  @release(1)
  @swarm.beetles[@swarm.beetles.size - 1].consider(
    1,
    @air.signals(vec2(0, 0)),
    spot_on(@stand.trees[1], edit @dice),
  )
}

fn Plot.pass(edit self, seconds: Int) {
  for _ in 0..seconds * 20 {
    for _, edit tree in @stand.trees {
      tree.age(tick, 0.5, false)
      @air.release(tree.heart(), tree.odor() * tick)
    }

    @air.step(tick, Weather {})
    @swarm.step(edit @stand, edit @air, Vec2.zero(), edit @dice)
  }
}

test "a hundred and fifty beetles fail one at a time, and succeed together" {
  set_time_limit(120s)
  var trickle = Plot([middle]), crowd = Plot([middle])
  for _ in 0..150 {
    trickle.land()
    trickle.pass(2)
    crowd.land()
  }

  crowd.pass(5)
  expect trickle.stand.trees[1].is_alive() and trickle.stand.trees[1].repelled >= 148
  expect not crowd.stand.trees[1].is_alive() and crowd.swarm.settled > 10
}

test "a log doesn't rot away under a beetle that landed just before its bark dried" {
  var plot = Plot([middle])
  plot.stand.fell(1)
  for _ in 0..10 { plot.land() }
  var last_chance = copy plot.stand
  while plot.stand.trees[1].is_host() {
    last_chance = copy plot.stand
    plot.stand.step(tick, Weather {}, none, edit plot.dice)
  }

  plot.stand = last_chance
  while plot.swarm.beetles.any(beetle => beetle.hole is not none) {
    plot.stand.step(tick, Weather {}, none, edit plot.dice)
    plot.swarm.step(edit plot.stand, edit plot.air, Vec2.zero(), edit plot.dice)
  }

  expect plot.swarm.settled == 10 and plot.stand.trees[1].mothers() == 10
}

test "beetles that are boring call others to their tree" {
  var plot = Plot([middle])
  for _ in 0..10 { plot.land() }
  plot.pass(3)
  signals = plot.air.signals(middle)
  expect signals.invitation > 60 and signals.crowding == 0
}

test "a full tree sends latecomers to its neighbor, and not to a tree that's far away" {
  set_time_limit(120s)
  var plot = Plot([middle, middle + vec2(13, 0), middle - vec2(60, 0)])
  for _ in 0..150 { plot.land() }
  plot.pass(7)
  plot.release(1000)
  for edit beetle in plot.swarm.beetles { beetle.tire(500) }
  plot.pass(20)

  (neighbor, stranger) = (plot.stand.trees[2], plot.stand.trees[3])
  expect neighbor.repelled > 20 and neighbor.repelled > stranger.repelled * 5
}

test "only tired beetles land on a trunk that smells full, and the rest are turned away" {
  set_time_limit(120s)
  var plot = Plot([middle])
  for _ in 0..150 { plot.land() }
  plot.pass(12)
  signals = plot.air.signals(middle)
  expect signals.crowding > signals.invitation

  plot.swarm = Swarm.empty()
  plot.release(600)
  for number, edit beetle in plot.swarm.beetles {
    beetle.tire(beetle.energy - if number % 2 == 0 { 100 } else { 300 })
  }

  plot.pass(3)
  landed = plot.swarm.beetles.filter(beetle => beetle.hole is not none)
  expect landed.size > 3 and landed.all(beetle => beetle.is_tired())
  expect plot.swarm.beetles.count(beetle => beetle.spurned > 0) > 10
}

// Where the trees stand that some tired beetles have landed on a second later, in the order of
// those beetles.
fn landings(trees: [Vec2], seed: u32) -> List<Vec2?> {
  var plot = Plot(trees)
  plot.dice = Dice(seed)
  plot.release(200)
  for edit beetle in plot.swarm.beetles { beetle.tire(beetle.energy - 100) }
  for _ in 0..20 {
    plot.swarm.step(edit plot.stand, edit plot.air, Vec2.zero(), edit plot.dice)
  }

  plot.swarm.beetles.map(beetle => beetle.hole.map(hole => plot.stand.trees[hole.tree].at))
}

test "where beetles land doesn't depend on which tree came up first" {
  seed = u32(each(0..60))
  var dice = Dice(seed)
  trees = List.filled_by(2 + dice.below(6), _ => middle + dice.heading() * dice.between(4, 10))
  landed = landings(trees, seed)
  expect landed.any(tree => tree is not none)
  expect landings(trees.reversed(), seed) == landed
}

test "tired beetles land on a fresh log, but none does once it's stripped" {
  var barked = Plot([middle])
  barked.stand.fell(1)
  barked.pass(2)
  barked.release(600)
  for edit beetle in barked.swarm.beetles { beetle.tire(beetle.energy - 120) }
  var bare = copy barked
  expect bare.stand.trees[1].strip() == :stripped

  for _ in 0..8 {
    barked.pass(1)
    bare.pass(1)
    expect bare.swarm.beetles.all(beetle => beetle.hole is none)
  }

  expect barked.stand.trees[1].mothers() > 5 and bare.stand.trees[1].gallery is none
}
