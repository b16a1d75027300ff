// All of the trees, standing and fallen, and what a person can do to them.
import shading { Vec2, vec2 }
import ./dice { Dice }
import ./ground
import ./shower
import ./tally { Tally }
import ./tree { Tree }
import ./weather { Weather }

// A person may plant more closely than the forest seeds itself.
const planting_gap: F32 = 7
const seeding_gap: F32 = 12
const margin: F32 = 3
const root_reach: F32 = 22

pub type Planting = planted | too_close | outside

// `gone` is the tally of the logs that have rotted away.
pub type Stand { pub trees: Map<Int, Tree> = Map(), next_id: Int = 0, gone: Tally = Tally() }
  claim @gone.alive == 0 and @gone.growing == 0

pub fn Stand.empty() -> Stand { Stand {} }

// The beetles that have got into these trees, and the young that have left them.
pub spec fn Stand.mothers(self) -> Int { @trees.values().sum(tree => tree.mothers()) }

pub spec fn Stand.flown(self) -> Int { @trees.values().sum(tree => tree.flown()) }

pub spec fn Stand.has_log(self, id: Int) -> Bool { @trees.get(id) is some(tree) and tree.is_log() }

pub spec fn Stand.has_stripped(self, id: Int) -> Bool {
  @trees.get(id) is some(tree) and tree.is_stripped()
}

pub fn Stand.has_just_felled(self, id: Int) -> Bool {
  @trees.get(id) is some(tree) and tree.is_just_felled()
}

// The trees that are here now are stripped only if they were then, and those are the same inside.
pub spec fn Stand.has_the_stripped_of(self, earlier: Stand) -> Bool {
  every id, tree in @trees {
    tree.is_stripped() == earlier.has_stripped(id)
      and (if tree.is_stripped() { identical(tree.gallery, earlier.trees[id].gallery) })
  }
}

// Rotten logs have been cleared away, and no new tree will take the id of an old one.
pub spec fn Stand.is_tidy(self) -> Bool {
  every id, tree in @trees { id <= @next_id and not tree.has_rotted() }
}

// One count, added up over the trees that are here and the logs that have gone.
pub spec fn Stand.total(self, count: fn(Tally) -> Int) -> Int {
  count(@gone) + @trees.values().sum(tree => count(Tally.of(tree)))
}

// Every tree that has ever stood here, and all of their young.
pub fn Stand.tally(self) -> Tally {
  claim result.planted == @total(one => one.planted) and result.seeded == @total(one => one.seeded)
  claim result.overcome == @total(one => one.overcome)
    and result.felled == @total(one => one.felled)
  claim result.laid == @total(one => one.laid) and result.flown == @total(one => one.flown)
  claim result.starved == @total(one => one.starved) and result.killed == @total(one => one.killed)
  claim result.lost == @total(one => one.lost)
  claim result.alive == @trees.values().count(tree => tree.is_alive())
  claim result.growing == @trees.values().sum(tree => tree.growing())

  var tally = @gone
  for _, tree in @trees { tally = tally.plus(Tally.of(tree)) }
  tally
}

pub fn Stand.grown(edit dice: Dice) -> Stand {
  claim result.is_tidy()

  var stand = Stand {}
  for _ in 0..700 {
    invariant stand.is_tidy()

    at = dice.point_between(Vec2.zero(), ground.size)
    growth = min(dice.between(0.15, 2.2), 1)
    if stand.check_spot(at, seeding_gap) == :planted { _ = stand.add(at, growth, edit dice) }
  }

  stand
}

// Returns the new tree's id.
pub fn Stand.add(
  edit self,
  at: Vec2,
  growth: F32,
  edit dice: Dice,
  was_planted: Bool = false,
) -> Int {
  @next_id += 1
  @trees[@next_id] = Tree(@next_id, at, growth, edit dice, was_planted)
  @next_id
}

fn Stand.check_spot(self, at: Vec2, gap: F32) -> Planting {
  if not ground.contains(at, margin) { return :outside }
  is_taken = @trees.any((_, tree) => {
    (tree.at - at).length() < if tree.is_fallen() { gap / 2 } else { gap }
  })

  if is_taken { :too_close } else { :planted }
}

// Whether this tree, standing, would leave no room to plant at a spot.
pub fn Stand.would_crowd(self, id: Int, at: Vec2) -> Bool {
  @trees.get(id) is some(tree) and (tree.at - at).length() < planting_gap
}

// A planted seedling is watered in.
pub fn Stand.plant(edit self, at: Vec2, edit dice: Dice) -> Planting {
  planting = @check_spot(at, planting_gap)
  if planting == :planted {
    id = @add(at, 0.12, edit dice, was_planted: true)
    @trees[id].water()
  }

  planting
}

pub fn Stand.water(edit self, at: Vec2) {
  for _, edit tree in @trees {
    if (tree.at - at).length() < shower.reach { tree.water() }
  }
}

pub fn Stand.fell(edit self, id: Int) {
  if edit @trees.get(id) is some(tree) { tree.fell() }
}

// `watched` is the id of the log that's been peeled open, if one has.
pub fn Stand.step(edit self, seconds: F32, weather: Weather, watched: Int?, edit dice: Dice) {
  claim if (old self).is_tidy() { @is_tidy() }
  claim if watched is some(id) and (old self).is_tidy() and (old self).has_log(id) { @has_log(id) }
  claim if (old self).is_tidy() { @has_the_stripped_of(old self) }
  claim every id: Int { not @has_just_felled(id) }

  drinkers = @drinkers()
  for id, edit tree in @trees {
    invariant every other, one in @trees { _rest.has(other) or not one.is_just_felled() }

    tree.age(seconds, weather.wetness() * water_share(tree.at, drinkers), watched == id)
  }

  prove if watched is some(id) and (old self).is_tidy() and (old self).has_log(id) {
    @has_log(id) and not @trees[id].has_rotted()
  }

  @clear_rotten_logs()

  // Seeds fall everywhere, and come up in the gaps when the soil is moist.
  if dice.chance(seconds * 5 * weather.wetness()) {
    at = dice.point_between(Vec2.zero(), ground.size)
    if @check_spot(at, seeding_gap) == :planted { _ = @add(at, 0, edit dice) }
  }
}

fn Stand.clear_rotten_logs(edit self) {
  // It takes the rotten logs, and leaves every other tree as it was.
  claim @next_id == old @next_id
  claim every id, tree in @trees {
    not tree.has_rotted() and identical(old @trees.get(id), some(tree))
  }

  claim every id, tree in old @trees { tree.has_rotted() or @trees.has(id) }

  // What happened in a log stays counted after it's gone, and the young still inside it are lost.
  spec was = old self
  claim @total(one => one.planted) == was.total(one => one.planted)
  claim @total(one => one.seeded) == was.total(one => one.seeded)
  claim @total(one => one.overcome) == was.total(one => one.overcome)
  claim @total(one => one.felled) == was.total(one => one.felled)
  claim @total(one => one.laid) == was.total(one => one.laid)
  claim @total(one => one.flown) == was.total(one => one.flown)
  claim @total(one => one.starved) == was.total(one => one.starved)
  claim @total(one => one.killed) == was.total(one => one.killed)
  claim @total(one => one.lost) - was.total(one => one.lost)
    == was.trees.values().sum(tree => if tree.has_rotted() { tree.growing() } else { 0 })

  for _, tree in @trees {
    if tree.has_rotted() { @gone = @gone.plus(Tally.of(tree).once_rotten()) }
  }

  @trees.retain((_, tree) => not tree.has_rotted())
}

// Where the trees stand that are large enough to take much water.
fn Stand.drinkers(self) -> List<Vec2> {
  var places = List<Vec2>()
  for _, tree in @trees {
    if tree.is_alive() and tree.growth > 0.5 { places.push(tree.at) }
  }

  places
}

// Neighbors compete for water. So the survivors of an outbreak grow stronger, which is what ends
// it.
fn water_share(at: Vec2, drinkers: [Vec2]) -> F32 {
  rivals = drinkers.count(other => (other - at).length_squared() < root_reach * root_reach)
  max(1.85 - 0.15 * F32(rivals), 0.6)
}
