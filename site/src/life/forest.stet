// The whole living forest, which knows nothing of how it's drawn.
import shading { Vec2, vec2 }
import ./dice { Dice }
import ./pace { tick, ticks_a_second }
import ./scent { Air }
import ./shower { Shower }
import ./stand { Planting, Stand }
import ./swarm { Swarm, spot_on }
import ./tree { Stripping }
import ./weather { Weather }

// The storm threw down the trees nearest to these places. They're chosen so that the first forest
// opens with one tree turning gold, and another under attack.
const windthrow: [Vec2; _] = [vec2(92, 120), vec2(55, 60), vec2(160, 60)]
const ticks_since_storm = 42 * ticks_a_second

const ticks_to_undo = 10 * ticks_a_second

// A living tree that the forester felled, and the tick on which they did.
data Felling { tree: Int, ticks: Int }

pub type Forest {
  pub readonly stand: Stand,
  pub readonly swarm: Swarm,
  pub readonly air: Air,
  pub readonly showers: List<Shower> = [],
  pub readonly ticks: Int = 0,
  dice: Dice,
  last_felling: Felling? = none,
}
  claim @stand.is_tidy()
  // No beetle is ever on a stripped log.
  claim @swarm.keeps_off_the_stripped(@stand)
  // Once a log is stripped, nothing gets into it, is chewed in it or flies out of it, ever.
  claim every method except [strip] { @stand.has_the_stripped_of(old @stand) }
  // The last felling is in the past.
  claim @ticks >= 0 and (if @last_felling is some(felling) { 0 <= felling.ticks <= @ticks })
  // Its tree is just felled for exactly as long as the forest's clock hasn't moved.
  claim if @last_felling is some(felling) {
    @stand.has_just_felled(felling.tree) == (felling.ticks == @ticks)
  }
  // Only a felling offers an undo, and nothing but that, undoing or planting forgets the last one.
  claim every method except [fell] { @last_felling is none or @last_felling == old @last_felling }
  claim every method except [fell, undo_felling, plant] { @last_felling == old @last_felling }

// The forest is first seen some while after a storm, so that it already has a story to show. Even
// the first logs' galleries were chewed by beetles that found their own way there.
pub fn Forest.new(seed: u32) -> Forest {
  var dice = Dice(seed), stand = Stand.grown(edit dice)
  for at in windthrow {
    invariant stand.is_tidy()

    grown = stand.trees.values().filter(tree => tree.growth == 1)
    if grown.min_by(tree => (tree.at - at).length()) is some(tree) { stand.fell(tree.id) }
  }

  swarm = Swarm.scattered(edit dice)
  var forest = Forest { stand, swarm, air: Air(), dice }
  for _ in 0..ticks_since_storm { forest.step() }
  forest
}

fn time_of(ticks: Int) -> F32 { F32(ticks) * tick }

pub fn Forest.time(self) -> F32 { time_of(@ticks) }

pub fn Forest.weather(self) -> Weather { Weather.at(@time()) }

pub fn Forest.plant(edit self, at: Vec2) -> Planting {
  claim @stand.total(one => one.planted) - old @stand.total(one => one.planted)
    == Int(result == :planted)
  claim if old @last_felling is some(felling) {
    spec is_by_stump =
      old @stand.trees.get(felling.tree) is some(tree) and (tree.at - at).length() < 7
    (@last_felling is none) == (result == :planted and felling.ticks == @ticks and is_by_stump)
  }

  // A felling that's undone before any time has passed must leave no trace, and a seedling that
  // only had room because of it would be one.
  takes_its_room = @last_felling is some(felling)
    and @stand.has_just_felled(felling.tree)
    and @stand.would_crowd(felling.tree, at)
  planting = @stand.plant(at, edit @dice)
  if planting == :planted and takes_its_room { @last_felling = none }
  planting
}

pub fn Forest.water(edit self, at: Vec2) {
  @stand.water(at)
  @showers.push(Shower { at })
}

pub fn Forest.fell(edit self, id: Int) {
  // Felling a tree that's already dead counts for nothing.
  spec was_alive = old @stand.trees.get(id)?.is_alive() == true
  claim @stand.total(one => one.felled) - old @stand.total(one => one.felled) == Int(was_alive)
  claim @stand.total(one => one.overcome) == old @stand.total(one => one.overcome)

  // Felling a living tree can be undone, and felling a dead one leaves the offer as it was.
  claim if was_alive {
    @undoable() == id and @last_felling == Felling { tree: id, ticks: @ticks }
  } else {
    @undoable() == (old self).undoable() and @last_felling == old @last_felling
  }

  if @stand.trees.get(id)?.is_alive() == true {
    @last_felling = Felling { tree: id, ticks: @ticks }
  }

  @stand.fell(id)
}

// The tree whose felling can be undone now, if there is one.
pub fn Forest.undoable(self) -> Int? {
  claim every id: Int {
    (result == id)
      == (@last_felling is some(felling)
        and felling.tree == id
        and @ticks - felling.ticks < 10 * ticks_a_second
        and @stand.trees.get(id) is some(tree)
        and tree.was_felled()
        and tree.gallery is none
        and not tree.is_stripped())
  }

  felling = try @last_felling
  if @ticks - felling.ticks >= ticks_to_undo { return none }
  tree = try @stand.trees.get(felling.tree)
  if tree.can_stand_up() { felling.tree } else { none }
}

// Returns the tree that it stood up.
pub fn Forest.undo_felling(edit self) -> Int? {
  claim result == (old self).undoable() and @undoable() is none
  claim if result is none { identical(self, old self) }
  claim if result is some(id) {
    (was, now) = (old @stand.trees[id], @stand.trees[id])
    now.is_alive()
      and not now.is_fallen()
      and identical((now.growth, now.resin), (was.growth, was.resin))
  }

  // It touches no other tree, no beetle and no scent.
  claim identical(self, Forest { ..old self, stand: @stand, last_felling: @last_felling })
  claim every id, was in old @stand.trees { result == id or identical(@stand.trees[id], was) }

  // It brings back no tree that beetles killed, and takes away nothing that they did.
  claim @stand.total(one => one.overcome) == old @stand.total(one => one.overcome)
  claim every id, was in old @stand.trees { identical(@stand.trees[id].gallery, was.gallery) }
  claim old @stand.total(one => one.felled) - @stand.total(one => one.felled)
    == Int(result is not none)

  id = try @undoable()
  @stand.trees[id].stand_up()
  @last_felling = none
  id
}

spec fn after_a_slip(before: Forest, id: Int) -> Forest {
  var forest = before
  forest.fell(id)
  _ = forest.undo_felling()
  forest
}

// All that's lost is the offer to undo an earlier felling.
pub proof fn a_felling_undone_at_once_leaves_no_trace(forest: Forest, id: Int) {
  require forest.stand.trees.get(id)?.is_alive() == true
  claim identical(after_a_slip(forest, id), Forest { ..forest, last_felling: none })
}

pub fn Forest.strip(edit self, id: Int) -> Stripping {
  require @stand.trees.has(id)
  claim if result != :stripped { identical(self, old self) }
  claim (result == :stripped) == (old @stand.has_log(id) and not old @stand.has_stripped(id))
  claim identical(@air, old @air) and identical(@dice, old @dice)
  claim every number, was in old @swarm.beetles {
    identical(@swarm.beetles[number], was)
      or (was.hole?.tree == id and @swarm.beetles[number].has_let_go(was))
  }

  claim every other, was in old @stand.trees { other == id or identical(@stand.trees[other], was) }
  claim if result == :stripped {
    @stand.total(one => one.killed) - old @stand.total(one => one.killed)
      == old @stand.trees[id].growing()
  }

  stripping = @stand.trees[id].strip()
  if stripping == :stripped { @swarm.drop_off(id) }
  stripping
}

// `watched` is the id of the log that's been peeled open, if one has.
pub fn Forest.step(edit self, watched: Int? = none) {
  claim if watched is some(id) and old @stand.has_log(id) { @stand.has_log(id) }

  @ticks += 1
  weather = Weather.at(time_of(@ticks))
  @stand.step(tick, weather, watched, edit @dice)
  @raise_broods()
  @air.step(tick, weather)
  @pour_showers()
  @swarm.welcome_migrants(weather.wind, edit @dice)
  @swarm.step(edit @stand, edit @air, weather.wind, edit @dice)
}

fn Forest.raise_broods(edit self) {
  // The swarm gains one beetle for each that leaves a tree.
  claim @swarm.issued - old @swarm.issued == @stand.flown() - old @stand.flown()
  claim every id: Int { @stand.has_log(id) == old @stand.has_log(id) }

  for _, edit tree in @stand.trees {
    if tree.is_alive() { continue }
    @air.release(tree.heart(), tree.odor() * tick)
    for _ in 0..tree.raise_brood(tick, @swarm.room(), edit @dice) {
      @swarm.add(tree.place_on_trunk(spot_on(tree, edit @dice)), edit @dice)
    }
  }
}

fn Forest.pour_showers(edit self) {
  for edit falling in @showers {
    falling.age += tick
    @air.rinse(falling.at, shower.reach, 0.3)
    @swarm.wash_off(falling.at, shower.reach, 0.04, edit @dice)
  }

  @showers.retain(falling => falling.age < shower.duration)
}
