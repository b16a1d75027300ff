// All of the beetles that are out in the open, and their dealings with the trees.
import shading { Vec2, Vec3, vec2 }
import ./beetle { Beetle, Hole }
import ./dice { Dice }
import ./ground
import ./pace { tick }
import ./scent { Air, Odor }
import ./stand { Stand }
import ./tree { Tree, log_length }

// Young beetles wait under the bark while there are this many outside.
pub const most_beetles = 5000

// While there are fewer than this, others blow in from beyond the forest.
const usual_beetles = 2600

// How near a beetle has to pass to notice a trunk, and how many ticks go by between its glances.
const reach: F32 = 4.5
const glance_ticks = 8

// What a beetle gives off in a second, while it bores into a living tree.
const call = Odor { invitation: 90 }

// `issued` is how many beetles there have ever been, and `settled` and `died` say where the rest
// went.
pub type Swarm {
  pub readonly beetles: List<Beetle> = [],
  pub readonly issued: Int = 0,
  pub readonly settled: Int = 0,
  pub readonly died: Int = 0,
}
  // Every beetle that there has ever been is still out, or got under some bark, or died.
  claim @beetles.size + @settled + @died == @issued and @settled >= 0 and @died >= 0
  // None of them is out twice.
  claim every later in 0..@beetles.size {
    every earlier in 0..later { @beetles[earlier].tag != @beetles[later].tag }
  }
  claim every beetle in @beetles { 1 <= beetle.tag <= @issued }
  claim @beetles.size <= most_beetles
  claim every method except [step] { @settled == old @settled and @died == old @died }
  claim every method except [add, welcome_migrants] { @issued == old @issued }
  // Only `step` lands a beetle.
  claim every method except [step] {
    every beetle in @beetles {
      beetle.hole is none or old @beetles.any(was => identical(was, beetle))
    }
  }

type Fate = carries_on | settles | dies

data Trunk { tree: Int, at: Vec2 }

pub fn Swarm.empty() -> Swarm { Swarm {} }

// Beetles of all ages, all over the forest.
pub fn Swarm.scattered(edit dice: Dice) -> Swarm {
  var swarm = Swarm {}
  for number in 0..usual_beetles {
    swarm.add(Vec3.of(dice.point_between(Vec2.zero(), ground.size), 8), edit dice)
    edit beetle = swarm.beetles[number]
    beetle.tire(dice.below(beetle.energy / 2))
  }

  swarm
}

pub spec fn Swarm.keeps_off_the_stripped(self, stand: Stand) -> Bool {
  every beetle in @beetles {
    if beetle.hole is some(hole) { not stand.has_stripped(hole.tree) }
  }
}

pub fn Swarm.room(self) -> Int { most_beetles - @beetles.size }

pub fn Swarm.add(edit self, at: Vec3, edit dice: Dice) {
  proved require @room() > 0
  claim @issued == old @issued + 1

  @issued += 1
  @beetles.push(Beetle(@issued, at, edit dice))
}

// A spot on the part of a trunk that no boughs hide.
pub fn spot_on(tree: Tree, edit dice: Dice) -> Vec2 {
  dice.point_between(vec2(-0.7, 0.03), vec2(0.7, if tree.is_fallen() { log_length } else { 0.32 }))
}

// Newcomers arrive on the wind, and the emptier the forest is, the more of them there are.
pub fn Swarm.welcome_migrants(edit self, wind: Vec2, edit dice: Dice) {
  if not dice.chance(F32(usual_beetles - @beetles.size) / 300) { return }
  x = if dice.chance(0.5 + wind.x / 4) { -21 } else { ground.size.x + 21 }
  @add(Vec3.of(vec2(x, dice.between(0, ground.size.y)), 14), edit dice)
}

// Each beetle that's boring within reach of a place has this chance of being knocked off its trunk.
pub fn Swarm.wash_off(edit self, at: Vec2, within: F32, chance: F32, edit dice: Dice) {
  for edit beetle in @beetles {
    is_under = beetle.hole is not none and (beetle.at.xy() - at).length() < within
    if is_under and dice.chance(chance) { beetle.let_go() }
  }
}

// The beetles that are boring into this tree drop off it and fly on.
pub fn Swarm.drop_off(edit self, tree: Int) {
  // They're unharmed, and no other beetle is disturbed.
  claim @beetles.size == old @beetles.size
  claim every number, was in old @beetles {
    now = @beetles[number]
    if was.hole?.tree == tree { now.has_let_go(was) } else { identical(now, was) }
  }

  for edit beetle in @beetles {
    if beetle.hole?.tree == tree { beetle.let_go() }
  }
}

pub fn Swarm.step(edit self, edit stand: Stand, edit air: Air, wind: Vec2, edit dice: Dice) {
  // A beetle is counted as settled exactly when some tree gains a mother.
  claim @settled - old @settled == stand.mothers() - (old stand).mothers()

  // A log stays a log, and no tree is felled or rots.
  claim if (old stand).is_tidy() { stand.is_tidy() }
  claim every id: Int { stand.has_log(id) == (old stand).has_log(id) }
  claim every id: Int { stand.has_just_felled(id) == (old stand).has_just_felled(id) }

  // It changes nothing in a stripped log, and lands no beetle on one.
  claim stand.has_the_stripped_of(old stand)
  claim if (old self).keeps_off_the_stripped(old stand) { @keeps_off_the_stripped(stand) }

  // None is lost in the air while it has any flight left, and none comes back.
  claim every was in old @beetles {
    if was.hole is none and was.energy > 0 { @beetles.any(beetle => beetle.tag == was.tag) }
  }

  claim every beetle in @beetles { old @beetles.any(was => was.tag == beetle.tag) }

  // A beetle only weighs a trunk that it's passing, and by the scents at that very trunk.
  claim before Beetle.consider(beetle, id, signals, _) {
    (old stand).trees.get(id) is some(tree)
      and can_notice(beetle, tree)
      and last Air.signals(_, at) returned signals
      and identical(at, tree.heart())
  }

  trunks = hosts_in(stand)
  for number in reverse 0..@beetles.size {
    invariant number <= @beetles.size and identical(@beetles[..number], old @beetles[..number])
    invariant every was in old @beetles {
      if was.hole is none and was.energy > 0 { @beetles.any(beetle => beetle.tag == was.tag) }
    }

    edit beetle = @beetles[number]
    fate = if copy beetle.hole is some(hole) {
      bore(edit beetle, hole, edit stand, edit air, edit dice)
    } else {
      beetle.fly(air, wind, edit dice)
      look_around(edit beetle, trunks, stand, air, edit dice)
      if beetle.is_dead() { Fate.dies } else { :carries_on }
    }

    match fate {
      :carries_on => continue
      :settles => @settled += 1
      :dies => @died += 1
    }

    _ = @beetles.swap_remove(number)
  }
}

fn hosts_in(stand: Stand) -> List<Trunk> {
  claim are_hosts_in(stand, result)

  var trunks = List<Trunk>()
  for id, tree in stand.trees {
    if tree.is_host() { trunks.push(Trunk { tree: id, at: tree.heart() }) }
  }

  trunks
}

spec fn are_hosts_in(stand: Stand, trunks: [Trunk]) -> Bool {
  every trunk in trunks {
    stand.trees.get(trunk.tree) is some(tree)
      and tree.is_host()
      and identical(trunk.at, tree.heart())
  }
}

spec fn can_notice(beetle: Beetle, tree: Tree) -> Bool {
  tree.is_host() and (tree.heart() - beetle.at.xy()).length_squared() < reach * reach
}

fn look_around(edit beetle: Beetle, trunks: [Trunk], stand: Stand, air: Air, edit dice: Dice) {
  proved require beetle.hole is none and are_hosts_in(stand, trunks)

  // None that could fly on lands where the crowding outweighs the invitation.
  claim if beetle.hole is some(hole) {
    signals = air.signals(stand.trees[hole.tree].heart())
    signals.crowding <= signals.invitation or beetle.is_tired()
  }

  if beetle.energy % glance_ticks != 0 or not beetle.is_searching() { return }
  at = beetle.at.xy()

  // Logs may lie across each other or against a tree, so several trunks can be within reach.
  trunk = trunks.min_by(one => (one.at - at).length_squared()) else return
  is_in_reach = (trunk.at - at).length_squared() < reach * reach
  if not is_in_reach { return }
  if beetle.spurned > 0 and beetle.last_tree == trunk.tree and not beetle.is_tired() { return }

  (signals, tree) = (air.signals(trunk.at), stand.trees[trunk.tree])
  if dice.chance(beetle.interest(signals, tree.thirst())) {
    beetle.consider(trunk.tree, signals, spot_on(tree, edit dice))
  }
}

// A tree stays for far longer after it stops being a host than a beetle takes to bore into it.
fn bore(
  edit beetle: Beetle,
  hole: Hole,
  edit stand: Stand,
  edit air: Air,
  edit dice: Dice,
) -> Fate {
  proved require beetle.hole?.tree == hole.tree
  claim if result == :dies { beetle.is_tired() }

  // It only gets into a tree that was dead, or that hadn't the resin to match its vigor.
  claim if result == :settles {
    tree = (old stand).trees[hole.tree]
    not tree.is_alive() or tree.resin.units < beetle.vigor
  }

  // A tree that survives pays only for a beetle that it pitches out, and pays that beetle's cost.
  claim if stand.trees[hole.tree].is_alive() {
    paid = (old stand).trees[hole.tree].resin.units - stand.trees[hole.tree].resin.units
    paid == if beetle.hole is none { beetle.vigor } else { 0 }
  }

  claim stand.mothers() == (old stand).mothers() + (if result == :settles { 1 } else { 0 })
  claim beetle.tag == old beetle.tag
  claim every id: Int { stand.has_log(id) == (old stand).has_log(id) }
  claim every id: Int { stand.has_just_felled(id) == (old stand).has_just_felled(id) }
  claim every id, was in (old stand).trees {
    stand.trees.get(id) is some(tree)
      and tree.is_host() == was.is_host()
      and identical(tree.heart(), was.heart())
  }

  edit tree = stand.trees[hole.tree]
  if tree.is_alive() { air.release(tree.at, call * tick) }
  if not beetle.bore(tree.place_on_trunk(hole.spot)) { return :carries_on }

  match tree.receive(beetle.tag, beetle.vigor, hole.spot, edit dice) {
    :settled => return :settles
    :pitched_out => beetle.escape()
    :no_room => beetle.turn_away(hole.tree)
  }

  if beetle.is_tired() { :dies } else { :carries_on }
}
