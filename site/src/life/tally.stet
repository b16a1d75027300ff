// Where some trees came from and what became of them, and the same for the young inside them.
import ./tree { Tree }

// `overcome` is the trees that beetles killed. Of the young, `killed` is those that were stripped,
// and `lost` is those that were still growing when their log rotted.
pub type Tally {
  pub readonly planted: Int = 0,
  pub readonly seeded: Int = 0,
  pub readonly overcome: Int = 0,
  pub readonly felled: Int = 0,
  pub readonly alive: Int = 0,
  pub readonly laid: Int = 0,
  pub readonly flown: Int = 0,
  pub readonly starved: Int = 0,
  pub readonly killed: Int = 0,
  pub readonly lost: Int = 0,
  pub readonly growing: Int = 0,
}
  // Every tree and every egg has exactly one fate.
  claim @planted + @seeded == @overcome + @felled + @alive
  claim @laid == @flown + @starved + @killed + @lost + @growing

pub fn Tally.new() -> Tally { Tally {} }

pub fn Tally.of(tree: Tree) -> Tally {
  // A tree counts once, and each of its young by the stage that it has come to.
  claim result.overcome + result.felled + result.alive == 1 and result.lost == 0
  claim if tree.gallery is some(gallery) {
    stages = gallery.occupants.map(one => one.stage)
    result.flown == stages.count(stage => stage == :flown)
      and result.starved == stages.count(stage => stage == :starved)
      and result.killed
        == stages.count(stage => stage is :killed_egg | :killed_larva | :killed_pupa)
      and result.growing == stages.count(stage => stage is :egg | :feeding | :pupa)
  } else {
    result.laid == 0
  }

  own = Tally {
    planted: Int(tree.was_planted),
    seeded: Int(not tree.was_planted),
    overcome: Int(not tree.is_alive() and not tree.was_felled()),
    felled: Int(tree.was_felled()),
    alive: Int(tree.is_alive()),
  }

  some(gallery) = tree.gallery else return own
  Tally {
    ..own,
    laid: gallery.occupants.size - gallery.mothers,
    flown: gallery.flown,
    starved: gallery.count(:starved),
    killed: gallery.killed(),
    growing: gallery.growing(),
  }
}

// A log doesn't wait for its young.
pub fn Tally.once_rotten(self) -> Tally { Tally { ..self, lost: @lost + @growing, growing: 0 } }

pub fn Tally.plus(self, other: Tally) -> Tally {
  Tally {
    planted: @planted + other.planted,
    seeded: @seeded + other.seeded,
    overcome: @overcome + other.overcome,
    felled: @felled + other.felled,
    alive: @alive + other.alive,
    laid: @laid + other.laid,
    flown: @flown + other.flown,
    starved: @starved + other.starved,
    killed: @killed + other.killed,
    lost: @lost + other.lost,
    growing: @growing + other.growing,
  }
}
