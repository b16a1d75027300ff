// The forester's record, which counts from when a forest was first shown.
import ./life/forest { Forest }
import ./life/tally { Tally }

pub type Record { start: Tally }

pub fn Record.new(forest: Forest) -> Record { Record { start: forest.stand.tally() } }

// The names are those of a Tally.
pub type Counts {
  pub readonly alive_at_start: Int,
  pub readonly planted: Int,
  pub readonly seeded: Int,
  pub readonly overcome: Int,
  pub readonly felled: Int,
  pub readonly alive: Int,
  pub readonly growing_at_start: Int,
  pub readonly laid: Int,
  pub readonly flown: Int,
  pub readonly starved: Int,
  pub readonly killed: Int,
  pub readonly lost: Int,
  pub readonly growing: Int,
}
  // The record always balances.
  claim @alive_at_start + @planted + @seeded == @overcome + @felled + @alive
  claim @growing_at_start + @laid == @flown + @starved + @killed + @lost + @growing

pub fn Record.counts(self, forest: Forest) -> Counts {
  // It matches the forest.
  claim result.alive == forest.stand.trees.values().count(tree => tree.is_alive())
  claim result.growing == forest.stand.trees.values().sum(tree => tree.growing())

  now = forest.stand.tally()
  Counts {
    alive_at_start: @start.alive,
    planted: now.planted - @start.planted,
    seeded: now.seeded - @start.seeded,
    overcome: now.overcome - @start.overcome,
    felled: now.felled - @start.felled,
    alive: now.alive,
    growing_at_start: @start.growing,
    laid: now.laid - @start.laid,
    flown: now.flown - @start.flown,
    starved: now.starved - @start.starved,
    killed: now.killed - @start.killed,
    lost: now.lost - @start.lost,
    growing: now.growing,
  }
}
