// The forester's record, which counts from when a forest was first shown.
import ./life/forest { Forest }
import ./life/pace { ticks_a_second }
import ./life/tally { Tally }

// Readings and strippings are kept for this many of the forest's ticks.
pub const span = 10 * 60 * ticks_a_second

// `trees` is the living ones, and `beetles` is those in the open.
pub data Reading { ticks: Int, trees: Int, beetles: Int, is_drought: Bool }

pub fn Reading.of(forest: Forest) -> Reading {
  Reading {
    ticks: forest.ticks,
    trees: forest.stand.trees.count((_, tree) => tree.is_alive()),
    beetles: forest.swarm.beetles.size,
    is_drought: forest.weather().spell() == :drought,
  }
}

// There's a reading for each second, and `strippings` has the tick of each one.
pub type Record {
  start: Tally,
  pub readonly readings: List<Reading>,
  pub readonly strippings: List<Int> = [],
}

pub fn Record.new(forest: Forest) -> Record {
  Record { start: forest.stand.tally(), readings: [Reading.of(forest)] }
}

pub fn Record.note_tick(edit self, forest: Forest) {
  if forest.ticks % ticks_a_second == 0 { @readings.push(Reading.of(forest)) }
  @readings.retain(reading => reading.ticks >= forest.ticks - span)
  @strippings.retain(ticks => ticks >= forest.ticks - span)
}

pub fn Record.note_stripping(edit self, forest: Forest) { @strippings.push(forest.ticks) }

// The names are those of a Tally.
pub type Counts {
  pub readonly alive_at_start: Int,
  pub readonly planted: Int,
  pub readonly seeded: Int,
  pub readonly overcome: Int,
  pub readonly felled: Int,
  pub readonly alive: Int,
  pub readonly growing_at_start: Int,
  pub readonly laid: Int,
  pub readonly flown: Int,
  pub readonly starved: Int,
  pub readonly killed: Int,
  pub readonly lost: Int,
  pub readonly growing: Int,
}
  // The record always balances.
  claim @alive_at_start + @planted + @seeded == @overcome + @felled + @alive
  claim @growing_at_start + @laid == @flown + @starved + @killed + @lost + @growing

pub fn Record.counts(self, forest: Forest) -> Counts {
  // It matches the forest.
  claim result.alive == forest.stand.trees.values().count(tree => tree.is_alive())
  claim result.growing == forest.stand.trees.values().sum(tree => tree.growing())

  now = forest.stand.tally()
  Counts {
    alive_at_start: @start.alive,
    planted: now.planted - @start.planted,
    seeded: now.seeded - @start.seeded,
    overcome: now.overcome - @start.overcome,
    felled: now.felled - @start.felled,
    alive: now.alive,
    growing_at_start: @start.growing,
    laid: now.laid - @start.laid,
    flown: now.flown - @start.flown,
    starved: now.starved - @start.starved,
    killed: now.killed - @start.killed,
    lost: now.lost - @start.lost,
    growing: now.growing,
  }
}
