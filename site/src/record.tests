import shading { vec2 }
import ./life/dice { Dice }
import ./life/forest_helpers { Deed, Patrol, carry_out, ids_where, pass }
import ./life/gallery { Stage }

// These are in the order of the page.
fn trees_in(counts: Counts) -> List<Int> {
  [
    counts.alive_at_start,
    counts.planted,
    counts.seeded,
    counts.overcome,
    counts.felled,
    counts.alive,
  ]
}

fn young_in(counts: Counts) -> List<Int> {
  [
    counts.growing_at_start,
    counts.laid,
    counts.flown,
    counts.starved,
    counts.killed,
    counts.lost,
    counts.growing,
  ]
}

test "a tree counts once, by what killed it, and not at all if it died before the record began" {
  set_time_limit(120s)
  var forest = Forest(1)
  record = Record(forest)
  for id in ids_where(forest, tree => not tree.is_alive()) { forest.fell(id) }
  expect trees_in(record.counts(forest)) == [89, 0, 0, 0, 0, 89]

  spots = List.filled_by(100, k => vec2(F32(k) + 10, 108))
  expect spots.any(at => forest.plant(at) == :planted)
  id = ids_where(forest, tree => tree.is_alive() and tree.growth == 1)[0]
  for _ in 0..2 { forest.fell(id) }
  expect trees_in(record.counts(forest)) == [89, 1, 0, 0, 1, 89]

  others = ids_where(forest, tree => tree.is_alive())
  pass(edit forest, 30)
  expect forest.stand.trees[id].mothers() > 0
  counts = record.counts(forest)
  expect counts.felled == 1
  expect counts.overcome == others.count(other => not forest.stand.trees[other].is_alive())
}

test "after a clear-cut, thousands of young are lost with their logs, and stay counted" {
  set_time_limit(240s)
  var forest = Forest(1)
  record = Record(forest)
  for id in forest.stand.trees.keys() { forest.fell(id) }
  pass(edit forest, 130)
  counts = record.counts(forest)
  expect ids_where(forest, tree => tree.is_fallen()) == []
  expect counts.felled == 89 and counts.lost > 4000
  expect trees_in(counts)[..3].sum() == trees_in(counts)[3..].sum()
  expect young_in(counts)[..2].sum() == young_in(counts)[2..].sum()
}

// The record after seven minutes, and how many beetles were out on average.
fn after_seven_minutes(is_tended: Bool) -> (Counts, Int) {
  var forest = Forest(1), beetles = 0
  record = Record(forest)
  for _ in 0..84 {
    pass(edit forest, 5)
    beetles += forest.swarm.beetles.size
    if not is_tended { continue }
    for id in ids_where(forest, tree => tree.is_log()) { _ = forest.strip(id) }
    for id in ids_where(forest, tree => tree.seconds_dead() >= 10) { forest.fell(id) }
  }

  (record.counts(forest), beetles / 84)
}

test "felling and stripping the dead saves trees, and thins the swarm" {
  set_time_limit(480s)
  (untended, thick) = after_seven_minutes(false)
  (tended, thin) = after_seven_minutes(true)
  expect (untended.overcome, untended.alive) == (83, 65)
  expect tended.overcome <= 70 and thin < thick
}

type Cause = storm_or_seed | spade | beetles | axe

// A forester who keeps a list of every tree and every egg, and looks round after each tick or deed.
// `born` and `dead` have each tree's cause, and `young` has the last that was seen of each egg.
data Notebook {
  born: Map<Int, Cause> = Map(),
  dead: Map<Int, Cause> = Map(),
  young: Map<Int, List<Stage>> = Map(),
}

fn Notebook.look_round(edit self, forest: Forest, birth: Cause, death: Cause) {
  for id, tree in forest.stand.trees {
    if not @born.has(id) { @born[id] = birth }
    if tree.life is not :living and not @dead.has(id) { @dead[id] = death }
    if tree.life is :living and @dead.get(id) == :axe { _ = @dead.swap_remove(id) }
    if tree.gallery is some(gallery) { @young[id] = gallery.occupants.map(one => one.stage) }
  }
}

// All that it has seen, with the trees and the young in the order of the page after its first line.
fn Notebook.totals(self, forest: Forest) -> List<Int> {
  all = @young.values().flat_map(stages => stages)
  gone =
    @young.filter((id, _) => not forest.stand.trees.has(id)).values().flat_map(stages => stages)
  lost = gone.count(stage => stage is :egg | :feeding | :pupa)
  [
    @born.count((_, cause) => cause == :spade),
    @born.count((_, cause) => cause == :storm_or_seed),
    @dead.count((_, cause) => cause == :beetles),
    @dead.count((_, cause) => cause == :axe),
    @born.size - @dead.size,
    all.count(stage => stage is not :laying | :spent),
    all.count(stage => stage == :flown),
    all.count(stage => stage == :starved),
    all.count(stage => stage is :killed_egg | :killed_larva | :killed_pupa),
    lost,
    all.count(stage => stage is :egg | :feeding | :pupa) - lost,
  ]
}

// All of the floor and a little beyond it, any tree to fell, and any dead one to strip.
fn everywhere(forest: Forest) -> Patrol {
  Patrol {
    middle: vec2(128, 64),
    places_a_unit: vec2(1, 2),
    to_fell: forest.stand.trees.keys(),
    to_strip: ids_where(forest, tree => not tree.is_alive()),
  }
}

// The deeds are done in turn, one every two seconds.
fn expect_to_match_a_notebook(deeds: [Deed], seed: u32) -> Counts {
  var forest = Forest(seed), notebook = Notebook {}
  record = Record(forest)
  notebook.look_round(forest, :storm_or_seed, :storm_or_seed)
  start = notebook.totals(forest)
  for deed in deeds {
    carry_out(deed, everywhere(forest), edit forest)
    notebook.look_round(forest, :spade, :axe)
    for _ in 0..40 {
      forest.step()
      notebook.look_round(forest, :storm_or_seed, :beetles)
    }

    (counts, now) = (record.counts(forest), notebook.totals(forest))
    since = List.filled_by(11, k => now[k] - start[k])
    expect trees_in(counts) == [start[4]] + since[..4] + [now[4]]
    expect young_in(counts) == [start[10]] + since[5..10] + [now[10]]
  }

  record.counts(forest)
}

test "the record agrees with a notebook through a clear-cut, until those logs have rotted" {
  set_time_limit(240s)
  seed = u32(each(1..=6))
  var dice = Dice(seed)
  deeds = List.filled_by(80, turn => {
    (a, b) = (u8(dice.below(256)), u8(dice.below(256)))
    if turn == 18 { return Deed.clear_cut }
    [Deed.plant(a, b), :water(a, b), :fell(a), :strip(a)][dice.below(4)]
  })

  counts = expect_to_match_a_notebook(deeds, seed)
  expect (trees_in(counts) + young_in(counts)[..6]).find(0) is none
}

test "the record agrees with a notebook when fellings are undone" {
  set_time_limit(120s)
  deeds = [Deed.fell(3), :undo, :fell(3), :fell(7), :undo, :undo, :fell(9), :water(0, 0), :undo]
  expect expect_to_match_a_notebook(deeds, 1).felled == 1
}

type Deeds = List<Deed> where it.size <= 8

test "the record agrees with a notebook, whatever the forester does first" (
  deeds: Deeds,
  seed: u32,
) {
  set_time_limit(480s)
  _ = expect_to_match_a_notebook(deeds, seed)
}
