// What the page says in words about the world.
import ./life/gallery { Gallery, patches_to_pupate }
import ./life/tree { Tree }
import ./life/weather { Spell }
import ./rules/choice { Signals }
import ./rules/resin { most_vigor }
import ./world { World }

// `tree` is the one under the pointer, and `log` is the one that's been peeled open.
pub data Report {
  living: Int,
  beetles: Int,
  spell: Spell,
  tree: TreeReport?,
  log: LogReport?,
  can_undo: Bool,
}

pub table Condition | label: Str {
  sapling           | "A sapling, too thin for beetles"
  healthy           | "A healthy spruce"
  thirsty           | "A thirsty spruce"
  drained           | "A spruce that's short of resin"
  attacked          | "Under attack"
  overcome          | "Overcome by beetles"
  falling           | "Falling"
  log               | "A fallen log"
  stripped          | "A stripped log"
}

pub data TreeReport {
  condition: Condition,
  resin: Int,
  boring: Int,
  repelled: Int,
  mothers: Int,
  growing: Int,
  flown: Int,
  signals: Signals,
}

// `growing` counts eggs, larvae and pupae, and `story` is about the tunnel under the pointer.
// `killed` is none until the log has been stripped.
pub data LogReport {
  mothers: Int,
  growing: Int,
  flown: Int,
  starved: Int,
  killed: Int?,
  story: Text?,
}

pub fn Report.of(world: World) -> Report {
  trees = world.forest.stand.trees
  Report {
    living: trees.count((_, tree) => tree.is_alive()),
    beetles: world.forest.swarm.beetles.size,
    spell: world.forest.weather().spell(),
    tree: world.tree_under_pointer().map(id => TreeReport.of(trees[id], world)),
    log: world.peel.map(peel => LogReport.of(trees[peel.tree], world.occupant_under_pointer())),
    can_undo: world.forest.undoable() is not none,
  }
}

fn TreeReport.of(tree: Tree, world: World) -> TreeReport {
  boring = world.forest.swarm.beetles.count(beetle => beetle.hole?.tree == tree.id)
  TreeReport {
    condition: condition_of(tree, boring),
    resin: tree.resin.units,
    boring,
    repelled: tree.repelled,
    mothers: tree.mothers(),
    growing: tree.growing(),
    flown: tree.flown(),
    signals: world.forest.air.signals(tree.heart()),
  }
}

fn condition_of(tree: Tree, boring: Int) -> Condition {
  // No one beetle can get past a tree that the page calls healthy.
  claim if result == :healthy { tree.is_alive() and tree.resin.units >= most_vigor }

  if tree.is_stripped() { return :stripped }
  if tree.is_log() { return :log }
  if tree.is_fallen() { return :falling }
  if not tree.is_alive() { return :overcome }
  if not tree.is_host() { return :sapling }
  if boring > 2 { return :attacked }
  if tree.resin.units < 40 { :drained } else if tree.thirst() > 0.4 { :thirsty } else { :healthy }
}

fn LogReport.of(log: Tree, picked: Size?) -> LogReport {
  killed: Int? = if log.is_stripped() { log.gallery?.killed() else 0 } else { none }
  some(gallery) = log.gallery
    else return LogReport { mothers: 0, growing: 0, flown: 0, starved: 0, killed, story: none }

  LogReport {
    mothers: gallery.mothers,
    growing: gallery.growing(),
    flown: gallery.flown,
    starved: gallery.count(:starved),
    killed,
    story: picked.map(number => story_of(gallery, number)),
  }
}

fn story_of(gallery: Gallery, number: Size) -> Text {
  occupant = gallery.occupants[number]
  mother = "beetle {occupant.tag.with_commas()}"
  eggs = gallery.occupants.count(one => one.tag == occupant.tag and not one.is_mother())
  patches = gallery.tunnels.bark.portions[number]
  eaten = patches.with_noun("patch", "patches")
  match occupant.stage {
    :laying => "The corridor of {mother}, who has laid {eggs.with_noun("egg", "eggs")} so far."
    :spent => "The corridor of {mother}, who laid {eggs.with_noun("egg", "eggs")}."
    :egg => "An egg of {mother}."
    :feeding if patches >= patches_to_pupate =>
      "A larva of {mother}. It has eaten {eaten}, and is ready to pupate."
    :feeding => "A larva of {mother}. It has eaten {eaten}, and needs {patches_to_pupate}."
    :pupa => "A larva of {mother}. It ate {eaten}, and is becoming a beetle."
    :flown => "A larva of {mother}. It ate {eaten}, grew wings and flew."
    :starved => "A larva of {mother}. It was boxed in after {eaten}, and starved."
    :killed_egg => "An egg of {mother}. It was killed by stripping."
    :killed_larva => "A larva of {mother}. It ate {eaten}, and was killed by stripping."
    :killed_pupa => "A pupa of {mother}. It ate {eaten}, and was killed by stripping."
  }
}
