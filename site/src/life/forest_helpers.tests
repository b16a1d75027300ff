// What the tests of a forest share, whether they go on to try it alone, in a world or on the page.
import shading { Vec2, vec2 }
import ./forest { Forest }
import ./tree { Tree }

pub fn pass(edit forest: Forest, seconds: Int) {
  for _ in 0..seconds * 20 { forest.step() }
}

// ## Finding trees

pub fn ids_where(forest: Forest, is_so: fn(Tree) -> Bool) -> List<Int> {
  forest.stand.trees.keys().filter(id => is_so(forest.stand.trees[id]))
}

pub fn is_sapling(tree: Tree) -> Bool { tree.is_alive() and not tree.is_host() }

pub fn gold_tree(forest: Forest) -> Tree {
  forest.stand.trees.values().first_where(tree => not tree.is_alive() and not tree.is_fallen())
    else panic("the forest opens with a tree turning gold")
}

// The log that "Peel" opens first.
pub fn first_log(forest: Forest) -> Tree {
  forest.stand.trees.values().first_where(tree => tree.is_log())
    else panic("the forest opens with logs")
}

pub fn borers(forest: Forest, id: Int) -> Int {
  forest.swarm.beetles.count(one => one.hole?.tree == id)
}

// ## Tending it at random

// A deed's numbers choose its place or its tree from a Patrol, so any numbers will do.
pub type Deed = plant(u8, u8) | water(u8, u8) | fell(u8) | strip(u8) | clear_cut | undo

// The places and the trees that deeds can reach. The places are a grid around `middle`.
pub data Patrol { middle: Vec2, places_a_unit: Vec2, to_fell: List<Int>, to_strip: List<Int> }

fn Patrol.place(self, x: u8, y: u8) -> Vec2 {
  @middle + (vec2(F32(x), F32(y)) - 128) / @places_a_unit
}

fn choose(ids: [Int], k: u8) -> Int? {
  if ids.is_empty() { none } else { ids[Int(k) % ids.size] }
}

pub fn carry_out(deed: Deed, patrol: Patrol, edit forest: Forest) {
  match deed {
    :plant(x, y) => _ = forest.plant(patrol.place(x, y))
    :water(x, y) => forest.water(patrol.place(x, y))
    :fell(k) => if choose(patrol.to_fell, k) is some(id) { forest.fell(id) }
    :strip(k) => if choose(patrol.to_strip, k) is some(id) { _ = forest.strip(id) }
    :clear_cut => for id in patrol.to_fell { forest.fell(id) }
    :undo => _ = forest.undo_felling()
  }
}
