// The families that live under one trunk's bark. Each beetle that gets in chews a corridor from a
// shared chamber, and lays eggs along it. Her larvae eat their way outward, pupate and fly.
import math { tau }
import shading { Vec2, direction, sin, vec2 }
import ./cut { Cut, Part }
import ./dice { Dice }
import ./tunnels { Tunnels, sheet_size }

// A larva has to eat this many patches to become a beetle.
pub const patches_to_pupate = 26

const corridor_bites = 36
const chamber_spacing: F32 = 27

// A mother is laying and then spent. Her young go from egg to flown, in order, unless they starve
// or are killed by stripping.
pub table Stage | seconds: F32 {
  laying        | 0.4
  spent         | 0
  egg           | 4
  feeding       | 1.1
  pupa          | 7
  flown         | 0
  starved       | 0
  killed_egg    | 0
  killed_larva  | 0
  killed_pupa   | 0
}

table once_stripped(stage: Stage) -> Stage {
  :laying  => :spent
  :egg     => :killed_egg
  :feeding => :killed_larva
  :pupa    => :killed_pupa
  else     => stage
}

// `tag` is the number of the beetle that flew in, which her young share. `bearing` is the way that
// it wants to go, `facing` is the way that it last went, and `wait` is the time to its next move.
pub data Occupant {
  tag: Int,
  stage: Stage,
  at: Vec2,
  bearing: Vec2,
  facing: Vec2,
  wait: F32,
  bites: Int = 0,
}

pub fn Occupant.is_mother(self) -> Bool { @stage is :laying | :spent }

pub fn Occupant.is_active(self) -> Bool { @stage is :laying | :egg | :feeding | :pupa }

pub fn Occupant.is_growing(self) -> Bool { @stage is :egg | :feeding | :pupa }

pub fn Occupant.is_killed(self) -> Bool { @stage is :killed_egg | :killed_larva | :killed_pupa }

// An entrance, and the directions of the corridors that nobody has begun yet.
pub data Chamber { at: Vec2, free_arms: List<Vec2> }

// An occupant's place in the list is its number in the bark's record.
pub type Gallery {
  pub readonly tunnels: Tunnels,
  pub readonly occupants: List<Occupant> = [],
  pub readonly chambers: List<Chamber> = [],
  pub readonly mothers: Int = 0,
  pub readonly flown: Int = 0,
}
  claim @occupants.size == @tunnels.bark.portions.size
  // A larva pupates, and so flies, only once the record has 26 patches that fed it and nobody else.
  claim every number, occupant in @occupants {
    if occupant.stage is :pupa | :flown { @tunnels.bark.portions[number] >= 26 }
  }
  // None starves that has had enough.
  claim every number, occupant in @occupants {
    if occupant.stage == :starved { @tunnels.bark.portions[number] < 26 }
  }
  // Every tunnel is one occupant's unbroken path, and that occupant is at the end of it.
  claim every number, occupant in @occupants { has_chewed(occupant, @tunnels.path_of(number)) }
  // The tallies are of real occupants.
  claim @mothers == @occupants.count(one => one.is_mother())
  claim @flown == @occupants.count(one => one.stage == :flown)
  // A new chamber is only begun once the others are used up.
  claim every number, chamber in @chambers {
    chamber.free_arms.is_empty() or number == @chambers.size - 1
  }
  claim every method { @tunnels.extends(old @tunnels) }
  claim every method except [enter, add] { @mothers == old @mothers }
  claim every method except [step] { @flown == old @flown }

// Its first cut is made as it comes in or is laid, and then it makes one for each bite.
spec fn has_chewed(occupant: Occupant, path: [Cut]) -> Bool {
  path.size == occupant.bites + 1
    and occupant.bites >= 0
    and identical(path[occupant.bites].to, occupant.at)
    and (every next in 1..path.size { identical(path[next - 1].to, path[next].from) })
    and (every cut in path { (cut.part is :chamber | :corridor) == occupant.is_mother() })
}

// Beetles don't come from nothing: 26 patches have gone for each one that flew, so no trunk ever
// sends out more than 768.
pub proof fn the_bark_pays_for_every_flier(gallery: Gallery) {
  claim gallery.flown * 26 <= gallery.tunnels.bark.portions.sum() <= 768 * 26
}

pub fn Gallery.new() -> Gallery { Gallery { tunnels: Tunnels() } }

pub fn Gallery.count(self, stage: Stage) -> Int { @occupants.count(one => one.stage == stage) }

pub fn Gallery.growing(self) -> Int { @occupants.count(one => one.is_growing()) }

pub fn Gallery.killed(self) -> Int { @occupants.count(one => one.is_killed()) }

pub spec fn Gallery.is_still(self) -> Bool {
  every one in @occupants { not one.is_active() }
}

// With the bark gone, the mothers stop and all of the young that were still growing die.
pub fn Gallery.strip(edit self) {
  claim @is_still() and identical(@tunnels, old @tunnels)
  claim @occupants.size == old @occupants.size
  claim @killed() == (old self).killed() + (old self).growing()
  claim every number, was in old @occupants {
    now = @occupants[number]
    identical(now, Occupant { ..was, stage: now.stage })
      and (if was.is_growing() { now.is_killed() })
      and (if was.is_mother() { now.stage == :spent })
      and (if not was.is_active() { now.stage == was.stage })
  }

  for edit occupant in @occupants { occupant.stage = once_stripped(occupant.stage) }
}

// Lets a beetle in, or returns false if there's nowhere left for her to begin a corridor.
pub fn Gallery.enter(edit self, tag: Int, edit dice: Dice) -> Bool {
  claim never panics
  claim @mothers == old @mothers + (if result { 1 } else { 0 })
  claim @occupants.size == old @occupants.size + (if result { 1 } else { 0 })
  claim if result { @occupants[old @occupants.size].tag == tag }

  eater = @occupants.size
  for edit chamber in @chambers { chamber.give_up_blocked_arms(@tunnels, eater) }
  if @chambers.all(chamber => chamber.free_arms.is_empty()) {
    var fresh = Chamber.new(@find_room(edit dice) else return false, edit dice)
    fresh.give_up_blocked_arms(@tunnels, eater)
    if fresh.free_arms.is_empty() { return false }
    @chambers.push(fresh)
  }

  edit chamber = @chambers[@chambers.size - 1]
  arm = chamber.free_arms.pop() else panic("only the newest chamber has free arms")
  cut = entrance(chamber.at, arm, eater)
  @add(
    Occupant { tag, stage: :laying, at: cut.to, bearing: arm, facing: arm, wait: dice.roll() },
    cut,
  )
  true
}

// Most chambers have two corridors along the grain, and some are stars of three or four.
fn Chamber.new(at: Vec2, edit dice: Dice) -> Chamber {
  arms = if dice.chance(0.6) { 2 } else { 3 + dice.below(2) }
  turn = if arms == 2 { dice.between(-0.3, 0.3) } else { dice.between(0, tau) }
  free_arms = List.filled_by(arms, k => direction(turn + tau * F32(k) / F32(arms)))
  Chamber { at, free_arms }
}

// A mother's share of the chamber whose middle is at `from`.
fn entrance(from: Vec2, arm: Vec2, eater: Size) -> Cut {
  Cut { from, to: from + arm * 1.5, radius: 1.5, eater, part: :chamber }
}

fn Chamber.give_up_blocked_arms(edit self, tunnels: Tunnels, eater: Size) {
  claim every arm in @free_arms { tunnels.can_chew(entrance(@at, arm, eater)) }
  claim @free_arms.size <= old @free_arms.size

  @free_arms.retain(arm => tunnels.can_chew(entrance(@at, arm, eater)))
}

// Of a few places, the one that's farthest from the other families, if that's far enough.
fn Gallery.find_room(self, edit dice: Dice) -> Vec2? {
  margin = vec2(26, 19)
  var best: Vec2? = none, most_room = chamber_spacing
  for _ in 0..12 {
    at = dice.point_between(margin, sheet_size - margin)
    room = @chambers.map(chamber => (chamber.at - at).length()).min() else 99
    if room > most_room and @tunnels.is_whole(at) { (best, most_room) = (at, room) }
  }

  best
}

// Nobody comes in without the first cut of its tunnel.
fn Gallery.add(edit self, occupant: Occupant, first: Cut) {
  proved require occupant.stage is :laying | :egg and has_chewed(occupant, [first])
  proved require first.eater == @occupants.size and @tunnels.can_chew(first)
  claim identical(@tunnels.cuts, old @tunnels.cuts + [first])
  claim never panics

  @occupants.push(occupant)
  if occupant.is_mother() { @mothers += 1 }
  _ = @tunnels.admit()
  _ = @tunnels.chew(first)
}

// Returns how many young beetles left. No more than `room` do, and the rest wait under the bark.
pub fn Gallery.step(edit self, seconds: F32, room: Int, edit dice: Dice) -> Int {
  claim never panics
  claim result == @flown - old @flown and 0 <= result <= max(room, 0)
  claim if (old self).is_still() { identical(self, old self) }

  flown_before = @flown
  for number in 0..@occupants.size {
    edit occupant = @occupants[number]
    if not occupant.is_active() { continue }
    occupant.wait -= seconds
    if occupant.wait > 0 { continue }

    match occupant.stage {
      :laying => @lengthen_corridor(number, edit dice)
      :egg | :feeding => @feed_larva(number, edit dice)
      else => if @flown - flown_before < room {
        occupant.stage = :flown
        @flown += 1
      }
    }
  }

  @flown - flown_before
}

fn Occupant.begin(edit self, stage: Stage, edit dice: Dice) {
  (@stage, @wait) = (stage, stage.seconds * dice.between(0.7, 1.3))
}

// Moves an occupant one bite onward, or returns false if it's boxed in.
fn Gallery.bite(edit self, number: Size, radius: F32, wobble: F32) -> Bool {
  proved require @occupants[number].stage is :laying | :egg | :feeding
  claim never panics

  edit occupant = @occupants[number]
  occupant.bearing = occupant.bearing.rotate(direction(wobble))
  wanted = (occupant.bearing + occupant.facing).normalize_or_zero()
  heading = @tunnels.best_heading(occupant.at, wanted)
  to = occupant.at + heading * 0.98
  part = if occupant.is_mother() { Part.corridor } else { :burrow }
  if not @tunnels.chew(Cut { from: occupant.at, to, radius, eater: number, part }) { return false }

  (occupant.at, occupant.facing) = (to, heading)
  occupant.bites += 1
  true
}

fn Gallery.lengthen_corridor(edit self, number: Size, edit dice: Dice) {
  proved require @occupants[number].stage == :laying
  claim never panics

  // She stops rather than turn a sharp corner.
  is_on_course = @occupants[number].facing.dot(@occupants[number].bearing) > 0.8
  goes_on = @occupants[number].bites < corridor_bites
    and is_on_course
    and @bite(number, 1.0, dice.between(-0.07, 0.07))
  @occupants[number].begin(if goes_on { :laying } else { :spent }, edit dice)
  bites = @occupants[number].bites
  if goes_on and bites > 2 and bites % 3 != 0 {
    @lay_egg(number, if bites % 3 == 1 { 1 } else { -1 }, edit dice)
  }
}

// She lays it in a niche in one wall, whose patch will be the larva's first meal. The farther along
// the corridor that is, the more the larva will lean away from the chamber.
fn Gallery.lay_egg(edit self, number: Size, side: F32, edit dice: Dice) {
  proved require number < @occupants.size
  claim never panics

  mother = copy @occupants[number]
  outward = mother.facing.perpendicular() * side
  at = mother.at + outward * 1.9
  egg = @occupants.size
  niche = Cut { from: at - outward * 0.95, to: at, radius: 0.3, eater: egg, part: :niche(number) }
  if not @tunnels.can_chew(niche) { return }

  lean = (F32(mother.bites) / F32(corridor_bites)).powi(2) * 1.2
  bearing = (outward + mother.facing * lean).normalize_or_zero()
  @add(Occupant { tag: mother.tag, stage: :egg, at, bearing, facing: outward, wait: 0 }, niche)
  @occupants[egg].begin(:egg, edit dice)
}

// How far a larva has got toward pupating, from 0 to 1.
pub fn Gallery.growth(self, number: Size) -> F32 {
  proved require number < @occupants.size
  spec eaten = @tunnels.bark.meals.count(meal => meal.eater == number)
  claim result == F32(min(eaten, 26)) / 26

  F32(min(@tunnels.bark.portions[number], patches_to_pupate)) / F32(patches_to_pupate)
}

// A larva's tunnel widens as it grows, and ends in a cradle where it pupates.
fn Gallery.feed_larva(edit self, number: Size, edit dice: Dice) {
  proved require @occupants[number].stage is :egg | :feeding
  claim never panics

  is_grown = @tunnels.bark.portions[number] >= patches_to_pupate
  radius = if is_grown { 1.05 } else { 0.24 + 0.42 * @growth(number) }
  meander = sin(F32(@occupants[number].bites) * 0.8 + F32(number) * 0.15) * 0.2 * @growth(number)
  has_moved = @bite(number, radius, meander + dice.between(-0.12, 0.12))
  next = if is_grown { Stage.pupa } else if has_moved { :feeding } else { :starved }
  @occupants[number].begin(next, edit dice)
}
