// One beetle, from the moment that it takes wing until it gets under some bark or dies.
import shading { Vec2, Vec3, clamp, direction, mix, sin, smoothstep, vec2 }
import ../rules/choice { Choice, Signals, choose, is_tired, tired_energy }
import ../rules/resin { Vigor, most_vigor }
import ./dice { Dice }
import ./ground
import ./pace { tick, ticks_a_second }
import ./scent { Air }

const speed: F32 = 7.5

// These are all in ticks.
const time_to_bore = 4 * ticks_a_second
const time_spurned = 6 * ticks_a_second
const cost_of_escape = 45 * ticks_a_second

// `spot` is its place on the trunk, and `left` is the ticks until it reaches the inner bark.
pub data Hole { tree: Int, spot: Vec2, left: Int }

// `was` is where it was a tick ago, and `energy` is the ticks of flight that it has left. A beetle
// has to fly for a while before it takes any notice of scent, and `restless` counts that down.
// `spurned` counts down from when it was last turned away, by the tree `last_tree`.
pub type Beetle {
  pub readonly tag: Int,
  pub readonly at: Vec3,
  pub readonly was: Vec3,
  pub readonly heading: Vec2,
  pub readonly vigor: Vigor,
  pub readonly energy: Int,
  pub readonly hole: Hole? = none,
  pub readonly excitement: F32 = 0,
  pub readonly spurned: Int = 0,
  pub readonly last_tree: Int? = none,
  restless: Int,
  turning: F32 = 0,
}
  claim every method { @tag == old @tag and @vigor == old @vigor }
  // Only `consider` puts it on a trunk.
  claim every method except [consider] { @hole is none or @hole?.tree == old @hole?.tree }

pub fn Beetle.new(tag: Int, at: Vec3, edit dice: Dice) -> Beetle {
  claim result.tag == tag and result.hole is none

  energy = (70 + dice.below(80)) * ticks_a_second
  Beetle {
    tag,
    at,
    was: at,
    heading: dice.heading(),
    vigor: 1 + dice.below(most_vigor),
    energy,
    restless: dice.below(energy * 3 / 4),
  }
}

// Uses up part of its life, as if it had been flying for a while already.
pub fn Beetle.tire(edit self, ticks: Int) {
  @energy -= ticks
  @restless -= ticks
}

pub fn Beetle.is_tired(self) -> Bool { is_tired(@energy) }

pub fn Beetle.is_searching(self) -> Bool { @energy > 0 and (@restless <= 0 or @is_tired()) }

// One that runs out of energy takes a second to drop out of the air.
pub fn Beetle.is_dead(self) -> Bool { @hole is none and @energy <= -ticks_a_second }

// ## Flying

pub fn Beetle.fly(edit self, air: Air, wind: Vec2, edit dice: Dice) {
  @was = @at
  @tire(1)
  @spurned = max(@spurned - 1, 0)
  @turning += (dice.between(-9, 9) - @turning) * 0.08
  pull = if @is_searching() { @follow_scent(air) } else { 0 }
  @heading = @heading.rotate(direction((@turning + pull + @turn_from_edge()) * tick))

  pace = if @is_tired() { speed / 2 } else { speed * (1 + @excitement * 0.3) }
  over = @at.xy() + (@heading * pace + wind) * tick
  @at = Vec3.of(over, mix(@at.z, @wanted_height(), if @energy > 0 { 0.04 } else { 0.15 }))
}

// It turns toward the antenna that smells more of the invitation and less of the crowding. A tired
// beetle can't afford to mind the crowding.
fn Beetle.follow_scent(edit self, air: Air) -> F32 {
  (ahead, aside) = (@at.xy() + @heading * 2, @heading.perpendicular() * 2)
  (one, other) = (air.smell(ahead + aside), air.smell(ahead - aside))
  @excitement = mix(@excitement, smoothstep(8, 120, one.invitation + other.invitation), 0.1)

  repulsion: F32 = if @is_tired() { 0 } else { one.crowding - other.crowding }
  difference = one.invitation - other.invitation - repulsion
  strength = one.invitation + one.crowding + other.invitation + other.crowding
  clamp(difference / (strength + 25) * 30, -4, 4)
}

fn Beetle.turn_from_edge(self) -> F32 {
  if ground.contains(@at.xy()) { return 0 }
  inward = ground.size / 2 - @at.xy()
  @heading.cross(inward).atan2(@heading.dot(inward)) * 1.5
}

// It cruises among the crowns, and comes down to the trunks when it smells an invitation.
fn Beetle.wanted_height(self) -> F32 {
  if @energy <= 0 { return 0 }
  swoop = sin(F32(@energy) * 0.03 + F32(@tag % 100))
  cruising = if @is_tired() { 3 + swoop } else { 5 + F32(@tag % 17) + swoop * 3 }
  mix(cruising, 5.5 + swoop * 4, @excitement) * ground.scale_at(@at.xy())
}

// ## At a trunk

// The chance that it stops to consider a trunk that it's passing. A few pioneers do so with no
// invitation at all, and mostly at thirsty trees. One that's tired, or has just been turned away,
// tries whatever is next. A full trunk smells too strongly to be overlooked.
pub fn Beetle.interest(self, signals: Signals, thirst: F32) -> F32 {
  if @is_tired() { return 0.25 }
  if signals.crowding > signals.invitation { return 1 }
  if @spurned > 0 { return 0.08 }
  0.004 + 0.025 * thirst + 0.045 * smoothstep(30, 300, F32(signals.invitation))
}

// It either lands and starts to bore at `spot`, or flies on.
pub fn Beetle.consider(edit self, tree: Int, signals: Signals, spot: Vec2) {
  require @hole is none
  claim (@hole is none) == (signals.crowding > signals.invitation and old @energy > tired_energy)
  claim if @hole is some(hole) { hole.tree == tree }

  match choose(signals, @energy) {
    :land => @hole = Hole { tree, spot, left: time_to_bore }
    :reject => @turn_away(tree)
  }
}

pub fn Beetle.turn_away(edit self, tree: Int) {
  (@hole, @spurned, @last_tree) = (none, time_spurned, tree)
}

// Settles onto its place on the trunk and bores on. It returns true once it's through the bark.
pub fn Beetle.bore(edit self, place: Vec3) -> Bool {
  (@was, @at) = (@at, @at.mix(place, 0.2))
  some(hole) = edit @hole else return false
  hole.left -= 1
  hole.left <= 0
}

pub fn Beetle.let_go(edit self) { @hole = none }

// Whether it's just as it was, but for being off its trunk.
pub spec fn Beetle.has_let_go(self, was: Beetle) -> Bool {
  identical(self, Beetle { ..was, hole: none })
}

// Struggling out of the resin is so tiring that it may be the end of the beetle.
pub fn Beetle.escape(edit self) {
  @hole = none
  @tire(cost_of_escape)
}
