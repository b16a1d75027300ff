// One bite's length of tunnel, and how near to another it may come. Places are measured in patches
// of inner bark.
import shading { Vec2, saturate }
import ./bounds { Bounds }

// No two middle lines come nearer than this, which is far more than rounding can move them.
const hair: F32 = 0.05

// A mother chews her share of a chamber, and then a corridor. A larva's tunnel begins as a niche in
// the wall of its mother's corridor, and goes on as a burrow.
pub type Part = chamber | corridor | niche(mother: Size) | burrow

// It's drawn as all that's within `radius` of its middle line, which joins `from` and `to`.
pub data Cut { from: Vec2, to: Vec2, radius: F32, eater: Size, part: Part }

// Whether the later cut would cross the earlier one, or put one's middle line inside a chamber or a
// corridor that it has no business in. Their edges may brush.
pub fn clash(earlier: Cut, later: Cut) -> Bool {
  earlier.bounds().overlaps(later.bounds())
    and not are_joined(earlier, later)
    and gap(earlier, later) < max(earlier.berth_from(later), later.berth_from(earlier))
}

// A tunnel goes on from its own end, and a chamber's corridors all begin in its middle.
fn are_joined(earlier: Cut, later: Cut) -> Bool {
  if earlier.eater == later.eater { return earlier.to == later.from }
  earlier.part == :chamber and later.part == :chamber and earlier.from == later.from
}

// How far the other cut's middle line has to stay from this one's. A corridor is kept clear from
// wall to wall, or a stranger could slip between its middle and the mouths of its niches.
fn Cut.berth_from(self, other: Cut) -> F32 {
  match @part {
    :chamber if other.part is :niche(_) | :burrow => @radius
    :corridor if other.eater != @eater and other.part != :niche(@eater) => @radius
    else => hair
  }
}

// The least distance between two middle lines.
fn gap(a: Cut, b: Cut) -> F32 {
  if a.divides(b) and b.divides(a) { return 0 }
  min(
    min(a.distance_to(b.from), a.distance_to(b.to)),
    min(b.distance_to(a.from), b.distance_to(a.to)),
  )
}

// Whether the other cut's ends are on opposite sides of this one's line.
fn Cut.divides(self, other: Cut) -> Bool {
  span = @to - @from
  span.cross(other.from - @from) * span.cross(other.to - @from) < 0
}

fn Cut.distance_to(self, at: Vec2) -> F32 {
  span = @to - @from
  along = saturate((at - @from).dot(span) / max(span.length_squared(), 0.000001))
  (at - @from - span * along).length()
}

// A rectangle that holds all of the cut, with a hair to spare.
pub fn Cut.bounds(self) -> Bounds {
  Bounds { low: @from.min(@to) - (@radius + hair), high: @from.max(@to) + (@radius + hair) }
}
