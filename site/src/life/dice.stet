// The forest's luck. The same seed always gives the same forest.
import math { tau }
import shading { Vec2, direction, random, vec2 }

pub type Dice { count: u32 }

pub fn Dice.new(seed: u32) -> Dice { Dice { count: seed *% 2654435761 } }

// A number that's at least 0 and less than 1.
pub fn Dice.roll(edit self) -> F32 {
  @count = @count +% 1
  random(@count)
}

pub fn Dice.between(edit self, low: F32, high: F32) -> F32 { low + (high - low) * @roll() }

pub fn Dice.chance(edit self, probability: F32) -> Bool { @roll() < probability }

pub fn Dice.below(edit self, limit: Int) -> Int {
  require limit > 0

  (@roll() * F32(limit)).to_int_clamped(0, limit - 1)
}

pub fn Dice.heading(edit self) -> Vec2 { direction(@between(0, tau)) }

pub fn Dice.point_between(edit self, low: Vec2, high: Vec2) -> Vec2 {
  x = @between(low.x, high.x)
  vec2(x, @between(low.y, high.y))
}
