// The whole living forest, which knows nothing of how it's drawn.
import ./dice { Dice }
import ./stand { Stand }
import ./weather { Weather }

// The forest moves on in ticks of this many seconds.
pub const tick: F32 = 0.05

pub type Forest { pub readonly stand: Stand, pub readonly ticks: Int = 0, dice: Dice }

pub fn Forest.new(seed: u32) -> Forest {
  var dice = Dice(seed)
  stand = Stand.grown(edit dice)
  Forest { stand, dice }
}

pub fn Forest.time(self) -> F32 { F32(@ticks) * tick }

pub fn Forest.weather(self) -> Weather { Weather.at(@time()) }

pub fn Forest.step(edit self, watched: Int? = none) {
  @ticks += 1
  @stand.step(tick, @weather(), watched, edit @dice)
}
