// How a beetle makes up its mind about a trunk.

// With this much energy or less, a beetle is too tired to fly on. A tick of flight uses one unit.
pub const tired_energy = 120

// The two signals as a beetle smells them at a trunk, on the same scale.
pub data Signals { invitation: Size, crowding: Size }

pub type Choice = land | reject

pub fn is_tired(energy: Int) -> Bool { energy <= tired_energy }

pub fn choose(signals: Signals, energy: Int) -> Choice {
  claim (result == :reject) == (signals.crowding > signals.invitation and energy > tired_energy)

  // A beetle that's about to drop is never sent on, and nor is one that smells no crowd at all.
  claim if energy <= 1 or signals.crowding == 0 { result == :land }

  if is_tired(energy) or signals.invitation >= signals.crowding { :land } else { :reject }
}
