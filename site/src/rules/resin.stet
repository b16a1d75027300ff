// A tree's store of resin. Other modules can only change it through these methods, so the rules
// here hold whatever they do.

pub const most_units = 300
pub const most_vigor = 3

// Resin comes in whole units, and there are never fewer than none.
pub type Units = Int where 0 <= it <= most_units

// How many units it takes to flush one beetle out of its hole.
pub type Vigor = Int where 1 <= it <= most_vigor

pub type Outcome = pitched_out | broke_through

// Every unit that the tree has ever made is either still in store or was spent on a beetle.
pub type Resin { pub readonly units: Units, pub readonly made: Int, pub readonly spent: Int = 0 }
  claim @units + @spent == @made

pub fn Resin.new(units: Units) -> Resin {
  claim result.units == units and result.spent == 0

  Resin { units, made: units }
}

// Makes one more unit, unless the store already holds `capacity`.
pub fn Resin.replenish(edit self, capacity: Units) {
  claim @units == old @units + (if old @units < capacity { 1 } else { 0 })
  claim @spent == old @spent

  if @units >= capacity { return }
  @units += 1
  @made += 1
}

// Floods one beetle's hole. A tree that has too little spends what's left, and loses.
pub fn Resin.resist(edit self, vigor: Vigor) -> Outcome {
  claim (result == :pitched_out) == (old @units >= vigor)
  claim @units == max(old @units - vigor, 0)
  claim @made == old @made

  // No beetle gets past a tree that has resin to spare, and no failed attempt is free.
  claim if result == :broke_through { @units == 0 }
  claim if result == :pitched_out { @units < old @units }

  outcome = if @units >= vigor { Outcome.pitched_out } else { :broke_through }
  flood = min(@units, vigor)
  @units -= flood
  @spent += flood
  outcome
}

spec fn after_attempt(resin: Resin, vigor: Vigor) -> (Outcome, Resin) {
  var left = resin
  outcome = left.resist(vigor)
  (outcome, left)
}

// Whether any of these beetles gets in, if they come too close together for the tree to recover.
spec fn is_overcome(resin: Resin, crowd: [Vigor]) -> Bool {
  vigor = crowd.first() else return false
  (outcome, left) = after_attempt(resin, vigor)
  outcome == :broke_through or is_overcome(left, crowd[1..])
}

// A crowd wins exactly when its vigor adds up to more than the tree has in store.
pub proof fn a_crowd_can_win(resin: Resin, crowd: [Vigor]) {
  claim is_overcome(resin, crowd) == (crowd.sum() > resin.units)

  if crowd.size > 0 {
    a_crowd_can_win(after_attempt(resin, crowd[0]).1, crowd[1..])
  }
}
