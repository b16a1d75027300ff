// The inner bark of one trunk, unrolled into a sheet of patches, and the record of who ate which.
// A larva's size is read from this record, so it has no other way to grow.

// Columns run along the grain, and rows run around the trunk.
pub const columns = 208
pub const rows = 96
pub const patch_count = columns * rows

pub type Patch = Int where 0 <= it < patch_count

// Eaters are numbered in the order that they were admitted.
pub data Meal { patch: Patch, eater: Size }

// `eaters` has each patch's eater, `portions` has the number of patches that each eater has had,
// and `meals` has every bite in order.
pub type InnerBark {
  eaters: List<Size?>,
  pub readonly portions: List<Size> = [],
  pub readonly meals: List<Meal> = [],
} where eaters.size == patch_count
  // No patch is eaten twice.
  claim every later in 0..@meals.size {
    every earlier in 0..later { @meals[earlier].patch != @meals[later].patch }
  }
  // Nobody is credited with a meal that it didn't have.
  claim every eater in 0..@portions.size {
    @portions[eater] == @meals.count(meal => meal.eater == eater)
  }
  // The whole brood never gets more food than the bark held.
  claim @portions.sum() + @eaters.count(eater => eater is none) == patch_count
  claim every meal in @meals {
    @eaters[meal.patch] == meal.eater and meal.eater < @portions.size
  }
  // No patch is gone without a meal on record.
  claim every patch, eater in @eaters {
    eater is none or any meal in @meals { meal.patch == patch }
  }
  // No meal is ever struck from the record, which would let its patch be eaten again.
  claim every method { @meals.starts_with(old @meals) }

pub fn InnerBark.new() -> InnerBark {
  claim every patch in 0..patch_count { result.eater_of(patch) is none }
  claim result.portions == []

  InnerBark { eaters: List.filled(patch_count, none) }
}

// The patch in this column and row, or none if that's off the sheet.
pub fn patch_at(column: Int, row: Int) -> Patch? {
  claim (result is not none) == (0 <= column < columns and 0 <= row < rows)
  claim if result is some(patch) { patch % columns == column and patch / columns == row }

  if 0 <= column < columns and 0 <= row < rows { row * columns + column } else { none }
}

pub fn InnerBark.eater_of(self, patch: Patch) -> Size? { @eaters[patch] }

// Makes room in the record for one more eater, and returns its number.
pub fn InnerBark.admit(edit self) -> Size {
  claim result == old @portions.size and @portions == old @portions + [0]
  claim identical(self, InnerBark { ..old self, portions: @portions })

  @portions.push(0)
  @portions.size - 1
}

// Feeds a patch to an eater. It returns false, and changes nothing, if the patch has already gone.
pub fn InnerBark.feed(edit self, eater: Size, patch: Patch) -> Bool {
  require eater < @portions.size
  claim result == ((old self).eater_of(patch) is none)
  claim if result { @meals == old @meals + [Meal { patch, eater }] }
  claim if not result { identical(self, old self) }
  claim @portions.size == old @portions.size

  if @eaters[patch] is not none { return false }
  @eaters[patch] = eater
  @portions[eater] += 1
  @meals.push(Meal { patch, eater })
  true
}
