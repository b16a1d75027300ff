import ./survey { expect_untangled, stolen_meals }
import ./tunnels { patch_under }

// A gallery that this many beetles tried to enter, a minute and a half later.
fn raise(beetles: Int, seed: u32) -> Gallery {
  var gallery = Gallery(), dice = Dice(seed)
  for tag in 0..beetles { _ = gallery.enter(tag, edit dice) }
  for _ in 0..360 { _ = gallery.step(0.25, 9999, edit dice) }
  gallery
}

test "one mother in an empty trunk raises nearly all of her young" {
  gallery = raise(1, 1)
  expect gallery.count(:spent) == 1
  expect gallery.flown == gallery.count(:flown)
  expect gallery.flown >= 18 and gallery.count(:starved) <= 4
  expect not gallery.occupants.any(one => one.is_active())
  expect_untangled(gallery)
}

test "two hundred beetles that come at once cross no tunnels, and raise a hundred young" {
  gallery = raise(200, each(1, 2, 3))
  expect_untangled(gallery)
  expect gallery.flown >= 100
}

test "mothers that come a second apart, among feeding larvae, cross no tunnels" {
  var gallery = Gallery(), dice = Dice(each(1, 2, 3))
  for second in 0..35 + 90 {
    if second < 35 { _ = gallery.enter(second, edit dice) }
    for _ in 0..4 { _ = gallery.step(0.25, 9999, edit dice) }
  }

  expect_untangled(gallery)
  expect gallery.mothers >= 15
}

test "a packed trunk turns beetles away, and each mother in it raises fewer young" {
  (roomy, packed) = (raise(6, 2), raise(200, 2))
  expect roomy.mothers == 6 and packed.mothers < 60
  expect F32(packed.flown) / F32(packed.mothers) < 0.7 * F32(roomy.flown) / F32(roomy.mothers)
}

test "each tunnel is the unbroken path of one occupant, through patches that fed only it" (
  beetles: u8,
  seed: u32,
) {
  set_time_limit(120s)
  gallery = raise(beetles, seed)
  var ends = Map<Int, Vec2>()
  for cut in gallery.tunnels.cuts {
    patch = patch_under(cut.to) else panic("a tunnel left the sheet")
    expect gallery.tunnels.bark.eater_of(patch) == cut.eater
    if gallery.occupants[cut.eater].is_mother() { continue }
    expect (ends.get(cut.eater) else cut.from) == cut.from
    ends[cut.eater] = cut.to
  }

  expect stolen_meals(gallery) == []
  for number, end in ends { expect gallery.occupants[number].at == end }
  for number, occupant in gallery.occupants {
    if occupant.is_mother() { continue }
    expect (occupant.stage == :flown) == (gallery.tunnels.bark.portions[number] >= 26)
  }
}

// The beetles take their pauses from the list in turn, and each pause is under four seconds.
test "however beetles arrive, tunnels never cross, and what's been chewed stays as it is" (
  beetles: u8,
  pauses: List<u8>,
  seed: u32,
) {
  set_time_limit(240s)
  var gallery = Gallery(), dice = Dice(seed)
  for tag in 0..Int(beetles) {
    chewed = copy gallery.tunnels.cuts
    _ = gallery.enter(tag, edit dice)
    pause = if pauses.is_empty() { 0 } else { pauses[tag % pauses.size] % 16 }
    for _ in 0..pause { _ = gallery.step(0.25, 9999, edit dice) }
    expect gallery.tunnels.cuts[..chewed.size] == chewed
  }

  for _ in 0..360 { _ = gallery.step(0.25, 9999, edit dice) }
  expect_untangled(gallery)
}

test "grown beetles wait under the bark until there's room for them" {
  var gallery = Gallery(), dice = Dice(1)
  expect gallery.enter(7, edit dice)
  for _ in 0..360 { expect gallery.step(0.25, 0, edit dice) == 0 }
  expect gallery.step(0.25, 5, edit dice) == 5
  expect gallery.count(:flown) == 5
  expect gallery.occupants.all(one => one.tag == 7)
}

test "whenever it's stripped, the growing die where they lie, and nothing more happens" (
  beetles: u8,
  quarters: u8,
  seed: u32,
) {
  set_time_limit(120s)
  var gallery = Gallery(), dice = Dice(seed)
  for tag in 0..Int(beetles) { _ = gallery.enter(tag, edit dice) }
  for _ in 0..quarters { _ = gallery.step(0.25, 9999, edit dice) }
  before = copy gallery
  gallery.strip()
  for _ in 0..100 { expect gallery.step(0.25, 9999, edit dice) == 0 }

  expect gallery.tunnels.cuts == before.tunnels.cuts
  expect gallery.occupants.map(one => one.at) == before.occupants.map(one => one.at)
  expect [Stage.spent, :killed_egg, :killed_larva, :killed_pupa, :flown, :starved].map(
    stage => gallery.count(stage)
  )
    == [before.mothers]
      + [Stage.egg, :feeding, :pupa, :flown, :starved].map(stage => before.count(stage))
}
