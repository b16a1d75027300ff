// The tunnels in one trunk. Places are measured in patches of inner bark.
import shading { Vec2, direction, floor, vec2 }
import ../rules/bark { InnerBark, Patch }
import ./bounds { Block, Filing }
import ./cut { Cut, clash }

pub const sheet_size: Vec2 = vec2(F32(bark.columns), F32(bark.rows))

// A cut is only added once its eater has been fed the patch at its end. `filed` has the numbers of
// the cuts that reach into each block, so that a new one is only compared with its neighbors.
pub type Tunnels {
  pub readonly bark: InnerBark,
  pub readonly cuts: List<Cut> = [],
  filed: Filing = Filing(),
}
  // No tunnel ever crosses another, or itself, and no larva's enters a chamber.
  claim every later in 0..@cuts.size {
    every earlier in 0..later { not clash(@cuts[earlier], @cuts[later]) }
  }
  // Each cut ends in a patch that fed its own eater, and so nobody else.
  claim every cut in @cuts {
    cut.eater < @bark.portions.size and has_fed(@bark, cut.eater, cut.to)
  }
  // Each cut is filed wherever it reaches, and every number that's filed is a cut's.
  claim every number, cut in @cuts {
    every block: Block {
      if cut.bounds().reaches(block) { @filed.has(block, number) }
    }
  }
  claim every block: Block {
    every number: Size {
      if @filed.has(block, number) { number < @cuts.size }
    }
  }
  claim every method { @extends(old self) }
  // Nobody is fed except by chewing.
  claim every method except [chew, nibble] { @bark.meals == old @bark.meals }

// Whether all of the earlier cuts and meals are still there, as they were.
pub spec fn Tunnels.extends(self, earlier: Tunnels) -> Bool {
  @bark.meals.starts_with(earlier.bark.meals)
    and @cuts.size >= earlier.cuts.size
    and identical(@cuts[..earlier.cuts.size], earlier.cuts)
}

pub fn Tunnels.new() -> Tunnels { Tunnels { bark: InnerBark() } }

pub fn patch_under(at: Vec2) -> Patch? {
  bark.patch_at(floor(at.x).to_int_clamped(-1, 999), floor(at.y).to_int_clamped(-1, 999))
}

pub fn Tunnels.admit(edit self) -> Size {
  claim @path_of(result).is_empty()
  claim result == old @bark.portions.size and @bark.portions == old @bark.portions + [0]
  claim identical(@cuts, old @cuts)
  claim every cut: Cut { @can_chew(cut) == (old self).can_chew(cut) }

  @bark.admit()
}

// One eater's cuts, in the order that it made them.
pub spec fn Tunnels.path_of(self, eater: Int) -> [Cut] { @cuts.filter(cut => cut.eater == eater) }

spec fn has_fed(bark: InnerBark, eater: Size, at: Vec2) -> Bool {
  patch_under(at) is some(patch) and bark.eater_of(patch) == eater
}

// Whether this place is whole, or is part of the eater's own tunnel.
fn Tunnels.is_open_to(self, eater: Size, at: Vec2) -> Bool {
  patch = patch_under(at) else return false
  (@bark.eater_of(patch) else eater) == eater
}

pub fn Tunnels.is_whole(self, at: Vec2) -> Bool {
  patch = patch_under(at) else return false
  @bark.eater_of(patch) is none
}

fn Tunnels.nibble(edit self, eater: Size, at: Vec2) {
  claim identical(self, Tunnels { ..old self, bark: @bark })
  claim every place: Vec2 {
    if (old self).is_open_to(eater, place) { @is_open_to(eater, place) }
  }

  claim if (old self).is_open_to(eater, at) { has_fed(@bark, eater, at) }

  if patch_under(at) is some(patch) { _ = @bark.feed(eater, patch) }
}

fn Tunnels.is_clear_for(self, cut: Cut) -> Bool {
  claim result == @cuts.all(earlier => not clash(earlier, cut))

  @filed.near(cut.bounds()).all(number => not clash(@cuts[number], cut))
}

// A diagonal bite takes a corner between its two patches as well, and any other only needs its end.
fn Tunnels.way_through(self, cut: Cut) -> Vec2? {
  if not @is_open_to(cut.eater, cut.to) { return none }
  if floor(cut.to.x) == floor(cut.from.x) or floor(cut.to.y) == floor(cut.from.y) { return cut.to }
  corners = [vec2(cut.to.x, cut.from.y), vec2(cut.from.x, cut.to.y)]
  corners.first_where(at => @is_open_to(cut.eater, at))
}

// The cut's eater needn't have been admitted yet.
pub fn Tunnels.can_chew(self, cut: Cut) -> Bool {
  @way_through(cut) is not none and @is_clear_for(cut)
}

// Eats a way from one place to the next, unless the bark has gone or another tunnel is in the way.
pub fn Tunnels.chew(edit self, cut: Cut) -> Bool {
  proved require cut.eater < @bark.portions.size
  claim never panics
  claim result == (old self).can_chew(cut)
  claim if not result { identical(self, old self) }

  // A bite feeds nobody but its eater, and is at most four patches.
  claim @bark.portions.size == old @bark.portions.size
  claim every eater, portion in old @bark.portions {
    portion <= @bark.portions[eater] <= portion + (if eater == cut.eater { 4 } else { 0 })
  }

  // Whatever was chewed first stays as it is.
  claim identical(@cuts, if result { old @cuts + [cut] } else { old @cuts })

  way = @way_through(cut) else return false
  if not @is_clear_for(cut) { return false }

  side = (cut.to - cut.from).normalize_or_zero().perpendicular() * (cut.radius * 0.7)
  for done, at in [way, cut.to, cut.to + side, cut.to - side] {
    invariant @is_open_to(cut.eater, cut.to) and (done < 2 or has_fed(@bark, cut.eater, cut.to))
    invariant every eater, portion in old @bark.portions {
      portion <= @bark.portions[eater] <= portion + (if eater == cut.eater { done } else { 0 })
    }

    @nibble(cut.eater, at)
  }

  @filed.add(cut.bounds(), @cuts.size)
  @cuts.push(cut)
  true
}

const swerves: [F32; _] = [0.0, -0.3, 0.3, -0.65, 0.65, -1.1, 1.1]

// The heading, near the wanted one, that has the most whole bark ahead of it. Keeping clear of the
// neighbors like this is what makes a brood's tunnels fan out.
pub fn Tunnels.best_heading(self, at: Vec2, wanted: Vec2) -> Vec2 {
  var best = wanted, best_score: F32 = -99
  for swerve in swerves {
    heading = wanted.rotate(direction(swerve))
    score = @room_ahead(at, heading) - swerve.abs() * 1.6
    if score > best_score { (best, best_score) = (heading, score) }
  }

  best
}

fn Tunnels.room_ahead(self, at: Vec2, heading: Vec2) -> F32 {
  side = heading.perpendicular() * 1.1
  @worth(at + heading * 1.2, 4)
    + @worth(at + heading * 2.2, 2)
    + @worth(at + heading * 3.4, 1)
    + @worth(at + heading * 2 + side, 0.7)
    + @worth(at + heading * 2 - side, 0.7)
}

fn Tunnels.worth(self, at: Vec2, if_whole: F32) -> F32 {
  if @is_whole(at) { if_whole } else { 0 }
}
