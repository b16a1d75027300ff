// One spruce, from seedling to rotten log.
import math { pi }
import shading { Vec2, Vec3, cos, mix, saturate, sin, smoothstep, vec2 }
import ../rules/resin { Resin, Units, Vigor, most_vigor }
import ./dice { Dice }
import ./gallery { Gallery }
import ./ground
import ./scent { Odor }

// These are all in seconds.
pub const time_to_topple: F32 = 70
const time_to_fall: F32 = 1.5
pub const time_to_rot: F32 = 115
const time_to_grow: F32 = 110
const time_to_dry: F32 = 40

// The top of a tree breaks off as it lands, and this much of its height is left as the log.
pub const log_length: F32 = 0.62

// A younger tree's bark is too thin to live under.
const growth_to_host: F32 = 0.65

// Until there are more mothers than this inside, they only call for company.
const roomy_crowd = 6
const most_pitch_tubes = 40

pub type Reception = pitched_out | settled | no_room
pub type Stripping = stripped | not_a_log | already_stripped

// `growth` and `moisture` run from 0 to 1. `soil` scales the moisture that its roots find, and
// `lean` is the angle from upright at which it will lie. `sap` is the part of a unit of resin that
// it has made so far, and `pitch_tubes` are the spots on its trunk where it has flushed a beetle
// out. `was_felled` is whether it was an axe or the storm that killed it.
pub type Tree {
  pub readonly id: Int,
  pub readonly at: Vec2,
  pub readonly growth: F32,
  pub readonly moisture: F32,
  pub readonly resin: Resin,
  pub readonly was_planted: Bool,
  pub readonly was_felled: Bool = false,
  pub readonly dead_for: F32? = none,
  pub readonly fallen_for: F32? = none,
  pub readonly is_stripped: Bool = false,
  pub readonly gallery: Gallery? = none,
  pub readonly pitch_tubes: List<Vec2> = [],
  pub readonly repelled: Int = 0,
  stature: F32,
  soil: F32,
  lean: F32,
  sap: F32 = 0,
}
  // Nothing ever breeds in a living tree.
  claim @gallery is none or @dead_for is not none
  // Until beetles have drained it, it has the resin to pitch out the strongest of them.
  claim if @resin.spent == 0 { @resin.units >= most_vigor }
  claim @resin.spent >= 0
  // Resin is only ever spent on a beetle, and only a beetle or an axe kills a tree.
  claim every method except [receive] {
    @resin.spent == old @resin.spent and @resin.made >= old @resin.made
  }
  claim every method except [receive, fell, stand_up] { @is_alive() == (old self).is_alive() }
  // Where it came from never changes, and nor does what killed it, unless a felling is undone.
  claim every method { @was_planted == old @was_planted }
  claim every method except [fell, stand_up] { @was_felled == old @was_felled }
  claim if @was_felled { @dead_for is not none }
  // One that beetles killed never comes back.
  claim every method { (old self).is_alive() or old @was_felled or not @is_alive() }
  // It never moves, and while it's down it keeps the size and the resin that it had.
  claim every method { identical((@at, @stature), old (@at, @stature)) }
  claim every method {
    if not (old self).is_alive() { identical((@growth, @resin), old (@growth, @resin)) }
  }
  // It keeps the one gallery, which only ever grows.
  claim every method {
    if old @gallery is some(was) {
      @gallery is some(gallery) and gallery.tunnels.extends(was.tunnels)
    }
  }
  claim every method except [receive] { @mothers() == (old self).mothers() }
  claim every method except [raise_brood] { @flown() == (old self).flown() }
  // Once it's stripped, nothing gets into it, is chewed in it or flies out of it, ever.
  claim every method {
    if old @is_stripped { @is_stripped and identical(@gallery, old @gallery) }
  }
  claim every method except [strip] { @is_stripped == old @is_stripped }
  claim if @is_stripped { @fallen_for is not none }
  claim if @is_stripped and @gallery is some(gallery) { gallery.is_still() }
  claim @fallen_for is none or @dead_for is not none

pub fn Tree.new(
  id: Int,
  at: Vec2,
  growth: F32,
  edit dice: Dice,
  was_planted: Bool = false,
) -> Tree {
  // Trees near the edge fall inward, so that their logs stay in sight.
  side: F32 = if dice.between(30, ground.size.x - 30) > at.x { 1 } else { -1 }
  soil = dice.between(0.7, 1.15)
  Tree {
    id,
    at,
    growth,
    moisture: soil / 2,
    resin: Resin(capacity(growth, soil / 2)),
    was_planted,
    stature: dice.between(21, 28),
    soil,
    lean: side * (pi / 2 + dice.between(-0.2, 0.25)),
  }
}

// A large tree that has plenty of water holds the most resin.
fn capacity(growth: F32, moisture: F32) -> Units {
  (growth * mix(20, resin.most_units, moisture)).to_int_clamped(10, resin.most_units)
}

pub fn Tree.is_alive(self) -> Bool { @dead_for is none }

// A tree that's been felled since still counts, until time passes.
pub fn Tree.was_alive_at_last_tick(self) -> Bool { @is_alive() or (@was_felled and @dead_for == 0) }

pub fn Tree.is_fallen(self) -> Bool { @fallen_for is not none }

pub fn Tree.is_log(self) -> Bool { (@fallen_for else 0) >= time_to_fall }

pub fn Tree.thirst(self) -> F32 { smoothstep(0.45, 0.12, @moisture) }

pub fn Tree.has_rotted(self) -> Bool { (@fallen_for else 0) >= time_to_rot }

// ## Its shape

pub fn Tree.height(self) -> F32 { @stature * mix(0.13, 1, @growth) * ground.scale_at(@at) }

// A log is a little stouter than it stood, so that it's easier to touch.
pub fn Tree.radius(self) -> F32 { @height() * mix(0.036, 0.052, @fall()) }

// How far it has fallen, from 0 to 1. It goes slowly at first, as a real tree does.
fn Tree.fall(self) -> F32 { saturate((@fallen_for else 0) / time_to_fall).powi(3) }

// How much of its crown has broken off as it lands, from 0 to 1.
pub fn Tree.breakage(self) -> F32 {
  smoothstep(time_to_fall * 0.95, time_to_fall * 1.4, @fallen_for else 0)
}

// Its angle from upright.
pub fn Tree.tilt(self) -> F32 { @lean * @fall() }

// A place on the trunk. x goes from -1 to 1 across it, and y from 0 at its foot to 1 at its tip.
pub fn Tree.place_on_trunk(self, spot: Vec2) -> Vec3 {
  (across, along, tilt) = (spot.x * @radius(), spot.y * @height(), @tilt())
  Vec3.of(
    @at + vec2(along * sin(tilt) + across * cos(tilt), 0),
    along * cos(tilt) - across * sin(tilt),
  )
}

// ## Its life

pub fn Tree.water(edit self) { @moisture = 1 }

pub fn Tree.fell(edit self) {
  claim @was_felled == (old @was_felled or (old self).is_alive())
  claim @was_alive_at_last_tick() == (old self).was_alive_at_last_tick()

  if @is_alive() { @was_felled = true }
  @dead_for = @dead_for else 0
  @fallen_for = @fallen_for else 0
}

// It's too late once a beetle has got in, since nothing breeds in a living tree and no tunnel is
// ever struck out. A stripped log has to stay closed to beetles for good.
pub fn Tree.can_stand_up(self) -> Bool { @was_felled and @gallery is none and not @is_stripped }

pub fn Tree.stand_up(edit self) {
  proved require @can_stand_up()
  claim identical(self, Tree { ..old self, was_felled: false, dead_for: none, fallen_for: none })

  (@was_felled, @dead_for, @fallen_for) = (false, none, none)
}

pub fn Tree.strip(edit self) -> Stripping {
  claim (result == :stripped) == ((old self).is_log() and not old @is_stripped)
  claim if result != :stripped { identical(self, old self) }
  claim if result == :stripped { @is_stripped and @growing() == 0 }
  claim identical(@gallery?.tunnels, old @gallery?.tunnels)

  // It lies where it did, and rots at the usual time.
  claim identical(self, Tree { ..old self, is_stripped: @is_stripped, gallery: @gallery })

  if not @is_log() { return :not_a_log }
  if @is_stripped { return :already_stripped }
  if edit @gallery is some(gallery) { gallery.strip() }
  @is_stripped = true
  :stripped
}

// `wetness` is its share of the water. A log that somebody is looking at doesn't rot.
pub fn Tree.age(edit self, seconds: F32, wetness: F32, is_watched: Bool) {
  // Neither age nor drought ever kills a tree, or costs it any resin.
  claim @is_alive() == (old self).is_alive() and @resin.units >= old @resin.units
  claim if is_watched and (old self).is_log() { identical(@fallen_for, old @fallen_for) }

  @moisture += (min(wetness * @soil, 1) - @moisture) * seconds / 35
  if @fallen_for is some(time) and (time < time_to_fall or not is_watched) {
    @fallen_for = time + seconds
  }

  if @dead_for is some(time) {
    @dead_for = time + seconds
    if time > time_to_topple { @fell() }
  } else {
    @growth = min(@growth + (0.4 + 2.4 * @moisture.powi(2)) * seconds / time_to_grow, 1)
    @make_resin(seconds)
  }
}

// A thirsty tree makes a unit every few seconds, and a freshly watered one makes a dozen a second.
fn Tree.make_resin(edit self, seconds: F32) {
  proved require @is_alive()

  @sap += (0.3 + 12 * @moisture.powi(3)) * seconds
  while @sap >= 1 {
    @sap -= 1
    @resin.replenish(capacity(@growth, @moisture))

    // A tree with resin to spare heals its oldest wound.
    if @resin.units >= capacity(@growth, @moisture) and not @pitch_tubes.is_empty() {
      _ = @pitch_tubes.remove(0)
    }
  }
}

// ## Its beetles

// Whether a beetle would stop to consider it. The bark of a dead tree soon dries out.
pub fn Tree.is_host(self) -> Bool {
  @growth >= growth_to_host and (@dead_for else 0) < time_to_dry and not @is_stripped
}

// The spot on the floor that its scent comes from.
pub fn Tree.heart(self) -> Vec2 { @place_on_trunk(vec2(0, log_length / 2)).xy() }

pub fn Tree.mothers(self) -> Int { @gallery?.mothers else 0 }

pub fn Tree.flown(self) -> Int { @gallery?.flown else 0 }

pub fn Tree.growing(self) -> Int { @gallery?.growing() else 0 }

// The scent that it gives off in a second. Freshly dead wood is inviting by itself. The mothers
// inside call for a while too, but the more of them there are, the more they signal that it's full.
pub fn Tree.odor(self) -> Odor {
  claim if @is_stripped or @is_alive() { result == Odor {} }

  dead_for = @dead_for else return Odor {}
  if not @is_host() { return Odor {} }
  mothers = F32(@mothers())
  Odor {
    invitation: (400 + 90 * mothers) * smoothstep(time_to_dry, 5, dead_for),
    crowding: 170 * max(mothers - F32(roomy_crowd), 0) * smoothstep(time_to_dry + 10, 10, dead_for),
  }
}

// A beetle has bored down to the inner bark at this spot. The first to get through kills the tree.
pub fn Tree.receive(edit self, tag: Int, vigor: Vigor, spot: Vec2, edit dice: Dice) -> Reception {
  claim (result == :pitched_out) == ((old self).is_alive() and old @resin.units >= vigor)
  claim @is_alive() == (result == :pitched_out)
  claim if result == :pitched_out { @resin.units == old @resin.units - vigor }
  claim @mothers() == (old self).mothers() + (if result == :settled { 1 } else { 0 })
  claim @is_host() == (old self).is_host() and identical(@heart(), (old self).heart())

  if @is_stripped { return :no_room }
  if @is_alive() and @resin.resist(vigor) == :pitched_out {
    if @pitch_tubes.size >= most_pitch_tubes { _ = @pitch_tubes.remove(0) }
    @pitch_tubes.push(spot)
    @repelled += 1
    return :pitched_out
  }

  @dead_for = @dead_for else 0
  var gallery = @gallery.take() else Gallery()
  has_room = gallery.enter(tag, edit dice)
  @gallery = gallery
  if has_room { :settled } else { :no_room }
}

// Returns how many young beetles came out, which is no more than `room`.
pub fn Tree.raise_brood(edit self, seconds: F32, room: Int, edit dice: Dice) -> Int {
  claim result == @flown() - (old self).flown() and 0 <= result <= max(room, 0)

  if edit @gallery is some(gallery) { gallery.step(seconds, room, edit dice) } else { 0 }
}
