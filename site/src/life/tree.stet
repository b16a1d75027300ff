// One spruce, from seedling to rotten log.
import math { pi }
import shading { Vec2, Vec3, cos, mix, saturate, sin, smoothstep, vec2 }
import ../rules/resin { Resin, Units, Vigor, most_vigor }
import ./dice { Dice }
import ./gallery { Gallery }
import ./ground
import ./scent { Odor }

// These are all in seconds.
pub const time_to_topple: F32 = 70
const time_to_fall: F32 = 1.5
pub const time_to_rot: F32 = 115
const time_to_grow: F32 = 110
const time_to_dry: F32 = 40

// The top of a tree breaks off as it lands, and this much of its height is left as the log.
pub const log_length: F32 = 0.62

// A younger tree's bark is too thin to live under.
const growth_to_host: F32 = 0.65

// Until there are more mothers than this inside, they only call for company.
const roomy_crowd = 6
const most_pitch_tubes = 40

pub type Reception = pitched_out | settled | no_room
pub type Stripping = stripped | not_a_log | already_stripped

// The storm's trees count as the axe's.
pub type Killer = beetles | axe

// The times are in seconds. They differ for a tree that stood dead for a while.
pub data Fall { killer: Killer, dead_for: F32, fallen_for: F32 }

// The stages of a tree's life, and what leads from each to the next:
//
//     living ── the axe ──> just_felled ── any time at all ──┐
//       └───── a beetle ──> overcome ── toppling, or the axe ┴─> fallen ── stripping ──> stripped
//
// A fallen tree takes a moment to land, and is then a log until it rots. The only way back is to
// undo a felling, which `can_stand_up` allows.
pub type Life = living | just_felled | overcome(dead_for: F32) | fallen(Fall) | stripped(Fall)

// `growth` and `moisture` run from 0 to 1. `soil` scales the moisture that its roots find, and
// `lean` is the angle from upright at which it will lie. `sap` is the part of a unit of resin that
// it has made so far, and `pitch_tubes` are the spots on its trunk where it has flushed a beetle
// out.
pub type Tree {
  pub readonly id: Int,
  pub readonly at: Vec2,
  pub readonly growth: F32,
  pub readonly moisture: F32,
  pub readonly resin: Resin,
  pub readonly was_planted: Bool,
  pub readonly life: Life = :living,
  pub readonly gallery: Gallery? = none,
  pub readonly pitch_tubes: List<Vec2> = [],
  pub readonly repelled: Int = 0,
  stature: F32,
  soil: F32,
  lean: F32,
  sap: F32 = 0,
}
  // ### Its stages
  // Only a beetle or an axe kills a tree, and what killed it only changes if a felling is undone.
  claim every method except [receive, fell, stand_up] { @is_alive() == (old self).is_alive() }
  claim every method except [fell, stand_up] { @was_felled() == (old self).was_felled() }
  // One that beetles killed never comes back.
  claim every method {
    (old self).is_alive() or (old self).was_felled() or not @is_alive()
  }
  claim every method except [strip] { @is_stripped() == (old self).is_stripped() }

  // ### What stays the same
  // It never moves, and where it came from never changes.
  claim every method { identical((@at, @stature), old (@at, @stature)) }
  claim every method { @was_planted == old @was_planted }
  // While it's down it keeps the size and the resin that it had.
  claim every method {
    if not (old self).is_alive() { identical((@growth, @resin), old (@growth, @resin)) }
  }

  // ### Its resin
  // Until beetles have drained it, it has the resin to pitch out the strongest of them.
  claim if @resin.spent == 0 { @resin.units >= most_vigor }
  // Resin is only ever spent on a beetle.
  claim @resin.spent >= 0
  claim every method except [receive] {
    @resin.spent == old @resin.spent and @resin.made >= old @resin.made
  }

  // ### Its gallery
  // Nothing ever breeds in a living tree.
  claim @gallery is none or not @is_alive()
  // It keeps the one gallery, which only ever grows.
  claim every method {
    if old @gallery is some(was) {
      @gallery is some(gallery) and gallery.tunnels.extends(was.tunnels)
    }
  }
  claim every method except [receive] { @mothers() == (old self).mothers() }
  claim every method except [raise_brood] { @flown() == (old self).flown() }
  // Once it's stripped, nothing gets into it, is chewed in it or flies out of it, ever.
  claim every method {
    if (old self).is_stripped() { @is_stripped() and identical(@gallery, old @gallery) }
  }
  claim if @is_stripped() and @gallery is some(gallery) { gallery.is_still() }

pub fn Tree.new(
  id: Int,
  at: Vec2,
  growth: F32,
  edit dice: Dice,
  was_planted: Bool = false,
) -> Tree {
  // Trees near the edge fall inward, so that their logs stay in sight.
  side: F32 = if dice.between(30, ground.size.x - 30) > at.x { 1 } else { -1 }
  soil = dice.between(0.7, 1.15)
  Tree {
    id,
    at,
    growth,
    moisture: soil / 2,
    resin: Resin(capacity(growth, soil / 2)),
    was_planted,
    stature: dice.between(21, 28),
    soil,
    lean: side * (pi / 2 + dice.between(-0.2, 0.25)),
  }
}

// A large tree that has plenty of water holds the most resin.
fn capacity(growth: F32, moisture: F32) -> Units {
  (growth * mix(20, resin.most_units, moisture)).to_int_clamped(10, resin.most_units)
}

pub fn Tree.thirst(self) -> F32 { smoothstep(0.45, 0.12, @moisture) }

// ## Its stage

pub fn Tree.is_alive(self) -> Bool { @life is :living }

// It's been felled, but no time has passed since. A felling that's undone now must leave no trace,
// so `spot_to_water` and `Forest.plant` both ask this.
pub fn Tree.is_just_felled(self) -> Bool { @life is :just_felled }

// Whether it was the axe that killed it.
pub fn Tree.was_felled(self) -> Bool {
  claim if result { not @is_alive() }

  match @life {
    :living | :overcome(_) => false
    :just_felled => true
    :fallen(fall) | :stripped(fall) => fall.killer == :axe
  }
}

// This is true from the moment that it starts to fall.
pub fn Tree.is_fallen(self) -> Bool {
  claim if result { not @is_alive() } else { not @is_stripped() }

  @life is :just_felled | :fallen(_) | :stripped(_)
}

pub fn Tree.is_log(self) -> Bool { @seconds_fallen() >= time_to_fall }

pub fn Tree.is_stripped(self) -> Bool { @life is :stripped(_) }

pub fn Tree.has_rotted(self) -> Bool { @seconds_fallen() >= time_to_rot }

pub fn Tree.seconds_dead(self) -> F32 {
  match @life {
    :living | :just_felled => 0
    :overcome(dead_for) => dead_for
    :fallen(fall) | :stripped(fall) => fall.dead_for
  }
}

pub fn Tree.seconds_fallen(self) -> F32 {
  if @life is :fallen(fall) | :stripped(fall) { fall.fallen_for } else { 0 }
}

// ## Its shape

pub fn Tree.height(self) -> F32 { @stature * mix(0.13, 1, @growth) * ground.scale_at(@at) }

// A log is a little stouter than it stood, so that it's easier to touch.
pub fn Tree.radius(self) -> F32 { @height() * mix(0.036, 0.052, @descent()) }

// How far it has fallen, from 0 to 1. It goes slowly at first, as a real tree does.
fn Tree.descent(self) -> F32 { saturate(@seconds_fallen() / time_to_fall).powi(3) }

// How much of its crown has broken off as it lands, from 0 to 1.
pub fn Tree.breakage(self) -> F32 {
  smoothstep(time_to_fall * 0.95, time_to_fall * 1.4, @seconds_fallen())
}

// Its angle from upright.
pub fn Tree.tilt(self) -> F32 { @lean * @descent() }

// A place on the trunk. x goes from -1 to 1 across it, and y from 0 at its foot to 1 at its tip.
pub fn Tree.place_on_trunk(self, spot: Vec2) -> Vec3 {
  (across, along, tilt) = (spot.x * @radius(), spot.y * @height(), @tilt())
  Vec3.of(
    @at + vec2(along * sin(tilt) + across * cos(tilt), 0),
    along * cos(tilt) - across * sin(tilt),
  )
}

// ## From stage to stage

pub fn Tree.water(edit self) { @moisture = 1 }

// The axe. It brings down a dead tree too, but that's still one that beetles killed.
pub fn Tree.fell(edit self) {
  claim @was_felled() == ((old self).was_felled() or (old self).is_alive())
  claim not @is_alive() and @is_just_felled() == (old @life is :living | :just_felled)

  match @life {
    :living => @life = :just_felled
    :overcome(dead_for) => @life = toppled(dead_for)
    :just_felled | :fallen(_) | :stripped(_) => {}
  }
}

// A tree that beetles killed, as it starts to fall.
fn toppled(dead_for: F32) -> Life { :fallen(Fall { killer: :beetles, dead_for, fallen_for: 0 }) }

// It's too late once a beetle has got in, since nothing breeds in a living tree and no tunnel is
// ever struck out. A stripped log has to stay closed to beetles for good.
pub fn Tree.can_stand_up(self) -> Bool { @was_felled() and @gallery is none and not @is_stripped() }

pub fn Tree.stand_up(edit self) {
  proved require @can_stand_up()
  claim identical(self, Tree { ..old self, life: :living })

  @life = :living
}

pub fn Tree.strip(edit self) -> Stripping {
  claim (result == :stripped) == ((old self).is_log() and not (old self).is_stripped())
  claim if result != :stripped { identical(self, old self) }
  claim if result == :stripped { @is_stripped() and @growing() == 0 }
  claim identical(@gallery?.tunnels, old @gallery?.tunnels)

  // It lies where it did, and rots at the usual time.
  claim identical(self, Tree { ..old self, life: @life, gallery: @gallery })
  claim if result == :stripped {
    old @life is :fallen(fall) and identical(@life, :stripped(fall))
  }

  if not @is_log() { return :not_a_log }
  :fallen(fall) = @life else return :already_stripped
  if edit @gallery is some(gallery) { gallery.strip() }
  @life = :stripped(fall)
  :stripped
}

// `wetness` is its share of the water. A log that somebody is looking at doesn't rot.
pub fn Tree.age(edit self, seconds: F32, wetness: F32, is_watched: Bool) {
  // Neither age nor drought ever kills a tree, or costs it any resin.
  claim @is_alive() == (old self).is_alive() and @resin.units >= old @resin.units
  claim if is_watched and (old self).is_log() {
    identical(@seconds_fallen(), (old self).seconds_fallen())
  }

  @moisture += (min(wetness * @soil, 1) - @moisture) * seconds / 35
  match @life {
    :living => {
      @growth = min(@growth + (0.4 + 2.4 * @moisture.powi(2)) * seconds / time_to_grow, 1)
      @make_resin(seconds)
    }
    :just_felled => @life = :fallen(Fall { killer: :axe, dead_for: seconds, fallen_for: seconds })
    :overcome(dead_for) if dead_for > time_to_topple => @life = toppled(dead_for + seconds)
    :overcome(dead_for) => @life = :overcome(dead_for + seconds)
    :fallen(fall) => @life = :fallen(fall.after(seconds, is_watched))
    :stripped(fall) => @life = :stripped(fall.after(seconds, is_watched))
  }
}

fn Fall.after(self, seconds: F32, is_watched: Bool) -> Fall {
  goes_on = @fallen_for < time_to_fall or not is_watched
  fallen_for = if goes_on { @fallen_for + seconds } else { @fallen_for }
  Fall { ..self, dead_for: @dead_for + seconds, fallen_for }
}

// A thirsty tree makes a unit every few seconds, and a freshly watered one makes a dozen a second.
fn Tree.make_resin(edit self, seconds: F32) {
  proved require @is_alive()

  @sap += (0.3 + 12 * @moisture.powi(3)) * seconds
  while @sap >= 1 {
    @sap -= 1
    @resin.replenish(capacity(@growth, @moisture))

    // A tree with resin to spare heals its oldest wound.
    if @resin.units >= capacity(@growth, @moisture) and not @pitch_tubes.is_empty() {
      _ = @pitch_tubes.remove(0)
    }
  }
}

// ## Its beetles

// Whether a beetle would stop to consider it. The bark of a dead tree soon dries out.
pub fn Tree.is_host(self) -> Bool {
  @growth >= growth_to_host and @seconds_dead() < time_to_dry and not @is_stripped()
}

// The spot on the floor that its scent comes from.
pub fn Tree.heart(self) -> Vec2 { @place_on_trunk(vec2(0, log_length / 2)).xy() }

pub fn Tree.mothers(self) -> Int { @gallery?.mothers else 0 }

pub fn Tree.flown(self) -> Int { @gallery?.flown else 0 }

pub fn Tree.growing(self) -> Int { @gallery?.growing() else 0 }

// The scent that it gives off in a second. Freshly dead wood is inviting by itself. The mothers
// inside call for a while too, but the more of them there are, the more they signal that it's full.
pub fn Tree.odor(self) -> Odor {
  claim if @is_stripped() or @is_alive() { result == Odor {} }

  if @is_alive() or not @is_host() { return Odor {} }
  (dead_for, mothers) = (@seconds_dead(), F32(@mothers()))
  Odor {
    invitation: (400 + 90 * mothers) * smoothstep(time_to_dry, 5, dead_for),
    crowding: 170 * max(mothers - F32(roomy_crowd), 0) * smoothstep(time_to_dry + 10, 10, dead_for),
  }
}

// A beetle has bored down to the inner bark at this spot. The first to get through kills the tree.
pub fn Tree.receive(edit self, tag: Int, vigor: Vigor, spot: Vec2, edit dice: Dice) -> Reception {
  claim (result == :pitched_out) == ((old self).is_alive() and old @resin.units >= vigor)
  claim @is_alive() == (result == :pitched_out)
  claim if result == :pitched_out { @resin.units == old @resin.units - vigor }
  claim @mothers() == (old self).mothers() + (if result == :settled { 1 } else { 0 })
  claim @is_host() == (old self).is_host() and identical(@heart(), (old self).heart())
  claim identical(@seconds_fallen(), (old self).seconds_fallen())

  if @is_stripped() { return :no_room }
  if @is_alive() and @resin.resist(vigor) == :pitched_out {
    if @pitch_tubes.size >= most_pitch_tubes { _ = @pitch_tubes.remove(0) }
    @pitch_tubes.push(spot)
    @repelled += 1
    return :pitched_out
  }

  if @is_alive() { @life = :overcome(0) }
  var gallery = @gallery.take() else Gallery()
  has_room = gallery.enter(tag, edit dice)
  @gallery = gallery
  if has_room { :settled } else { :no_room }
}

// Returns how many young beetles came out, which is no more than `room`.
pub fn Tree.raise_brood(edit self, seconds: F32, room: Int, edit dice: Dice) -> Int {
  claim result == @flown() - (old self).flown() and 0 <= result <= max(room, 0)

  if edit @gallery is some(gallery) { gallery.step(seconds, room, edit dice) } else { 0 }
}
