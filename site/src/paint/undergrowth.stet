// Ferns, grass and stones, and the fireweed that springs up beside a log. They're only scenery.
import shading { Quad, Rgb, Rgba, Vec2, Vec3, abs, direction, fract, mix, noise, random, rgb, sin }
import shading { smoothstep, transparent, vec2 }
import ../life/dice { Dice }
import ../life/ground
import ../life/tree { Tree, log_length, time_to_rot }
import ./light { Light }
import ./shapes { inside_oval }

pub type Kind = fern | grass | stone | fireweed

pub data Plant { kind: Kind, foot: Vec2, size: F32, seed: F32 }

fn Plant.new(kind: Kind, at: Vec2, size: F32, seed: F32) -> Plant {
  Plant { kind, foot: ground.to_picture(Vec3.of(at, 0)), size: size * ground.scale_at(at), seed }
}

// Ferns and grass each keep to their own parts of the floor, and go on past its near edge.
pub fn scatter() -> List<Plant> {
  var dice = Dice(7), plants = List<Plant>()
  for _ in 0..1050 {
    at = dice.point_between(vec2(-20, 4), ground.size + vec2(20, 24))
    habitat = noise(at * 0.05) + dice.between(-0.12, 0.12)
    kind = if dice.chance(0.05) { Kind.stone } else if habitat > 0.6 { :fern } else { :grass }
    size = dice.between(1.5, 2.7) * if kind == :fern { 1.35 } else { 0.85 }
    if abs(habitat - 0.52) > 0.08 { plants.push(Plant(kind, at, size, dice.roll())) }
  }

  plants
}

// They come up as a log mosses over, and go when it does.
pub fn fireweed_by(tree: Tree) -> List<Plant> {
  rot = tree.seconds_fallen() / time_to_rot
  if rot < 0.2 { return [] }
  List.filled_by(6, k => {
    seed = random(tree.id * 16 + k)
    on_log = tree.place_on_trunk(vec2(0, log_length * (F32(k) + seed) / 6))
    beside =
      ground.from_picture(ground.to_picture(on_log)) + vec2(0, if k % 3 == 0 { 4 } else { -2 })
    bloom = smoothstep(0.2, 0.6, rot - seed * 0.1) * smoothstep(1, 0.9, rot)
    Plant(:fireweed, beside, 0.01 + bloom * (2.8 + seed * 1.8), seed)
  })
}

pub fn Plant.quad(self) -> Quad {
  Quad.rectangle(@foot - vec2(0, @size * 0.45), vec2(2, 1.2) * @size, 0)
}

// The color is premultiplied.
pub fn Plant.color_at(self, at: Vec2, light: Light) -> Rgba {
  // It's drawn one unit tall, with y running up.
  spot = (at - @foot) * vec2(1, -1) / @size
  swayed = spot - vec2(sin(light.time * 1.6 + @foot.x * 0.2) * 0.07 * spot.y * spot.y, 0)
  (color, inside) = match @kind {
    :fern => @fern_at(swayed)
    :grass => @grass_at(swayed, light.weather.drought)
    :stone => @stone_at(spot)
    :fireweed => @fireweed_at(swayed)
  }

  exposure = (0.15 + light.sunshine(@foot)) * 0.5
  light.shade(color, exposure, @foot.y).opaque() * light.coverage(inside * @size)
}

// Each of these gives a color, and how far inside the plant the spot is.
fn Plant.fern_at(self, spot: Vec2) -> (Rgb, F32) {
  var inside: F32 = -1
  for frond in -3..=3 {
    lean = F32(frond) * 0.36 + sin(@seed * 40 + F32(frond) * 5) * 0.12
    turned = spot.rotate(direction(lean))
    along = turned.y / (0.9 - abs(lean) * 0.05)
    leaflets = 0.55 + 0.45 * abs(fract(along * 9) * 2 - 1)
    width = along * (1 - along) * 0.46 * leaflets
    inside = max(inside, width - abs(turned.x - lean * 0.3 * along * along))
  }

  (rgb(0.012, 0.05, 0.03).mix(rgb(0.07, 0.17, 0.05), spot.length() * (0.6 + @seed * 0.6)), inside)
}

fn Plant.grass_at(self, spot: Vec2, drought: F32) -> (Rgb, F32) {
  var inside: F32 = -1
  for blade in -3..=3 {
    luck = sin(@seed * 90 + F32(blade) * 7)
    along = spot.y / (0.7 + luck * 0.25)
    middle = F32(blade) * (0.06 + 0.11 * along * along) + luck * 0.1 * along
    inside = max(inside, min(0.04 * (1 - along) - abs(spot.x - middle), spot.y))
  }

  tip = rgb(0.12, 0.19, 0.05).mix(rgb(0.24, 0.18, 0.06), drought)
  (rgb(0.02, 0.06, 0.03).mix(tip, max(spot.y, 0) * 1.3), inside)
}

fn Plant.stone_at(self, spot: Vec2) -> (Rgb, F32) {
  lumps = noise(spot * 2.5 + @seed * 50)
  inside = min(
    inside_oval(spot, vec2(0.75, 0.55)) + lumps * 0.16 - 0.08,
    spot.y + 0.1 - spot.x * spot.x * 0.2,
  )
  lit = smoothstep(-0.1, 0.6, spot.y - spot.x * 0.45 + lumps * 0.3 - 0.1)
  (rgb(0.025, 0.035, 0.04).mix(rgb(0.15, 0.16, 0.15), lit), inside)
}

fn Plant.fireweed_at(self, spot: Vec2) -> (Rgb, F32) {
  petals = 0.55 + 0.45 * abs(fract(spot.y * 11 - abs(spot.x) * 6 + @seed) * 2 - 1)
  if spot.y > 0.5 {
    width = (1 - spot.y) * 0.26 * petals
    return (rgb(0.55, 0.06, 0.3).mix(rgb(0.75, 0.3, 0.55), petals - 0.4), width - abs(spot.x))
  }

  leaves = smoothstep(0.75, 1, petals) * 0.15 * smoothstep(0, 0.2, spot.y)
  (rgb(0.06, 0.15, 0.05), min(0.015 + leaves - abs(spot.x), spot.y))
}
