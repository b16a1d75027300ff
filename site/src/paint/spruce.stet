// How a tree looks: green, then gold and red as it dies, then bare, and at last a mossy log, or
// a pale one if it's stripped.
import shading { Quad, Rgb, Rgba, Vec2, abs, direction, exp, fract, mix, noise, rgb, saturate, sin }
import shading { clamp, smoothstep, sqrt, transparent, vec2 }
import ../life/ground
import ../life/tree { Tree, log_length, time_to_rot, time_to_topple }
import ./light { Light }
import ./shapes { inside_stroke, over }

const tier_count = 8

// `wilt`, `down` and `rot` run from 0 to 1 as it dies, settles on the ground and decays.
pub data Spruce {
  foot: Vec2,
  height: F32,
  radius: F32,
  tilt: F32,
  growth: F32,
  thirst: F32,
  wilt: F32,
  down: F32,
  rot: F32,
  is_stripped: Bool,
  seed: F32,
  brightness: F32,
}

pub fn Spruce.of(tree: Tree, is_picked: Bool) -> Spruce {
  Spruce {
    foot: ground.to_picture(tree.place_on_trunk(Vec2.zero())),
    height: tree.height(),
    radius: tree.radius(),
    tilt: tree.tilt(),
    growth: tree.growth,
    thirst: tree.thirst(),
    wilt: saturate(tree.seconds_dead() / time_to_topple),
    down: tree.breakage(),
    rot: tree.seconds_fallen() / time_to_rot,
    is_stripped: tree.is_stripped(),
    seed: fract(F32(tree.id % 1000) * 0.618) * 50,
    brightness: if is_picked { 1.7 } else { 1 },
  }
}

fn Spruce.up(self) -> Vec2 { direction(@tilt).perpendicular() * -1 }

pub fn Spruce.quad(self) -> Quad {
  Quad.rectangle(@foot + @up() * (@height * 0.49), vec2(0.52, 1.1) * @height, @tilt)
}

// Whether more of it shows at a point than of what's behind it. Nothing is drawn outside its quad.
pub fn Spruce.is_painted_at(self, at: Vec2, light: Light) -> Bool {
  quad = @quad()
  offset = at - quad.center
  abs(offset.dot(quad.across)) <= quad.across.length_squared()
    and abs(offset.dot(quad.down)) <= quad.down.length_squared()
    and @color_at(at, light).a > 0.5
}

// The color is premultiplied.
pub fn Spruce.color_at(self, at: Vec2, light: Light) -> Rgba {
  // The tree is drawn one unit tall, with y running up its trunk.
  y = (at - @foot).dot(@up()) / @height
  gust = sin(light.time * 1.1 + @foot.x * 0.07 + @seed * 0.05) * 0.012 + light.weather.wind.x * 0.01
  x = (at - @foot).dot(direction(@tilt)) / @height - gust * y * y * (1 - @down)

  sun = 0.35 + 0.65 * light.sunshine(@foot)
  var color = @trunk_at(vec2(x, y), sun, light)
  if @down < 1 and y > 0.05 {
    for tier in 0..tier_count {
      bough = @tier_at(vec2(x, y), F32(tier) / F32(tier_count - 1), sun, light) * (1 - @down)
      color = over(bough, color)
    }
  }

  (color.rgb() * @brightness).with_alpha(color.a) * smoothstep(1, 0.93, @rot)
}

fn Spruce.trunk_at(self, at: Vec2, sun: F32, light: Light) -> Rgba {
  taper = mix(1 - at.y + exp(-at.y * 28) * 0.55, 1 - at.y * 0.5, @down)
  across = at.x * @height / (@radius * max(taper, 0.01))
  bulge = sqrt(max(1 - across * across, 0))
  splinters = noise(vec2(across * 4, @seed)) * 0.05
  ends = min(at.y + 0.022 * bulge, mix(1, log_length - splinters, @down) - at.y)
  inside = max(min(@radius * taper - abs(at.x) * @height, ends * @height), @inside_stubs(at))
  if light.coverage(inside) <= 0 { return transparent }

  // The lit side is the left of a standing trunk, and the top of a log.
  facing = clamp(across * mix(-1, -sin(@tilt), @down), -1, 1)
  under_boughs = smoothstep(0.45, 0.15, at.y * (1 - @wilt))
  exposure = smoothstep(-0.5, 1, facing) * mix(sun * under_boughs, 0.9, @down)
  spot = vec2(across, at.y)
  surface = if @is_stripped { @sapwood_at(spot) } else { @bark_at(spot, facing) }
  side = surface * (0.55 + 0.45 * bulge + 0.2 * facing)

  // A log shows its rings at the butt.
  ring = vec2(across, at.y / 0.022).length()
  wood = rgb(0.62, 0.42, 0.2) * ((0.85 + sin(ring * 17) * 0.15) * (1 - @rot * 0.8))
  color = side.mix(wood, smoothstep(0.9, 0.8, ring) * @down)
  light.shade(color, exposure, @foot.y).opaque() * light.coverage(inside)
}

fn Spruce.bark_at(self, spot: Vec2, facing: F32) -> Rgb {
  scales = noise(spot * vec2(4.5, 26) + @seed) * 0.6 + noise(spot * vec2(10, 80)) * 0.4
  fresh = rgb(0.05, 0.024, 0.016).mix(rgb(0.33, 0.17, 0.09), scales)
  weathered = fresh.mix(rgb(0.4, 0.29, 0.2) * scales, @wilt * 0.6)
  moss = noise(spot * vec2(1, 14) + @seed) * 0.6 + scales * 0.25 + facing * 0.2 + @rot - 1.1
  weathered.mix(rgb(0.06, 0.15, 0.025) * (0.5 + scales), smoothstep(0, 0.15, moss))
}

// It grays a little as it rots, but takes no moss, so that it can always be told from other logs.
fn Spruce.sapwood_at(self, spot: Vec2) -> Rgb {
  grain = noise(spot * vec2(5, 7) + @seed)
  rgb(0.85, 0.62, 0.33).mix(rgb(0.72, 0.58, 0.4), @rot) * (0.68 + grain * 0.5)
}

// The broken branches that stick out of a log.
fn Spruce.inside_stubs(self, at: Vec2) -> F32 {
  if @down < 1 { return -1 }
  var inside: F32 = -1
  for stub in 0..4 {
    side: F32 = if stub % 2 == 0 { 1 } else { -1 }
    root = vec2(0, 0.24 + F32(stub) * 0.085 + sin(@seed + F32(stub) * 2) * 0.03)
    inside = max(inside, inside_stroke(at, root, root + vec2(side * 0.085, 0.04), 0.006) * @height)
  }

  inside
}

// One whorl of boughs, as a skirt with a ragged hem. `level` runs from 0 at the lowest to 1.
fn Spruce.tier_at(self, at: Vec2, level: F32, sun: F32, light: Light) -> Rgba {
  hem = mix(mix(0.12, 0.36, @growth), 0.91, level * (1.12 - 0.12 * level))
  drop = mix(0.21, 0.11, level)
  down = 1 - (at.y - hem) / drop
  if down < 0.01 or down > 1.2 { return transparent }

  // `ray` runs from -1 to 1 across the skirt, along lines that spread from its top.
  unevenness = sin(@seed * 7 + level * 23 + if at.x < 0 { 0 } else { 2 })
  reach = mix(mix(0.23, 0.185, @growth), 0.032, level) * (1 + 0.13 * unevenness) * down.pow(1.3)
  ray = at.x / reach
  fringe = abs(fract(ray * mix(3.2, 1.4, level) + @seed + level * 3) * 2 - 1)
  needles = noise(vec2(ray * mix(13, 5, level) + @seed, down * 3 + level * 40))
  above_hem = (0.88 + fringe * 0.17 + needles * 0.12 - ray * ray * 0.1 - down) * drop
  cover = light.coverage(min(above_hem, (0.9 + needles * 0.25 - abs(ray)) * reach) * @height)

  // A dead tree sheds its needles, which leaves the boughs down the middle of each fringe.
  kept =
    smoothstep(0, 0.12, fringe * 0.75 + needles * 0.25 - smoothstep(0.55, 0.95, @wilt) * 0.85 + 0.1)
  exposure = smoothstep(0.5, -1, ray) * smoothstep(0.35, 0.95, down) * (0.35 + needles) * sun
  color =
    @needle_color(level + needles * 0.3) * mix(0.3, 1.25, down * down) * (0.75 + needles * 0.5)
  light.shade(color, exposure + 0.05, @foot.y).opaque() * (cover * kept)
}

// A crown fades from the top down.
fn Spruce.needle_color(self, level: F32) -> Rgb {
  grown = rgb(0.02, 0.105, 0.075).mix(rgb(0.05, 0.14, 0.055), fract(@seed))
  green = rgb(0.1, 0.26, 0.07).mix(grown, @growth).mix(rgb(0.1, 0.13, 0.04), @thirst * 0.5)
  fade = @wilt * (1 + level * 0.3)
  green
    .mix(rgb(0.42, 0.3, 0.04), smoothstep(0, 0.16, fade))
    .mix(rgb(0.42, 0.075, 0.025), smoothstep(0.16, 0.45, fade))
    .mix(rgb(0.2, 0.17, 0.17), smoothstep(0.7, 0.95, @wilt))
}

// The long shadow that it throws toward the viewer. A log has a short one along its length.
pub fn Spruce.shadow_quad(self) -> Quad {
  reach =
    (vec2(0.62, 0.3) * (1 - abs(sin(@tilt))) + @up() * (abs(sin(@tilt)) * log_length)) * @height
  width = vec2(0.17, -0.075).mix(vec2(0, 0.075), abs(sin(@tilt))) * @height
  Quad { center: @foot + reach * 0.47 + vec2(0, @radius * @down), across: width, down: reach * 0.6 }
}

pub fn Spruce.shadow_at(self, uv: Vec2) -> F32 {
  across = abs(uv.x * 2 - 1)
  crown = smoothstep(0.2, 0.42, uv.y) * (1.04 - uv.y) * (1.35 + sin(uv.y * 50) * 0.15)
  width = mix(max(crown * smoothstep(0.95, 0.6, @wilt), 0.22), 0.6, @down)
  ends = smoothstep(0.04, 0.11, uv.y) * smoothstep(1, 0.85, uv.y)
  smoothstep(0.15, -0.15, across - width) * ends * smoothstep(1, 0.93, @rot)
}
