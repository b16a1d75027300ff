// What the GPU paints of the forest.
import shading { Vec2, Vec3, vec2 }
import test_tabs
import ../life/ground
import ../life/scent { Odor }
import ../picking { point_on }
import ../world { World }
import ../world_helpers { pixel_of }
import ./helpers { as_felled, is_blue, is_green, is_warm, left_spruce, look, open_forest, play_for }
import ./helpers { touch, twin, zoom_in_on }

with test_tabs

test "the first screen has a warm sky, brown trunks, green and dying crowns, and gray stones" {
  set_time_limit(480s)
  (tab, world) = (open_forest(), twin())
  tree = left_spruce(world)
  dying = world.forest.stand.trees.values()
      .filter(one => not one.is_fallen())
      .max_by(one => one.seconds_dead())
    else panic("there are trees")
  stone = world.plants
      .filter(plant => plant.kind == :stone and plant.foot.y > 84)
      .min_by(plant => (plant.foot.x - 100).abs())
    else panic("there are stones")

  colors = look(tab, [
    vec2(60, 35),
    pixel_of(world, tree, 0.15),
    pixel_of(world, tree, 0.6),
    pixel_of(world, dying, 0.8),
    world.camera.to_window(stone.foot - vec2(0.2, 0.3) * stone.size),
  ])
  expect is_warm(colors[0]) and colors[0].r > 180
  expect is_warm(colors[1])
  expect is_green(colors[2])
  expect is_warm(colors[3])
  expect colors[4].b > 55 and (Int(colors[4].r) - colors[4].g).abs() < 20
}

// The pixel of bare floor, with no tree or gauge in front of it, where the air scores highest.
fn floor_where(world: World, score: fn(Odor) -> F32) -> Vec2 {
  spots = List.filled_by(100 * 60, k => vec2(F32(k % 100), F32(k / 100)) * 2)
  ranked = spots.sorted_by(at => -score(world.forest.air.smell(at)))
  points = ranked.map(at => ground.to_picture(Vec3.of(at, 0)))
  gauges = world.forest.stand.trees.values().map(tree => point_on(tree, 0) + vec2(0, 1.8))
  bare = points.first_where(point => {
    is_on_gauge = gauges.any(at => (point.x - at.x).abs() < 4.5 and (point.y - at.y).abs() < 1)
    world.tree_at(point) is none and not is_on_gauge
  })

  world.camera.to_window(bare else panic("some of the floor is in sight"))
}

test "the floor glows amber by a tree that's under attack, and blue by one that's full" {
  set_time_limit(480s)
  (tab, world) = (open_forest(), twin())
  colors = look(tab, [
    floor_where(world, odor => odor.invitation - odor.crowding * 3),
    floor_where(world, odor => odor.crowding - odor.invitation),
  ])
  expect is_warm(colors[0]) and colors[0].r > 120
  expect is_blue(colors[1])
}

test "each flying beetle is a spark, amber if it's keen and blue if it's been turned away" {
  set_time_limit(480s)
  (tab, world) = (open_forest(), twin())
  fliers = world.forest.swarm.beetles.filter(one => one.hole is none and not one.is_tired())
  keen = fliers.filter(one => one.excitement > 0.9 and one.spurned == 0)[..20]
  spurned = fliers.filter(one => one.spurned > 30)[..20]
  colors =
    look(tab, (keen + spurned).map(one => world.camera.to_window(ground.to_picture(one.was))))

  // A few overlap a beetle of the other color.
  expect colors[..20].count(color => color.r > 160 and color.r > color.b) >= 17
  expect colors[20..].count(color => color.b > 160) >= 17
}

test "from close up, an attacked trunk shows dark beetles and pale beads of resin" {
  set_time_limit(480s)
  tab = open_forest()
  var world = twin()
  living = world.forest.stand.trees.values().filter(one => one.is_alive())
  tree = living.max_by(one => one.repelled) else panic("there are trees")
  zoom_in_on(tab, edit world, point_on(tree, 0.17))

  // The borers that are farthest from any flier's glow come first.
  beetles = world.forest.swarm.beetles
  fliers = beetles.filter(one => one.hole is none).map(one => ground.to_picture(one.was))
  boring = beetles
    .filter(one => one.hole?.tree == tree.id)
    .map(one => ground.to_picture(one.was))
    .sorted_by(at => -(fliers.map(flier => (flier - at).length()).min() else 0))

  // So do the beads that are farthest from any borer, which would be drawn over them.
  beads = tree.pitch_tubes
    .map(spot => ground.to_picture(tree.place_on_trunk(spot)))
    .sorted_by(at => -(boring.map(borer => (borer - at).length()).min() else 0))
  colors = look(tab, (boring[..12] + beads[..12]).map(point => world.camera.to_window(point)))

  // The swarm in front of the trunk hides some of each.
  expect colors[..12].count(color => color.g < 115) >= 5
  expect colors[12..].count(color => color.g > 165) >= 7
}

test "a felled tree comes down, and lies there as a log" {
  set_time_limit(480s)
  (tab, world) = (open_forest(), twin())
  tree = left_spruce(world)
  trunk = pixel_of(world, tree, 0.15)
  places = [trunk, pixel_of(world, as_felled(tree, 3), 0.5)]
  before = look(tab, places)

  tab.click("Fell")
  touch(tab, trunk)
  play_for(tab, 3s)
  after = look(tab, places)
  expect after[0].r < before[0].r - 30
  expect is_warm(after[1]) and after[1].r > before[1].r + 30
}

test "a seedling comes up where it's planted, a second is refused, and water falls where it's poured" {
  set_time_limit(480s)
  tab = open_forest()
  var world = twin()
  spots = List.filled_by(100, k => vec2(F32(k) + 10, 108))
  pixels = spots.map(at => world.camera.to_window(ground.to_picture(Vec3.of(at, 0))))
  expect pixels.any(pixel => world.handle(:touch(pixel, :plant)) is none)
  seedling = world.forest.stand.trees.values().last() else panic("it was planted")
  (foot, crown) = (pixel_of(world, seedling, 0), pixel_of(world, seedling, 0.4))
  places = [crown, foot + vec2(20, 6)]
  before = look(tab, places)

  tab.click("Plant")
  touch(tab, foot)
  expect not tab.is_visible("That's too close to another tree.")
  planted = look(tab, places)
  expect is_green(planted[0]) and planted[0].g > before[0].g + 15
  touch(tab, foot)
  expect tab.is_visible("That's too close to another tree.")

  tab.click("Water")
  touch(tab, foot)
  expect look(tab, places)[1].b > planted[1].b + 30
}
