import ./life/cut { Cut }
import ./life/dice { Dice }
import ./life/forest_helpers { is_sapling, pass }
import ./life/survey { is_inside }
import ./life/tree { Tree }
import ./life/tunnels { sheet_size }
import ./paint/light { Light }
import ./paint/spruce { Spruce }
import ./world_helpers { Target, count_living, gallery_on_show, peel_log, pixel_of, plate_on_show }
import ./world_helpers { targets }

// A request that's refused changes nothing.
fn expect_refusal(before: World, request: Request, refusal: Refusal) {
  var world = copy before
  expect world.handle(request) == refusal
  expect world == before
}

test "the Peel button goes round every log, and the open one outlasts the others" {
  set_time_limit(120s)
  var world = World(1), seen = List<Int>()
  for _ in 0..4 {
    expect world.handle(:next_log) is none
    seen.push(world.peel?.tree else panic("a log is open"))
  }

  expect Set.of(seen).size == 3 and seen[3] == seen[0]
  world.advance(100, 1)
  expect world.forest.stand.trees.has(seen[0]) and not world.forest.stand.trees.has(seen[1])
}

test "two minutes after a clear-cut there's no log to peel" {
  set_time_limit(240s)
  var world = World(1)
  for id in world.forest.stand.trees.keys() { world.forest.fell(id) }
  world.advance(120, 1)
  expect_refusal(world, :next_log, :no_logs)
  expect Refusal.no_logs.text == "There are no logs just now. Fell a tree, or wait for one to fall."
}

test "a touch on an open log doesn't reach the forest behind it" {
  var world = World(1)
  peel_log(edit world)
  _ = world.handle(:touch(vec2(800, 450), :water))
  expect world.forest.showers.is_empty() and world.peel?.is_closing == false
}

test "only its button strips an open log, and that does nothing once the log is put back" {
  var world = World(1)
  opening = copy world.forest
  expect world.handle(:strip_open_log) is none
  peel_log(edit world)
  expect world.handle(:touch(vec2(800, 450), :strip)) is none
  expect world.forest == opening

  expect world.handle(:strip_open_log) is none
  expect world.forest != opening and world.peel?.is_closing == false
}

test "Strip changes nothing when it's refused, on a standing tree, a falling one or a stripped log" {
  var world = World(1)
  pixel = targets(world, 0.7, Tree.is_alive)[0].pixel
  _ = world.handle(:point(pixel))
  id = world.tree_under_pointer() else panic("the crown is in view")
  expect_refusal(world, :touch(pixel, :strip), :not_a_log)
  _ = world.handle(:touch(pixel, :fell))
  world.advance(0.25, 1)
  expect_refusal(world, :touch(pixel, :strip), :not_a_log)

  world.advance(2, 1)
  log = pixel_of(world, world.forest.stand.trees[id], 0.3)
  expect world.handle(:touch(log, :strip)) is none
  expect_refusal(world, :touch(log, :strip), :already_stripped)
}

test "nothing can be planted or watered in the sky" {
  var world = World(1)
  expect world.handle(:touch(vec2(800, 5), :plant)) == :outside
  expect world.handle(:touch(vec2(800, 5), :water)) == :outside
  expect world.forest.showers.is_empty()
}

test "a second touch on a tree that's been felled, but still stands, doesn't fell the one behind" {
  set_time_limit(120s)
  opening = World(1)
  pause: F32 = each(0, 0.25)
  for Target { pixel, .. } in targets(opening, 0.7, Tree.is_alive) {
    var world = copy opening
    _ = world.handle(:touch(pixel, :fell))
    world.advance(pause, 1)
    before = count_living(world)
    _ = world.handle(:touch(pixel, :fell))
    expect count_living(world) == before
  }
}

test "a touch in the middle of a crown waters that tree" {
  set_time_limit(120s)
  opening = World(1)
  var dry = List<Int>()
  for Target { pixel, .. } in targets(opening, 0.7, Tree.is_alive) {
    var world = copy opening
    _ = world.handle(:point(pixel))
    id = world.tree_under_pointer() else panic("the crown is in view")
    _ = world.handle(:touch(pixel, :water))
    if world.forest.stand.trees[id].moisture < 1 { dry.push(id) }
  }

  expect dry == []
}

// The trees that pass this test, and didn't in the opening.
fn newly(world: World, opening: World, is_so: fn(Tree) -> Bool) -> List<Int> {
  (trees, before) = (world.forest.stand.trees, opening.forest.stand.trees)
  before.keys().filter(id => is_so(trees[id]) and not is_so(before[id]))
}

test "anywhere in the window, and with any tool, a touch acts on the tree that's lit" {
  set_time_limit(240s)
  var opening = World(1)
  _ = opening.handle(:shift(vec2(600, 500), Vec2.zero(), each(1, 3)))
  for k in 0..40 * 22 {
    pixel = vec2(F32(k % 40), F32(k / 40)) * 40 + 17
    _ = opening.handle(:point(pixel))
    id = opening.tree_under_pointer() else continue
    is_log = opening.forest.stand.trees[id].is_log()
    for tool in Tool.all {
      var world = copy opening
      _ = world.handle(:touch(pixel, tool))
      watered = newly(world, opening, tree => tree.moisture == 1)
      felled = newly(world, opening, tree => tree.is_fallen())
      stripped = newly(world, opening, tree => tree.is_stripped())
      expect world.peel?.tree == if is_log and tool != :strip { some(id) } else { none }
      expect stripped == if is_log and tool == :strip { [id] } else { [] }
      expect if tool == :water and not is_log { watered.has(id) } else { watered.is_empty() }
      expect felled == if tool == :fell and not is_log { [id] } else { [] }
    }
  }
}

test "the gold tree falls when its needles are touched just above another's tip, at any zoom" {
  var world = World(1)
  world.camera.resize(vec2(1280, 720))
  _ = world.handle(:shift(vec2(500, 407), Vec2.zero(), each(1, 6)))
  opening = copy world
  _ = world.handle(:touch(vec2(500, 407), :fell))
  expect count_living(world) == 89
  world.advance(2, 1)
  logs = newly(world, opening, tree => tree.is_log())
  expect logs.map(id => opening.forest.stand.trees[id].growing()) == [264]
}

// The trees that the shader paints at a pixel, from far to near. It's none at an edge, where one of
// them is only partly there.
fn painted_at(world: World, pixel: Vec2) -> List<Int>? {
  point = world.camera.to_picture(pixel)
  pixel_size = world.camera.view().size.x / world.camera.window.x
  light = Light(world.forest.weather(), world.time(), pixel_size)
  var layers = List<(F32, Int)>()
  for id, tree in world.forest.stand.trees {
    spruce = Spruce.of(tree, false)
    quad = spruce.quad()
    sides = [quad.across, quad.down]
    if sides.any(side => (point - quad.center).dot(side).abs() > side.dot(side)) { continue }
    opacity = spruce.color_at(point, light).a
    if 0.2 < opacity < 0.8 { return none }
    if opacity >= 0.8 { layers.push((spruce.foot.y, id)) }
  }

  layers.sorted().map(layer => layer.1)
}

test "as trees sway, wilt and fall, the one that's lit is the one seen under the pointer, or a log" {
  set_time_limit(240s)
  seed: u32 = each(1, 2)
  var world = World(seed), dice = Dice(seed), (on_trees, on_logs) = (0, 0)
  for _ in 0..40 {
    world.camera.resize(dice.point_between(vec2(360, 360), vec2(1600, 1200)))
    somewhere = dice.point_between(Vec2.zero(), world.camera.window)
    _ = world.handle(:shift(somewhere, Vec2.zero(), 0.1))
    _ = world.handle(:shift(somewhere, Vec2.zero(), dice.between(1, 6)))
    trees = world.forest.stand.trees
    for _ in 0..500 {
      pixel = dice.point_between(Vec2.zero(), world.camera.window)
      painted = painted_at(world, pixel) else continue
      seen = painted.last() else continue
      _ = world.handle(:point(pixel))
      lit = world.tree_under_pointer() else panic("a tree is painted there")
      if painted.last_where(id => trees[id].is_log()) is some(log) {
        on_logs += 1
        expect lit == log
      } else if not trees[lit].is_log() {
        on_trees += 1
        expect lit == seen
      }
    }

    if world.tree_under_pointer() is some(id) { world.forest.fell(id) }
    world.advance(dice.between(0, 3), 1)
  }

  expect on_trees > 3000 and on_logs > 300
}

test "pointing at the middle of a tunnel tells of the one who chewed it" {
  set_time_limit(120s)
  var world = World(1)
  peel_log(edit world)
  (gallery, plate) = (gallery_on_show(world), plate_on_show(world))
  misnamed = gallery.tunnels.cuts.count(cut => {
    _ = world.handle(:point(plate.to_window(cut.from.mix(cut.to, 0.5))))
    world.occupant_under_pointer() != cut.eater
  })

  expect misnamed == 0
}

test "anywhere on an open log, the pointer tells of a tunnel that's drawn there, or just beside" {
  set_time_limit(240s)
  var world = World(1), dice = Dice(1)
  world.advance(25, 1)
  for window in [vec2(1600, 900), vec2(390, 800), vec2(800, 390)] {
    world.camera.resize(window)
    peel_log(edit world)
    (gallery, plate) = (gallery_on_show(world), plate_on_show(world))
    for _ in 0..2000 {
      spot = dice.point_between(Vec2.zero(), sheet_size)
      _ = world.handle(:point(plate.to_window(spot)))
      near = gallery.tunnels.cuts.filter(cut => is_inside(Cut { ..cut, radius: 3 }, spot))
      under = near.filter(cut => is_inside(cut, spot))
      match world.occupant_under_pointer() {
        some(eater) =>
          expect (if under.is_empty() { near } else { under }).any(cut => cut.eater == eater)
        none => expect near.all(cut => not is_inside(Cut { ..cut, radius: cut.radius + 0.5 }, spot))
      }
    }
  }
}

// ## Undoing a felling

// Fells the first tree in view that passes this test, by touching it.
fn fell_one(edit world: World, is_so: fn(Tree) -> Bool) -> Int {
  target = targets(world, 0.7, is_so)[0]
  (id, pixel) = (target.tree.id, target.pixel)
  expect world.handle(:touch(pixel, :fell)) is none and world.forest.stand.trees[id].is_fallen()
  id
}

test "after a felling that's undone at once, seven minutes go as they do with no felling" {
  set_time_limit(240s)
  var world = World(1)
  expect_refusal(world, :undo_felling, :nothing_to_undo)
  _ = fell_one(edit world, tree => tree.is_alive() and tree.growth == 1 and tree.resin.units > 90)
  expect world.handle(:undo_felling) is none and world == World(1)

  for _ in 0..7 * 60 * 20 { world.advance(tick, 1) }
  counts = world.record.counts(world.forest)
  expect (counts.overcome, counts.felled, counts.alive) == (83, 0, 65)
}

test "watering beside a tree that's felled and then stood up does what the watering alone does" {
  set_time_limit(120s)
  var careful = World(1)
  careful.camera.resize(vec2(800, 480))
  id = careful.tree_at(careful.camera.to_picture(vec2(611, 313))) else panic("a tree is there")
  var slipped = copy careful
  _ = careful.handle(:touch(vec2(619, 348), :water))
  for request in [
    Request.touch(vec2(611, 313), :fell), :touch(vec2(619, 348), :water), :undo_felling,
  ] {
    expect slipped.handle(request) is none
  }

  for world in [careful, slipped] {
    var forest = copy world.forest
    pass(edit forest, 20)
    expect forest.stand.trees[id].resin.units == 253
    pass(edit forest, 40)
    expect (forest.stand.tally().alive, forest.swarm.beetles.size) == (79, 2667)
  }
}

test "until time passes, every touch does what it would with a felled tree standing" {
  set_time_limit(240s)
  var opening = World(1), dice = Dice(each(1, 2, 3)), (undone, kept) = (0, 0)
  for id, tree in copy opening.forest.stand.trees {
    if not tree.is_alive() { continue }
    var slipped = copy opening, careful = copy opening
    slipped.forest.fell(id)
    for _ in 0..12 {
      point = point_on(tree, 0.17) + dice.point_between(vec2(-7, -7), vec2(7, 7))
      tool = [Tool.water, :water, :water, :look, :plant, :fell, :strip][dice.below(7)]

      // A second swing at the tree, or a seedling in its room, can't be the same with it standing.
      if tool == :fell and careful.tree_at(point) == id { continue }
      if tool == :plant and careful.forest.stand.would_crowd(id, ground.from_picture(point)) {
        continue
      }

      expect slipped.touch(point, tool) == careful.touch(point, tool)
      expect slipped.forest.showers == careful.forest.showers and slipped.peel == careful.peel
      (slipped.peel, careful.peel) = (none, none)
    }

    // If another living tree was felled meanwhile, this one stays down.
    if slipped.forest.undoable() == id {
      undone += 1
      expect slipped.handle(:undo_felling) is none and slipped == careful
    } else {
      kept += 1
    }
  }

  expect undone > 30 and kept > 10
}

test "undoing changes the record's counts, but none of the chart's readings" {
  var world = World(1)
  _ = fell_one(edit world, is_sapling)
  world.advance(3, 1)
  down = copy world
  expect world.handle(:undo_felling) is none
  (was, now) = (down.record.counts(down.forest), world.record.counts(world.forest))
  expect (was.felled, now.felled, now.alive) == (1, 0, was.alive + 1)
  expect world.record.readings == down.record.readings

  // Beetles kill another tree in the first second.
  expect world.record.readings[..3].map(reading => reading.trees) == [89, 87, 87]
}

test "undoing puts away the tree's own log if that's open or closing, and leaves any other open" {
  set_time_limit(120s)
  var opening = World(1)
  id = fell_one(edit opening, is_sapling)
  opening.advance(2, 1)
  is_closing = each(false, true)
  var opened = List<Int>()
  for _ in 0..4 {
    peel_log(edit opening)
    open = opening.peel?.tree else panic("a log is open")
    opened.push(open)

    var world = copy opening
    if is_closing { _ = world.handle(:close_log) }
    peel = copy world.peel
    expect world.handle(:undo_felling) is none and world.forest.stand.trees[id].is_alive()
    expect world.peel == if open == id { none } else { peel }
  }

  expect opened.count(open => open == id) == 1
}

test "the ten seconds are the forest's own, and a new forest ends the offer" {
  set_time_limit(120s)
  var world = World(1)
  id = fell_one(edit world, is_sapling)
  world.advance(2.25, 4)
  world.advance(60, 0)
  expect world.forest.undoable() == id

  var late = copy world
  late.advance(0.5, 4)
  expect_refusal(late, :undo_felling, :nothing_to_undo)
  _ = world.handle(:new_forest)
  expect_refusal(world, :undo_felling, :nothing_to_undo)
}
