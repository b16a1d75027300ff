// What the GPU paints of a log that's been peeled open.
import shading { Vec2, vec2 }
import test_tabs { BrowserTab, TestColor, wait }
import ../life/cut { Cut }
import ../life/gallery { Gallery, Occupant, Stage }
import ../peel { Plate }
import ../world { World }
import ../world_helpers { gallery_on_show, peel_log, pixel_of, plate_on_show }
import ./helpers { as_felled, caption, front_log, height, hover, is_green, is_warm, is_well_lit }
import ./helpers { left_spruce, look, open_forest, peel_front_log, play_for, touch, twin }
import ./helpers { uncovered, width }

with test_tabs

// ## Where to look, and for what

// Enlarges the window until an egg is a few pixels wide, and points away from the tunnels.
fn enlarge(tab: BrowserTab, edit world: World) -> Plate {
  tab.resize(1600, 900)
  world.camera.resize(vec2(1600, 900))
  hover(tab, vec2(5, 200))
  plate_on_show(world)
}

// A mother's wing case, a larva's body behind its head, a pupa's back between its folds, and the
// middle of anything else.
fn telling_spot(one: Occupant) -> Vec2 {
  match one.stage {
    :laying | :spent => one.at - one.facing * 1.5 + one.facing.perpendicular() * 0.4
    :feeding | :killed_larva => one.at - one.facing * 0.5
    :pupa | :killed_pupa => one.at - one.facing * 0.3
    else => one.at
  }
}

// Places all over the sheet that are well away from every tunnel.
fn whole_spots(gallery: Gallery) -> List<Vec2> {
  grid = List.filled_by(480, k => vec2(F32(k % 32) * 6 + 11, F32(k / 32) * 5 + 13))
  grid.filter(at => gallery.tunnels.cuts.all(cut => (cut.to - at).length() > 4))
}

// A hundred places, from first to last, in those of these cuts that are wide and have nobody in
// them.
fn chewed_spots(gallery: Gallery, cuts: [Cut]) -> List<Vec2> {
  empty = cuts.filter(cut => {
    cut.radius > 0.35
      and is_well_lit(cut.to)
      and gallery.occupants.all(one => (one.at - cut.to).length() > 3.5)
  })

  List.filled_by(100, k => empty[k * (empty.size - 1) / 99].to)
}

// Places where an open log has the collars and rolls of its bark, and the front one has no tunnel.
const barked_spots: [Vec2; _] = [vec2(-3, 30), vec2(211, 60), vec2(110, 1), vec2(150, 95)]

// Neither bare wood nor an empty tunnel has any of these colors.
fn looks_like(stage: Stage, color: TestColor) -> Bool {
  (r, g, b) = (Int(color.r), Int(color.g), Int(color.b))
  match stage {
    :laying | :spent => r > 125 and g < 95 and b < 50
    :egg | :feeding => r > 210 and g > 205 and b > 190
    :pupa => r > 240 and g > 205 and 130 < b < 165
    :flown => r < 30
    :starved => 130 < b <= r < 170
    :killed_egg | :killed_larva | :killed_pupa => 80 < r < 130 and b > r + 15
  }
}

fn is_wood(color: TestColor) -> Bool { is_warm(color) and color.g > 115 and color.b < 150 }

fn is_tunnel(color: TestColor) -> Bool { color.g < 100 }

// ## With its bark on

test "a touched log shows the tunnels that its own occupants chewed, and closes again" {
  set_time_limit(480s)
  tab = open_forest()
  var world = twin()
  tab.click("Water")
  peel_front_log(tab, edit world)
  (gallery, plate) = (gallery_on_show(world), plate_on_show(world))

  grid = List.filled_by(200, k => vec2(F32(k % 20) * 9 + 15, F32(k / 20) * 8 + 12))
  whole = grid.filter(at => gallery.tunnels.cuts.all(cut => (cut.to - at).length() > 4))[..8]
  in_view = gallery.tunnels.cuts.filter(cut => cut.radius > 0.5 and 8 < cut.to.y < 88)
  bare = in_view.filter(cut => gallery.occupants.all(one => (one.at - cut.to).length() > 3.5))
  chewed = List.filled_by(12, k => bare[k * bare.size / 12].to)
  larvae =
    gallery.occupants.filter(one => one.stage == :feeding and one.bites > 10 and 20 < one.at.y < 76)
  grubs = larvae[..6].map(one => one.at - one.facing * 0.6)

  colors = look(tab, (whole + chewed + grubs).map(at => plate.to_window(at)))
  expect colors[..8].all(color => is_warm(color) and color.r > 150 and color.b < 150)
  expect colors[8..20].all(color => color.r < 135)
  expect colors[20..].all(color => color.b > 150)

  touch(tab, vec2(5, 200))
  wait(1s)
  expect is_green(look(tab, [pixel_of(world, left_spruce(world), 0.6)])[0])
}

test "an open log shows red mothers, white eggs and larvae, gold pupae, exit holes and the starved" {
  set_time_limit(480s)
  tab = open_forest()
  var world = twin()
  peel_front_log(tab, edit world)
  gallery = gallery_on_show(world)
  plate = enlarge(tab, edit world)
  shown = uncovered(gallery)
  expect Set.of(shown.map(one => one.stage))
    == Set.of([Stage.laying, :spent, :egg, :feeding, :pupa, :flown, :starved])

  colors = look(tab, shown.map(one => plate.to_window(telling_spot(one))))
  for k, one in shown { expect looks_like(one.stage, colors[k]) }
}

test "each log in turn shows its own tunnels, and bare wood everywhere else" {
  set_time_limit(1920s)
  tab = open_forest()
  var world = twin()
  for _ in 0..3 {
    tab.press("l")
    wait(2s)
    peel_log(edit world)
    (gallery, plate) = (gallery_on_show(world), enlarge(tab, edit world))
    (chewed, whole) = (chewed_spots(gallery, gallery.tunnels.cuts), whole_spots(gallery))
    colors = look(tab, (chewed + whole).map(at => plate.to_window(at)))
    expect colors[..100].all(is_tunnel)
    expect whole.size > 30 and colors[100..].all(is_wood)
  }
}

test "the tunnels in an open log grow as they're watched" {
  set_time_limit(1920s)
  tab = open_forest()
  var world = twin()
  peel_front_log(tab, edit world)
  before = gallery_on_show(world)
  plate = enlarge(tab, edit world)

  // The page is given a second more than its twin, and tunnels only ever grow.
  world.advance(12, 1)
  after = gallery_on_show(world)
  ends = before.tunnels.cuts.flat_map(cut => [cut.from, cut.to])
  fresh = after.tunnels.cuts[before.tunnels.cuts.size..].filter(
    cut => ends.all(end => (end - cut.to).length() > 2)
  )
  pixels = chewed_spots(after, fresh).map(at => plate.to_window(at))
  expect look(tab, pixels).all(is_wood)
  play_for(tab, 13s)
  hover(tab, vec2(5, 200))
  expect look(tab, pixels).all(is_tunnel)
}

test "a log that no beetle has got into is bare, even after a peopled one was open" {
  set_time_limit(1920s)
  tab = open_forest()
  var world = twin()
  peel_front_log(tab, edit world)
  peopled = gallery_on_show(world)
  _ = look(tab, [])
  tab.press("escape")
  wait(1s)

  tree = left_spruce(world)
  tab.click("Fell")
  touch(tab, pixel_of(world, tree, 0.15))
  play_for(tab, 2s)
  log = pixel_of(world, as_felled(tree, 2), 0.3)
  touch(tab, log)
  wait(2s)
  expect tab.is_visible("No beetle has got into this log.")

  // Every log is held in the same place once it's open.
  plate = enlarge(tab, edit world)
  spots = chewed_spots(peopled, peopled.tunnels.cuts)
  expect look(tab, spots.map(at => plate.to_window(at))).all(is_wood)
}

// ## Stripped

test "a stripped log shows no bark, the same tunnels and its dead, and is pale in the forest" {
  set_time_limit(1920s)
  tab = open_forest()
  var world = twin()
  lying = [0.1, 0.2].map(along => pixel_of(world, front_log(world), F32(along)))
  expect look(tab, lying).all(color => color.g < 150)
  peel_front_log(tab, edit world)
  before = gallery_on_show(world)
  plate = enlarge(tab, edit world)
  edges = barked_spots.map(at => plate.to_window(at))
  expect not look(tab, edges).any(is_wood)

  tab.click("Strip this log")
  play_for(tab, 30s)
  _ = world.handle(:strip_open_log)
  shown = uncovered(gallery_on_show(world))
  expect Set.of(shown.map(one => one.stage))
    == Set.of([Stage.spent, :killed_egg, :killed_larva, :killed_pupa, :flown, :starved])
  spots = chewed_spots(before, before.tunnels.cuts) + shown.map(telling_spot) + whole_spots(before)
  hover(tab, vec2(5, 200))
  colors = look(tab, spots.map(at => plate.to_window(at)) + edges)
  expect colors[..100].all(is_tunnel) and colors[100 + shown.size..].all(is_wood)
  for k, one in shown { expect looks_like(one.stage, colors[100 + k]) }

  tab.resize(width, height)
  tab.press("escape")
  wait(1s)
  expect look(tab, lying).all(color => is_warm(color) and color.g > 180)
}

test "a tree that's felled and stripped before any beetle is in opens on bare wood" {
  set_time_limit(1920s)
  tab = open_forest()
  var world = twin()
  tree = left_spruce(world)
  tab.click("Fell")
  touch(tab, pixel_of(world, tree, 0.15))
  play_for(tab, 2s)
  log = pixel_of(world, as_felled(tree, 2), 0.3)
  tab.click("Strip")
  touch(tab, log)
  play_for(tab, 30s)
  tab.click("Look")
  touch(tab, log)
  wait(2s)
  expect caption(tab) == ["No beetle has got into this log.", "0 killed"]

  // Every log is held in the same place once it's open.
  peel_log(edit world)
  plate = enlarge(tab, edit world)
  spots = whole_spots(Gallery()) + barked_spots
  expect look(tab, spots.map(at => plate.to_window(at))).all(is_wood)
}
