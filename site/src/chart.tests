import ./world { World }
import ./world_helpers { count_living }

fn chart_of(world: World) -> Chart { Chart.of(world.record, world.forest) }

fn strip_next_log(edit world: World) {
  _ = world.handle(:next_log)
  _ = world.handle(:strip_open_log)
  _ = world.handle(:close_log)
}

test "the chart begins with the forest as it's first shown, and stands still while that's paused" {
  var world = World(1)
  world.advance(30, 0)
  chart = chart_of(world)
  expect (chart.left, chart.trees.top, chart.beetles.top) == (840 - 12_000, 100, 3000)
  expect chart.trees.points.all(point => point == Point { x: 840, y: 110 })
  expect chart.beetles.points.all(point => point == Point { x: 840, y: 213 })
  expect chart.droughts == [] and chart.marks == []
}

test "each stripping has a mark of its own, even at the same moment, and a refused one has none" {
  var world = World(1)
  for _ in 0..5 { strip_next_log(edit world) }
  expect chart_of(world).marks.map(mark => (mark.x, mark.y))
    == [(840, 1000), (840, 930), (840, 860)]

  _ = world.handle(:new_forest)
  expect chart_of(world) == chart_of(World(2))
}

test "the marks of a whole clear-cut are all apart, and inside the chart" {
  marks = marks_at(List.filled(400, 900))
  expect Set.of(marks).size == 400 and marks.all(mark => 0 <= mark.y <= height)
}

test "a line with nothing to count lies along the bottom" {
  empty = Reading { ticks: 900, trees: 0, beetles: 0, is_drought: false }
  expect Line.of([empty], 20, one => one.trees)
    == Line { top: 20, points: [Point { x: 900, y: 1000 }] }
}

test "after twelve minutes the chart has the last ten, with their droughts and strippings" {
  set_time_limit(480s)
  var world = World(1), seen = Map<Int, (Int, Int)>()
  strip_next_log(edit world)
  while world.forest.ticks < 840 + 12 * 60 * 20 + 7 {
    world.advance(0.0125, 4)
    ticks = world.forest.ticks
    seen[ticks] = (count_living(world), world.forest.swarm.beetles.size)
    if ticks == 6007 { strip_next_log(edit world) }
  }

  chart = chart_of(world)
  expect chart.left == 3247 and chart.marks.map(mark => mark.x) == [6007]
  expect chart.trees.points.map(point => point.x)
    == List.filled_by(600, k => 3260 + k * 20) + [15_247]
  expect chart.beetles.top == 4000
    and 3000 < (seen.values().map(pair => pair.1).max() else 0) <= 4000
  for k, point in chart.trees.points {
    (trees, beetles) = seen[point.x]
    expect point.y == 1000 - trees * 1000 / chart.trees.top and point.y >= 0
    expect chart.beetles.points[k] == Point { x: point.x, y: 1000 - beetles * 1000 / 4000 }
  }

  // A drought lasts from 90 to 164 seconds into each 210, and the first has all but scrolled away.
  expect chart.droughts.map(drought => (drought.from / 20, drought.to / 20))
    == [(163, 164), (301, 374), (511, 584), (721, 762)]
}
