test "the Peel button goes round every log, and the open one outlasts the others" {
  set_time_limit(120s)
  var world = World(1), seen = List<Int>()
  for _ in 0..4 {
    expect world.handle(:next_log) is none
    seen.push(world.peel?.tree else panic("a log is open"))
  }

  expect Set.of(seen).size == 3 and seen[3] == seen[0]
  world.advance(100, 1)
  expect world.forest.stand.trees.has(seen[0]) and not world.forest.stand.trees.has(seen[1])
}

test "a touch on an open log doesn't reach the forest behind it" {
  var world = World(1)
  _ = world.handle(:next_log)
  world.advance(2, 0)
  _ = world.handle(:touch(vec2(800, 450), :water))
  expect world.forest.showers.is_empty() and world.peel?.is_closing == false
}

test "nothing can be planted or watered in the sky" {
  var world = World(1)
  expect world.handle(:touch(vec2(800, 5), :plant)) == :outside
  expect world.handle(:touch(vec2(800, 5), :water)) == :outside
  expect world.forest.showers.is_empty()
}
