fn bite(eater: Size, from: Vec2, to: Vec2) -> Cut {
  Cut { from, to, radius: 0.2, eater, part: :burrow }
}

test "one tunnel can't run into another, or slip across it on a diagonal" {
  var tunnels = Tunnels()
  (first, second) = (tunnels.admit(), tunnels.admit())
  expect tunnels.chew(bite(first, vec2(9.5, 10.5), vec2(10.5, 10.5)))
  expect tunnels.chew(bite(first, vec2(10.5, 10.5), vec2(11.3, 11.3)))

  expect not tunnels.chew(bite(second, vec2(10.5, 9.5), vec2(10.5, 10.5)))
  expect not tunnels.chew(bite(second, vec2(10.7, 11.3), vec2(11.3, 10.7)))
  expect tunnels.cuts.size == 2
  expect tunnels.bark.portions == [3, 0]
}

test "no tunnel leaves the sheet" {
  var tunnels = Tunnels()
  eater = tunnels.admit()
  expect not tunnels.chew(bite(eater, vec2(0.5, 5), vec2(-0.5, 5)))
  expect not tunnels.chew(bite(eater, vec2(5, 95.5), vec2(5, 96.5)))
}

test "an eater goes straight through whole bark, and swerves around a tunnel" {
  var tunnels = Tunnels()
  expect tunnels.best_heading(vec2(10.5, 10.5), vec2(1, 0)) == vec2(1, 0)

  expect tunnels.chew(bite(tunnels.admit(), vec2(12.5, 9.5), vec2(12.5, 10.5)))
  expect tunnels.best_heading(vec2(10.5, 10.5), vec2(1, 0)).y.abs() > 0.2
}
