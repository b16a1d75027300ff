const source: Vec2 = vec2(100, 60)

// The air after both scents have been given off at the same rate for fifteen seconds.
fn plume(weather: Weather) -> Air {
  var air = Air()
  for _ in 0..300 {
    air.release(source, Odor { invitation: 50, crowding: 50 })
    air.step(0.05, weather)
  }

  air
}

test "crowding is the stronger at the trunk, and the invitation at its neighbors" {
  air = plume(Weather {})
  (at_trunk, next_door) = (air.signals(source), air.signals(source + vec2(13, 0)))
  expect at_trunk.crowding > at_trunk.invitation
  expect next_door.invitation > next_door.crowding * 3 / 2
  expect next_door.invitation > 5
}

test "scent drifts downwind, and is never less than nothing" {
  air = plume(Weather { wind: vec2(1.1, -1.1) })
  upwind = air.smell(source + vec2(-10, 10)).invitation
  expect air.smell(source + vec2(10, -10)).invitation > upwind * 3
  expect air.cells.all(odor => odor.invitation >= 0 and odor.crowding >= 0)
}

test "rain washes scent out of the air" {
  far = source + vec2(15, 0)
  expect plume(Weather { rain: 1 }).smell(far).invitation * 2
    < plume(Weather {}).smell(far).invitation
}

test "a place beyond the forest can be smelled" (x: i16, y: i16) {
  expect Air().signals(vec2(F32(x), F32(y))) == Signals { invitation: 0, crowding: 0 }
}
