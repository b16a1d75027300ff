import ./scent { Odor }
import ./weather { Weather }

const middle: Vec2 = vec2(100, 60)

fn searching_beetle(at: Vec2, edit dice: Dice) -> Beetle {
  Beetle { ..Beetle(1, Vec3.of(at, 5), edit dice), restless: 0 }
}

// How far from a source of scent beetles are, on average, ten seconds after starting 12 from it.
fn mean_distance(odor: Odor) -> F32 {
  var air = Air(), dice = Dice(1), total: F32 = 0
  for _ in 0..200 {
    air.release(middle, odor * tick)
    air.step(tick, Weather {})
  }

  for _ in 0..50 {
    var beetle = searching_beetle(middle + dice.heading() * 12, edit dice)
    for _ in 0..200 { beetle.fly(air, Vec2.zero(), edit dice) }
    total += (beetle.at.xy() - middle).length()
  }

  total / 50
}

test "beetles gather at an invitation, and keep their distance once it's crowded" {
  inviting = mean_distance(Odor { invitation: 2000 })
  crowded = mean_distance(Odor { invitation: 2000, crowding: 3500 })
  expect inviting < 8
  expect crowded > inviting * 1.5
  expect mean_distance(Odor {}) > 30
}

test "a beetle that rejects a trunk is keener on the next, and lands anywhere once it's tired" {
  var dice = Dice(1), beetle = searching_beetle(middle, edit dice)
  (faint, full) = (Signals { invitation: 9, crowding: 0 }, Signals { invitation: 50, crowding: 51 })
  before = beetle.interest(faint, 0)
  beetle.consider(7, full, vec2(0, 0.2))
  expect beetle.hole is none and beetle.interest(faint, 0) > before * 10

  beetle.tire(beetle.energy - tired_energy)
  beetle.consider(7, full, vec2(0, 0.2))
  expect beetle.hole?.tree == 7
}

test "a beetle that finds nothing stays over the forest, and at last drops to the ground" (
  seed: u32,
) {
  var dice = Dice(seed), beetle = Beetle(1, Vec3.of(middle, 5), edit dice)
  air = Air()
  while not beetle.is_dead() {
    beetle.fly(air, vec2(1.5, 0), edit dice)
    expect ground.contains(beetle.at.xy(), margin: -25)
  }

  expect beetle.at.z < 0.5
}
