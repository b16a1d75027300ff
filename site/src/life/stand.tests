fn age_stand(edit stand: Stand, seconds: Int, weather: Weather = Weather {}, watched: Int? = none) {
  var dice = Dice(1)
  for _ in 0..seconds * 4 { stand.step(0.25, weather, watched, edit dice) }
}

test "a seedling needs room, and a place on the forest floor" {
  var stand = Stand.empty(), dice = Dice(1)
  expect stand.plant(vec2(50, 50), edit dice) == :planted
  expect stand.plant(vec2(55, 50), edit dice) == :too_close
  expect stand.plant(vec2(58, 50), edit dice) == :planted
  expect stand.plant(vec2(50, -4), edit dice) == :outside
  expect stand.trees.size == 2
}

test "watering makes the trees within reach grow faster and hold more resin" {
  var stand = Stand.empty(), (dice, same_dice) = (Dice(1), Dice(1))
  near = stand.add(vec2(50, 50), 0.6, edit dice)
  far = stand.add(vec2(75, 50), 0.6, edit same_dice)
  stand.water(vec2(60, 50))
  age_stand(edit stand, 10)
  expect stand.trees[near].growth > stand.trees[far].growth + 0.05
  expect stand.trees[near].resin.units > stand.trees[far].resin.units + 20
}

test "a drought slows the resin" {
  var fair = Stand.empty(), dice = Dice(1)
  id = fair.add(vec2(50, 50), 0.3, edit dice)
  var dry = copy fair
  age_stand(edit fair, 80)
  age_stand(edit dry, 80, weather: Weather { drought: 1 })
  expect dry.trees[id].resin.units < fair.trees[id].resin.units * 2 / 3
}

test "ten minutes of drought parch a stand that's planted full, and kill none of it" {
  set_time_limit(120s)
  var dice = Dice(1), stand = Stand.grown(edit dice)
  for row in 0..17 {
    for column in 0..29 {
      _ = stand.plant(vec2(F32(column), F32(row)) * 7.1, edit dice)
    }
  }

  ids = stand.trees.keys()
  age_stand(edit stand, 600, weather: Weather { drought: 1 })
  expect ids.size > 200 and stand.trees.keys() == ids
  expect stand.trees.count((_, tree) => tree.thirst() == 1) > ids.size * 9 / 10
  expect stand.trees.all((_, tree) => tree.is_alive())
}

test "a felled tree lies down and rots away, but not while it's being watched" {
  var stand = Stand.empty(), dice = Dice(1)
  id = stand.add(vec2(50, 50), 1, edit dice)
  stand.fell(id)
  age_stand(edit stand, 200, watched: id)
  expect stand.trees[id].tilt().abs() > 1.3 and not stand.trees[id].is_alive()

  age_stand(edit stand, 120)
  expect not stand.trees.has(id)
}

test "bare ground seeds itself" {
  var stand = Stand.empty()
  age_stand(edit stand, 150)
  expect stand.trees.size > 50
}
