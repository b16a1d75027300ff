test "failed attempts drain a tree until one gets through" {
  var resin = Resin(7)
  expect resin.resist(3) == :pitched_out
  expect resin.resist(3) == :pitched_out
  expect resin.units == 1

  expect resin.resist(2) == :broke_through
  expect (resin.units, resin.spent) == (0, 7)
}

test "the very last units still stop a beetle" {
  var resin = Resin(2)
  expect resin.resist(2) == :pitched_out
  expect resin.resist(1) == :broke_through
  expect resin.units == 0
}

test "beetles that come one at a time never win" {
  var resin = Resin(10)
  for _ in 0..100 {
    expect resin.resist(most_vigor) == :pitched_out
    for _ in 0..5 { resin.replenish(10) }
    expect resin.units == 10
  }
}
