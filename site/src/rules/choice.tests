test "crowding has to outweigh the invitation, so a tie is a landing" {
  expect choose(Signals { invitation: 40, crowding: 41 }, 900) == :reject
  expect choose(Signals { invitation: 40, crowding: 40 }, 900) == :land
  expect choose(Signals { invitation: 0, crowding: 0 }, 900) == :land
}

test "a tired beetle lands however crowded the trunk is" {
  packed = Signals { invitation: 0, crowding: 5000 }
  expect choose(packed, 121) == :reject
  expect choose(packed, 120) == :land
}
