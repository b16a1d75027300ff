test "a patch feeds the first larva that reaches it, and nobody after that" {
  var bark = InnerBark()
  (first, second) = (bark.admit(), bark.admit())
  expect bark.feed(first, 500)
  expect not bark.feed(second, 500)
  expect not bark.feed(first, 500)
  expect bark.feed(second, 501)
  expect bark.feed(second, 502)

  expect bark.portions == [1, 2]
  expect bark.eater_of(500) == first
  expect bark.eater_of(499) is none
}

test patch_at {
  0, 0    => 0
  207, 95 => 19967
  208, 0  => none
  -1, 1   => none
  0, 96   => none
}
