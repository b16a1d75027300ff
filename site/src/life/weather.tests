test "fair weather is followed by drought and then rain, over and over" {
  spells = [0, 100, 180, 205, 310].map(time => Weather.at(F32(time)).spell())
  expect spells == [:fair, :drought, :rain, :fair, :drought]
}
