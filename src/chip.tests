fn two_slots() -> Chip {
  Chip.new(2, List.filled(2, Slot { bytes: [0, 0, 0], wear: 0 }))
}

test "a write wears only its own slot" {
  var chip = two_slots()
  chip.write(1, [1, 2, 3])
  chip.write(1, [4, 5, 6])
  expect chip.slots == [Slot { bytes: [0, 0, 0], wear: 0 }, Slot { bytes: [4, 5, 6], wear: 2 }]
  expect chip.writes_left(0) == 2 and chip.writes_left(1) == 0
}

test "a cut keeps the bytes before it, and nothing more is written" {
  var chip = two_slots()
  chip.cut_power_after(5)
  chip.write(0, [1, 2, 3])
  expect chip.write(1, [4, 5, 6]) fails PowerCut {}
  expect chip.write(0, [7, 8, 9]) fails PowerCut {}
  expect chip.slots == [Slot { bytes: [1, 2, 3], wear: 1 }, Slot { bytes: [4, 5, 0], wear: 1 }]
}
