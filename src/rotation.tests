fn Rotation.places(self) -> List<Size?> { List.filled_by(@size + 1, slot => @place_in(slot)) }

test "the gap walks down the slots, and then starts again from the last" {
  var rotation = Rotation.new(3)
  expect rotation.places() == [0, 1, 2, none]
  rotation = rotation.moved()
  expect rotation.places() == [0, 1, none, 2]
  rotation = rotation.moved().moved()
  expect rotation.places() == [none, 0, 1, 2]
  rotation = rotation.moved()
  expect rotation.places() == [2, 0, 1, none]
}

test "two counters agree with a mapping table, and every place visits every slot" {
  size = each(1..=9)
  var rotation = Rotation.new(size), mapping = rotation.places(), visits = Set<(Int, Int)>()
  for _ in 0..size * (size + 1) {
    gap = mapping.find(none) else panic("there's always a gap")
    mapping.swap(gap, (gap + size) % (size + 1))
    rotation = rotation.moved()
    expect rotation.places() == mapping
    for place in 0..size { visits.add((place, rotation.slot_of(place))) }
  }

  expect visits.size == size * (size + 1)
  expect rotation == Rotation.new(size)
}
