test "a write that's cut is refused, however often it's tried again" (
  first: [u8; 5],
  second: [u8; 5],
  cuts: List<u8>,
) {
  var slot = wrap(first, [0; 11])
  for cut in cuts {
    written = 1 + Int(cut) % 10
    frame = wrap(second, slot)
    slot[..written].copy_from(frame[..written])
    expect unwrap(slot) is none
  }

  expect unwrap(wrap(second, slot)) == second[..]
}

test "a flipped bit is noticed" {
  var frame = wrap("hello", [0; 11])
  frame[each(0..11)] ^= u8(1) << each(0..8)
  expect unwrap(frame) is none
}
