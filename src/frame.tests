import ./helpers { Seal }

test "a write that's cut is refused, however often it's tried again" (
  first: [u8; 5],
  second: [u8; 5],
  cuts: List<u8>,
) {
  var slot = wrap(first, [0; 11])
  for cut in cuts {
    written = 1 + Int(cut) % 10
    frame = wrap(second, slot)
    slot[..written].copy_from(frame[..written])
    expect unwrap(slot) is none
  }

  expect unwrap(wrap(second, slot)) == second[..]
}

test "a flipped bit is noticed" {
  var frame = wrap("hello", [0; 11])
  frame[each(0..11)] ^= u8(1) << each(0..8)
  expect unwrap(frame) is none
}

test "a slot that's part old and part new is refused, whatever checksums its records carry" (
  first: [u8; 2],
  second: [u8; 2],
) {
  set_time_limit(120s)
  seal = each(Seal.all)
  (old_body, new_body) = (seal.after(first).repeat(2), seal.after(second).repeat(2))
  before = wrap(old_body, List.filled(old_body.size + overhead, u8(0)))
  after = wrap(new_body, before)

  // Any one stretch is all that the disk loses, or all that it keeps.
  for end in 1..=before.size {
    for start in 0..end {
      lost = concat([after[..start], before[start..end], after[end..]])
      kept = concat([before[..start], after[start..end], before[end..]])
      for slot in [lost, kept] {
        if unwrap(slot) is some(found) { expect found == old_body or found == new_body }
      }
    }
  }
}
