// What goes around a slot's contents to show that they were written whole:
//
//     bookend (1 byte) | body | short hash of the body (4) | the bookend plus 128 (1)
//
// Each write picks a bookend that doesn't go with the slot's last byte. So a write that's cut at
// any byte leaves two bookends that disagree, even if the data was chosen to fool the hash. The
// hash is for damage, and for a disk that saves a file's bytes out of order.
import ./hash
import ./older_format

pub const overhead = 6

const closing_step = 128

// Whether a frame could begin and end with these bytes.
pub spec fn bookends_agree(first: u8, last: u8) -> Bool {
  last == first +% closing_step or last == first +% older_format.closing_step
}

// Frames `body` for a slot that now holds `previous`.
pub fn wrap(body: [u8], previous: [u8]) -> List<u8> {
  require previous.size == body.size + overhead
  claim result.size == previous.size
  claim not bookends_agree(result[0], previous[previous.size - 1])
  claim unwrap(result) is some(found) and found == body

  bookend = previous[previous.size - 1] +% 1
  var frame: List<u8> = [bookend]
  frame.extend(body)
  frame.put_be32(hash.short(body))
  frame.push(bookend +% closing_step)
  frame
}

// Returns none if the slot is torn or damaged.
pub fn unwrap(frame: [u8]) -> [u8]? {
  if frame.size < overhead { return none }
  body = frame[1..frame.size - 5]
  step = frame[frame.size - 1] -% frame[0]
  if step != closing_step and step != older_format.closing_step { return none }

  expected = if step == closing_step { hash.short(body) } else { older_format.frame_crc(body) }
  if frame.load_be32(frame.size - 5) == expected { body } else { none }
}

// `torn` is what a slot holds once only the first `cut` bytes of a frame have been written over it.
pub proof fn a_cut_write_is_never_accepted(body: [u8], previous: [u8], cut: Size, torn: [u8]) {
  require previous.size == body.size + overhead, 0 < cut < previous.size

  claim if torn == wrap(body, previous)[..cut] + previous[cut..] { unwrap(torn) is none }
}
