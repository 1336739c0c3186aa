// What goes around a slot's contents to show that they were written whole:
//
//     mark (1 byte) | body | CRC-32 of the body (4) | the same mark (1)
//
// Each write picks a mark that differs from the slot's last byte. So a write that's cut at any byte
// leaves two marks that disagree, even if the data was chosen to fool the checksum. The checksum is
// for damage, and for a disk that saves a file's bytes out of order.
import crc

pub const overhead = 6

// Frames `body` for a slot that now holds `previous`.
pub fn wrap(body: [u8], previous: [u8]) -> List<u8> {
  require previous.size == body.size + overhead
  claim result.size == previous.size
  claim result[0] != previous[previous.size - 1]
  claim unwrap(result) is some(found) and found == body

  mark = previous[previous.size - 1] +% 1
  var frame: List<u8> = [mark]
  frame.extend(body)
  frame.put_be32(crc.crc32(0, body))
  frame.push(mark)
  frame
}

// Returns none if the slot is torn or damaged.
pub fn unwrap(frame: [u8]) -> [u8]? {
  if frame.size < overhead or frame[0] != frame[frame.size - 1] { return none }
  body = frame[1..frame.size - 5]
  if frame.load_be32(frame.size - 5) == crc.crc32(0, body) { body } else { none }
}

// `torn` is what a slot holds once only the first `cut` bytes of a frame have been written over it.
pub proof fn a_cut_write_is_never_accepted(body: [u8], previous: [u8], cut: Size, torn: [u8]) {
  require previous.size == body.size + overhead, 0 < cut < previous.size

  claim if torn == wrap(body, previous)[..cut] + previous[cut..] { unwrap(torn) is none }
}
