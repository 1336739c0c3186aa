// All that's kept so that older builds' chips and marks still work. Their format has a CRC in each
// of the three places where today's has the hash. It's still read, but never written.
//
//     a slot's frame   `frame.unwrap` knows one by its bookends, and checks it with `frame_crc`
//     a commit's hash  `has_its_commit_hash`, in recovery.stet, tries `commit_crc` too
//     a log's mark     a Mark also keeps the `log_crc`, and `Mark.is_in` accepts either
//
// Each test of these has "older build" in its title.
import crc

// An older frame's two bookends are the same byte.
pub const closing_step = 0

pub fn frame_crc(body: [u8]) -> u32 { crc.crc32(0, body) }

// A cut may have left an older build's commit in the journal. Its bytes are `record.commit_bytes`.
pub fn commit_crc(bytes: [u8]) -> u32 { crc.crc32c(0, bytes) }

// Goes on from the `previous` commits of a log to the next one, whose bytes are as in mark.stet.
pub fn log_crc(bytes: [u8], previous: u32) -> u32 { crc.crc32c(previous, bytes) }
