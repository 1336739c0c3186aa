// What the engine's tests share.
import crc
import sha256
import ./factory
import ./hash
import ./layout { Layout }
import ./record { Page }
import ./store { Store }

pub fn new_store(layout: Layout, endurance: Int = 1_000_000) -> Store {
  Store.mount(layout, factory.format(layout, endurance))
}

pub fn commit(edit engine: Store, pages: [Page]) {
  engine.commit(pages, (_, _) => {})
}

// What the engine makes of its chip when the power comes back.
pub fn restarted(engine: Store) -> Store {
  var chip = copy engine.chip
  chip.cut_power_after(none)
  Store.mount(engine.layout(), chip)
}

pub fn page(number: Size, contents: [u8]) -> Page { Page { number, contents } }

pub fn contents(engine: Store) -> List<List<u8>> {
  var all = List<List<u8>>()
  for number in 0..engine.layout().pages { all.push(engine.read(number)) }
  all
}

// The plain model of a commit.
pub fn applied(take model: List<List<u8>>, pages: [Page]) -> List<List<u8>> {
  for written in pages { model[written.number] = written.contents }
  model
}

// A generated chip, small enough that the gap laps it within a few commits.
pub data Shape { pages: Int, journal: Int, gap_every: Int }
  where 1 <= pages <= 4 and 4 <= journal <= 13 and 1 <= gap_every <= 4

pub fn Shape.layout(self) -> Layout {
  Layout { pages: @pages, page_size: 2, journal: @journal, gap_every: @gap_every }
}

// A generated commit, which fits any layout with two bytes to a page.
pub data RandomCommit { first: u8, size: u8, value: u8 }

pub fn RandomCommit.pages(self, layout: Layout) -> List<Page> {
  size = 1 + Int(@size) % min(layout.largest_commit(), layout.pages)
  List.filled_by(size, index => page((Int(@first) + index) % layout.pages, [@value, u8(index)]))
}

// The checksums that a user's records may carry.
pub type Seal =
  | crc32
  | crc32_high_first
  | crc32c
  | crc64
  | modbus
  | mpeg
  | sum
  | xor
  | sha256
  | engine

const modbus = crc.Crc.of(0xa001)
const mpeg = crc.HighCrc.of(0x04c1_1db7, 32)

// The record, and then its checksum in at most 8 bytes.
pub fn Seal.after(self, record: [u8]) -> List<u8> {
  var bytes = copy record
  match self {
    :crc32 => bytes.put_le32(crc.crc32(0, record))
    :crc32_high_first => bytes.put_be32(crc.crc32(0, record))
    :crc32c => bytes.put_le32(crc.crc32c(0, record))
    :crc64 => bytes.put_le64(crc.crc64(0, record))
    :modbus => bytes.put_le16(u16.wrap(modbus.update_raw(0xffff, record)))
    :mpeg => bytes.put_be32(mpeg.update_raw(0xffff_ffff, record))
    :sum => bytes.push(u8.wrap(-record.sum(byte => Int(byte))))
    :xor => {
      var parity: u8 = 0
      for byte in record { parity ^= byte }
      bytes.push(parity)
    }
    :sha256 => bytes.extend(sha256.sha256(record)[..8])
    :engine => bytes.put_be32(hash.short(record))
  }

  bytes
}
