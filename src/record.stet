// What a slot holds, and its bytes. A record is a kind (1 byte) and then these fields, big-endian
// and padded with zeros to fill the slot:
//
//     0 blank
//     1 page   version (8), page (2), contents
//     2 entry  counters (20), commit size (2), commit hash (4), page (2), contents
//     3 moved  counters (20)
//
// The counters are start (2), gap (2), writes (8) and moves (8).
import cursor { Cursor }
import ./counters { Counters }
import ./frame
import ./hash
import ./layout { Layout }

pub data Page { number: Size, contents: List<u8> }

// One page of a commit, in the journal. `before` is the counters that the commit started from.
// Every entry of a commit has the same `size` and `commit_hash`.
pub data Entry { before: Counters, size: Size, commit_hash: u32, page: Page }

pub type Record =
  | blank
  | page(Page, version: Size)  // The version is the count of writes once its commit was made.
  | entry(Entry)
  | moved(Counters)  // The journal's note that the gap has moved.

type Malformed {}

// An entry is the longest record.
const entry_header_size = 29

pub fn slot_size(layout: Layout) -> Size { frame.overhead + entry_header_size + layout.page_size }

// The largest chip wears out before 2^46 writes, so a count that's far above that is false.
pub const count_limit = 1 << 48

pub spec fn Page.fits(self, layout: Layout) -> Bool {
  @number < layout.pages and @contents.size == layout.page_size
}

// Whether this record makes sense on a chip with this layout.
pub spec fn Record.fits(self, layout: Layout) -> Bool {
  match self {
    :blank => true
    :page(page, version) => page.fits(layout) and version < count_limit
    :entry(entry) => entry.before.layout == layout
      and entry.before.writes < count_limit
      and entry.before.moves_due() == 0
      and 1 <= entry.size <= layout.largest_commit()
      and entry.page.fits(layout)
    :moved(counters) => counters.layout == layout and counters.writes < count_limit
  }
}

spec fn page_bytes(page: Page) -> [u8] { big_endian_bytes(page.number, 2) + page.contents }

spec fn counters_bytes(counters: Counters) -> [u8] {
  big_endian_bytes(counters.rotation.start, 2)
    + big_endian_bytes(counters.rotation.gap, 2)
    + big_endian_bytes(counters.writes, 8)
    + big_endian_bytes(counters.moves, 8)
}

spec fn record_bytes(record: Record) -> [u8] {
  match record {
    :blank => [0]
    :page(page, version) => [1] + big_endian_bytes(version, 8) + page_bytes(page)
    :entry(entry) => [2]
      + counters_bytes(entry.before)
      + big_endian_bytes(entry.size, 2)
      + big_endian_bytes(entry.commit_hash, 4)
      + page_bytes(entry.page)
    :moved(counters) => [3] + counters_bytes(counters)
  }
}

// The bytes that put this record in a slot that now holds `previous`.
pub fn Record.encode(self, previous: [u8]) -> List<u8> {
  claim result.size == previous.size
    and not frame.bookends_agree(result[0], previous[previous.size - 1])
  claim every layout: Layout {
    if @fits(layout) { decode(layout, result) == self }
  }

  var body = List<u8>()
  body.reserve(previous.size)
  put_record(edit body, self)
  body.grow_to(previous.size - frame.overhead, 0)
  frame.wrap(body, previous)
}

fn put_record(edit body: List<u8>, record: Record) {
  claim body == old body + record_bytes(record)

  match record {
    :blank => body.push(0)
    :page(page, version) => {
      body.push(1)
      body.put_be64(u64(version))
      put_page(edit body, page)
    }
    :entry(entry) => {
      body.push(2)
      put_counters(edit body, entry.before)
      body.put_be16(u16(entry.size))
      body.put_be32(entry.commit_hash)
      put_page(edit body, entry.page)
    }
    :moved(counters) => {
      body.push(3)
      put_counters(edit body, counters)
    }
  }
}

// Tells a commit's entries from those that an abandoned one left in the same positions.
pub fn commit_hash_of(pages: [Page]) -> u32 { hash.short(commit_bytes(pages)) }

pub fn commit_bytes(pages: [Page]) -> List<u8> {
  var bytes = List<u8>()
  for page in pages { put_page(edit bytes, page) }
  bytes
}

fn put_page(edit body: List<u8>, page: Page) {
  claim body == old body + page_bytes(page)

  body.put_be16(u16(page.number))
  body.extend(page.contents)
}

fn put_counters(edit body: List<u8>, counters: Counters) {
  claim body == old body + counters_bytes(counters)

  body.put_be16(u16(counters.rotation.start))
  body.put_be16(u16(counters.rotation.gap))
  body.put_be64(u64(counters.writes))
  body.put_be64(u64(counters.moves))
}

// A slot that's torn, damaged or makes no sense for this layout reads as blank.
pub fn decode(layout: Layout, slot: [u8]) -> Record {
  claim never panics
  claim terminates
  claim result.fits(layout)
  claim if frame.unwrap(slot) is none { result is :blank }
  claim every record: Record {
    if record.fits(layout)
        and frame.unwrap(slot) is some(body)
        and body.starts_with(record_bytes(record)) {
      result == record
    }
  }

  body = frame.unwrap(slot) else return :blank
  var input = cursor.new(body)
  read_record(edit input, layout) catch _ { :blank }
}

fn read_record(edit input: Cursor, layout: Layout) -> Record {
  claim if succeeds { result.fits(layout) }
  claim every record: Record {
    if record.fits(layout) and (old input.rest).starts_with(record_bytes(record)) {
      succeeds and result == record
    }
  }

  match input.u8() {
    1 => {
      version = read_count(edit input)
      :page(read_page(edit input, layout), version)
    }
    2 => {
      before = read_counters(edit input, layout)
      size = input.be16()
      if before.moves_due() > 0 or not (1 <= size <= layout.largest_commit()) { fail Malformed {} }
      commit_hash = input.be32()
      :entry(Entry { before, size, commit_hash, page: read_page(edit input, layout) })
    }
    3 => :moved(read_counters(edit input, layout))
    else => :blank
  }
}

fn read_page(edit input: Cursor, layout: Layout) -> Page {
  claim if succeeds { result.fits(layout) }
  claim every page: Page {
    if page.fits(layout) and (old input.rest).starts_with(page_bytes(page)) {
      succeeds and result == page
    }
  }

  number = input.be16()
  if number >= layout.pages { fail Malformed {} }
  Page { number, contents: input.bytes(layout.page_size) }
}

fn read_counters(edit input: Cursor, layout: Layout) -> Counters {
  claim if succeeds { result.layout == layout and result.writes < count_limit }
  claim every counters: Counters {
    if counters.layout == layout
        and counters.writes < count_limit
        and (old input.rest).starts_with(counters_bytes(counters)) {
      succeeds and result == counters and old input.rest == counters_bytes(counters) + input.rest
    }
  }

  start = input.be16()
  gap = input.be16()
  writes = read_count(edit input)
  moves = read_count(edit input)
  Counters.of(layout, start, gap, writes, moves) else fail Malformed {}
}

fn read_count(edit input: Cursor) -> Size {
  count = input.be64()
  if count >= count_limit { fail Malformed {} }
  Size(count)
}
