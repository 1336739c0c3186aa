// The page that remembers how much of a log has been played. Numbers are big-endian:
//
//     count of commits (8) | low 32 bits of their hash (4) | zeros
//
// Each commit's hash goes on from all 64 bits of the one before, so a long log is no likelier to be
// mistaken than a short one. A commit is its number of changes (2) and then each of them:
//
//     page (2) | "=" | size (2) | contents, without the zeros at their end
//     page (2) | "+" | amount (8)
import ./change { Change }
import ./hash
import ./layout { Layout }
import ./older_format
import ./request

const mark_size = 12

// A page of zeros is the default Mark, which is that of a new log.
pub data Mark { count: Size = 0, hash: u64 = 0, older_crc: u32 = 0 }

pub type BadMark = too_small | named(page: Size) | no_room(limit: Size) | other_log(page: Size)

BadMark is Shown {
  fn text(self) -> LogLine {
    match self {
      :too_small => "the pages are too small for a mark, which takes 12 bytes"
      :named(page) => "page {page} is the mark, so the log can't change it"
      :no_room(limit) => "too many pages for one commit, which holds {limit} with the mark"
      :other_log(page) => "page {page} isn't the mark of the commits that this log begins with"
    }
  }
}

pub fn check_page(layout: Layout, page: Size) {
  request.check_exists(layout, page)
  if layout.page_size < mark_size { fail BadMark.too_small }
}

// Refuses a commit that the mark can't be added to.
pub fn check_commit(layout: Layout, page: Size, changes: [Change]) {
  if changes.any(change => change.page == page) { fail BadMark.named(page) }
  if changes.size >= layout.largest_commit() { fail BadMark.no_room(layout.largest_commit()) }
}

pub fn Mark.after(self, changes: [Change]) -> Mark {
  claim result.count == @count + 1

  var bytes = List<u8>()
  bytes.put_be16(u16(changes.size))
  for change in changes { put_change(edit bytes, change) }
  Mark {
    count: @count + 1,
    hash: hash.of(bytes, @hash),
    older_crc: older_format.log_crc(bytes, @older_crc),
  }
}

fn put_change(edit bytes: List<u8>, change: Change) {
  bytes.put_be16(u16(change.page))
  match change.action {
    :set(contents) => {
      size = if contents.find_last_where(byte => byte != 0) is some(last) { last + 1 } else { 0 }
      bytes.push('=')
      bytes.put_be16(u16(size))
      bytes.extend(contents[..size])
    }
    :add(amount) => {
      bytes.push('+')
      bytes.put_be64(amount)
    }
  }
}

spec fn page_bytes(layout: Layout, count: Size, short_hash: u32) -> [u8] {
  big_endian_bytes(count, 8)
    + big_endian_bytes(short_hash, 4)
    + repeated_byte(0, max(layout.page_size - 12, 0))
}

pub spec fn Mark.bytes(self, layout: Layout) -> [u8] { page_bytes(layout, @count, u32.wrap(@hash)) }

pub spec fn Mark.older_bytes(self, layout: Layout) -> [u8] {
  page_bytes(layout, @count, @older_crc)
}

pub fn Mark.contents(self, layout: Layout) -> List<u8> {
  claim result == @bytes(layout)

  page_contents(layout, @count, u32.wrap(@hash))
}

// Whether a page holds this mark, as this build or an older one would have written it.
pub fn Mark.is_in(self, layout: Layout, held: [u8]) -> Bool {
  claim result == (held == @bytes(layout) or held == @older_bytes(layout))

  held == @contents(layout) or held == page_contents(layout, @count, @older_crc)
}

fn page_contents(layout: Layout, count: Size, short_hash: u32) -> List<u8> {
  require layout.page_size >= mark_size
  claim result == page_bytes(layout, count, short_hash)

  var contents = List<u8>()
  contents.put_be64(u64(count))
  contents.put_be32(short_hash)
  contents.grow_to(layout.page_size, 0)
  contents
}
