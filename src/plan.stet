// Which slots to write, and in what order, so that the power may be cut anywhere among them.
//
// A commit writes its pages to the journal, and then to their own slots. It has happened once all
// of its entries are whole. A move copies the neighbor into the gap, and then notes the new
// counters in the journal. It has happened once that note is whole, and until then the neighbor is
// untouched.
import crc
import ./counters { Counters }
import ./record { Entry, Page, Record }

pub type Source =
  | record(Record)
  | page_in(slot: Size, page: Size)  // That page's record, as it is when its turn comes.

pub data Write { slot: Size, source: Source }

// A batch's writes may land in any order, but all of them have to before the next batch begins.
// `counters` is what they are once every batch has been written.
pub type Plan { pub readonly batches: List<List<Write>>, pub readonly counters: Counters }

pub fn Plan.new(counters: Counters) -> Plan { Plan { batches: [], counters } }

pub fn Plan.commit(edit self, pages: [Page]) {
  require @counters.moves_due() == 0 and 0 < pages.size <= @counters.layout.largest_commit()
  claim @counters.layout == old @counters.layout
  claim @counters.writes == old @counters.writes + pages.size
  claim @counters.moves == @counters.writes / @counters.layout.gap_every

  @batches.push(journal_writes(@counters, pages))
  @counters = @counters.after_commit(pages.size)
  @finish(pages)
}

// Does what's left of the latest commit once it's in the journal: writes these pages of it to their
// own slots, and makes each move that's due.
pub fn Plan.finish(edit self, pages: [Page]) {
  claim @counters.layout == old @counters.layout and @counters.writes == old @counters.writes
  claim @counters.moves == @counters.writes / @counters.layout.gap_every

  if not pages.is_empty() { @batches.push(home_writes(@counters, pages)) }
  while @counters.moves_due() > 0 {
    if gap_copy(@counters) is some(write) { @batches.push([write]) }
    @batches.push([move_note(@counters)])
    @counters = @counters.after_move()
  }
}

// Whether a cut that tears this slot leaves all that a restart needs: every page, and the journal's
// latest commit or note.
spec fn is_safe_to_tear(counters: Counters, slot: Int) -> Bool {
  latest = counters.sequence()
  spares_pages = every page in 0..counters.layout.pages { slot != counters.page_slot(page) }
  spares_pages and every earlier in max(latest - counters.layout.largest_commit(), 0)..latest {
    slot != counters.journal_slot(earlier)
  }
}

fn journal_writes(before: Counters, pages: [Page]) -> List<Write> {
  require pages.size <= before.layout.largest_commit()
  claim result.size == pages.size
  claim every write in result { is_safe_to_tear(before, write.slot) }

  digest = digest_of(pages)
  List.filled_by(pages.size, index => Write {
    slot: before.journal_slot(before.sequence() + index),
    source: :record(:entry(Entry { before, size: pages.size, digest, page: pages[index] })),
  })
}

// Tells a commit's entries from those that an abandoned one left in the same positions.
fn digest_of(pages: [Page]) -> u32 {
  var bytes = List<u8>()
  for page in pages { record.put_page(edit bytes, page) }
  crc.crc32c(0, bytes)
}

fn home_writes(counters: Counters, pages: [Page]) -> List<Write> {
  pages.map(page => Write {
    slot: counters.page_slot(page.number),
    source: :record(:page(page, counters.writes)),
  })
}

// Returns none if the neighbor belongs to the journal, whose records the note will make obsolete.
fn gap_copy(before: Counters) -> Write? {
  require before.moves_due() > 0
  claim if result is some(write) { is_safe_to_tear(before, write.slot) }

  // Each page either stays where it is, or is copied from its old slot to its new one.
  claim every page in 0..before.layout.pages {
    from = before.page_slot(page)
    to = before.after_move().page_slot(page)
    from == to or result == Write { slot: to, source: :page_in(from, page) }
  }

  neighbor = before.rotation.neighbor()
  place = before.rotation.place_in(neighbor) else panic("the gap is never its own neighbor")
  if place >= before.layout.pages { return none }
  Write { slot: before.rotation.gap, source: :page_in(neighbor, place) }
}

fn move_note(before: Counters) -> Write {
  require before.moves_due() > 0
  claim is_safe_to_tear(before, result.slot)

  // It doesn't land on the copy that was just made, either.
  claim every page in 0..before.layout.pages { result.slot != before.after_move().page_slot(page) }

  after = before.after_move()
  Write { slot: after.journal_slot(before.sequence()), source: :record(:moved(after)) }
}
