// Works out where the engine had got to, from nothing but the chip's slots. It writes nothing.
import ./chip { Chip }
import ./counters { Counters }
import ./layout { Layout }
import ./older_format
import ./record { Entry, Page, Record }
import ./soundness { all_fit, held, is_same_commit, keeps, records_on }

part proofs/recovery

// `stranded` is the latest commit's pages that are in the journal, but not yet in their own slots.
pub data State { counters: Counters, stranded: List<Page> }

pub type JournalLost {}

JournalLost is Shown {
  fn text(self) -> LogLine { "the journal is too damaged to say where the pages are" }
}

pub fn recover(layout: Layout, chip: Chip) -> State {
  require chip.slots.size == layout.slot_count()

  // Whatever bytes the slots hold.
  claim never panics
  claim terminates
  claim if succeeds { result.counters.layout == layout }

  // However many slots are damaged, it never goes back to before a commit that has a page whole in
  // any slot.
  claim if succeeds { has_no_page_ahead(records_on(layout, chip), result.counters) }

  records = chip.slots.map(slot => record.decode(layout, slot.bytes))

  // Moves whose notes are damaged can come on either side of a commit whose entries are. Those
  // before it are needed to find its pages' slots, and its own are only due once it's been found.
  noted = with_lost_moves(records, read_journal(layout, records))
  state = with_lost_moves(records, with_lost_commit(records, noted))

  // Such a page is all that's left of a commit, so the other pages could be out of date.
  if records.any(found => found is :page(_, version) and version > state.counters.writes) {
    fail JournalLost {}
  }

  state
}

// For a chip that `recover` refuses: the counters that its last commit started from, if that commit
// is all that's lost. One of its entries has to be left to say so, since pages alone can't tell one
// commit from several.
pub fn before_last_commit(layout: Layout, chip: Chip) -> Counters {
  require chip.slots.size == layout.slot_count()
  claim never panics
  claim terminates
  claim if succeeds { result.layout == layout }
  claim if succeeds { is_one_commit_behind(records_on(layout, chip), result) }

  records = chip.slots.map(slot => record.decode(layout, slot.bytes))
  before = newest_counters(records) else fail JournalLost {}
  newest_version = records.filter_map(version_in).max() else fail JournalLost {}
  is_last = records.any(found => {
    found is :entry(entry)
      and entry.before == before
      and before.writes + entry.size == newest_version
  })

  if not is_last { fail JournalLost {} }
  before
}

fn with_lost_moves(records: [Record], take state: State) -> State {
  proved require all_fit(records, state.counters.layout)
  claim never panics
  claim terminates
  claim result.counters.layout == old state.counters.layout
  claim if not has_moved_unnoted(records, old state) { result == old state }

  while has_moved_unnoted(records, state) {
    decreases state.counters.moves_due()
    invariant state.counters.layout == old state.counters.layout

    state.counters = state.counters.after_move()
  }

  state
}

fn with_lost_commit(records: [Record], take state: State) -> State {
  proved require all_fit(records, state.counters.layout)
  claim never panics
  claim terminates
  claim if succeeds { result.counters.layout == state.counters.layout }
  claim if has_no_page_ahead(records, state.counters) { succeeds and result == state }

  counters = state.counters

  // A damaged entry looks just like a torn one. But pages only reach their own slots after their
  // entries are whole, so pages that are ahead of the journal give the damage away.
  ahead = versions_ahead(records, counters)
  if ahead.is_empty() { return state }

  // They can stand in for their entries, if they're of the next commit and the journal still has
  // the rest of it.
  size = ahead[0] - counters.writes
  is_next_commit = counters.moves_due() == 0
    and size <= counters.layout.largest_commit()
    and ahead.all(version => version == ahead[0])
  if not is_next_commit { fail JournalLost {} }

  entries = surviving_entries(records, counters, size)
  found = committed(records, counters, size, entries.filter_map(entry => entry?.page))
  if ahead.size + found.stranded.size != size { fail JournalLost {} }

  // An abandoned commit's entry may be left in a slot that the gap has passed, so one that fills in
  // for a page has to be shown to belong.
  if not found.stranded.is_empty() and not has_its_commit_hash(records, counters, entries) {
    fail JournalLost {}
  }

  found
}

// A commit's entries in order, with none for each that's lost.
fn surviving_entries(records: [Record], before: Counters, size: Size) -> List<Entry?> {
  proved require all_fit(records, before.layout) and size <= before.layout.largest_commit()
  claim result.size == size and all_entries_fit(result, before.layout)

  List.filled_by(size, index => {
    :entry(entry) = records[before.journal_slot(before.sequence() + index)] else return none
    if entry.before == before and entry.size == size { entry } else { none }
  })
}

// Whether these entries, and the pages that stand in for the lost ones, add up to the commit that
// the entries name. Only the journal had a commit's order, so if several entries are lost, their
// pages are taken in the order of their numbers.
fn has_its_commit_hash(records: [Record], before: Counters, entries: [Entry?]) -> Bool {
  proved require all_fit(records, before.layout)
    and all_entries_fit(entries, before.layout)
    and entries.size <= before.layout.largest_commit()
  claim never panics
  claim terminates

  entered = Set.of(entries.filter_map(entry => entry?.page.number))
  var stand_ins = List<Page>()
  for number in reverse 0..before.layout.pages {
    invariant every page in stand_ins { page.fits(before.layout) }

    :page(page, version) = records[before.page_slot(number)] else continue
    if version > before.writes and not entered.has(number) { stand_ins.push(page) }
  }

  var pages = List<Page>()
  for entry in entries {
    invariant every page in stand_ins { page.fits(before.layout) }
    invariant every page in pages { page.fits(before.layout) }

    pages.push(entry?.page else stand_ins.pop() else return false)
  }

  hashes = [record.commit_hash_of(pages), older_format.commit_crc(record.commit_bytes(pages))]
  hashes.any(found => entries.all(entry => entry is none or entry?.commit_hash == found))
}

fn versions_ahead(records: [Record], counters: Counters) -> List<Size> {
  proved require all_fit(records, counters.layout)
  claim every version in result { counters.writes < version < record.count_limit }
  claim if has_no_page_ahead(records, counters) { result.is_empty() }

  var versions = List<Size>()
  for number in 0..counters.layout.pages {
    if records[counters.page_slot(number)] is :page(_, version) and version > counters.writes {
      versions.push(version)
    }
  }

  versions
}

// If a move's note is damaged, the journal points to the page's old slot, and the page is in what
// it takes for the gap. No commit begins while a move is due, so that copy can't be out of date.
// It's needed if a later commit has written it, or if the next move has reused the old slot and the
// page isn't stranded.
fn has_moved_unnoted(records: [Record], state: State) -> Bool {
  rotation = state.counters.rotation
  :page(moved, version) = records[rotation.gap] else return false
  if state.counters.moves_due() == 0 or rotation.place_in(rotation.neighbor()) != moved.number {
    return false
  }

  is_in_old_slot = records[rotation.neighbor()] is :page(left, _) and left.number == moved.number
  is_stranded = state.stranded.any(page => page.number == moved.number)
  version > state.counters.writes or not (is_in_old_slot or is_stranded)
}

fn read_journal(layout: Layout, records: [Record]) -> State {
  proved require all_fit(records, layout)
  claim never panics
  claim terminates
  claim if succeeds { result.counters.layout == layout }

  newest = newest_counters(records) else fail JournalLost {}
  pages = whole_commit(records, newest) else return State { counters: newest, stranded: [] }
  committed(records, newest, pages.size, pages)
}

// The journal has no fixed address, so it's found by looking in every slot. Counters only go in
// the journal once all that came before them is in its own slot, so the newest can be trusted.
fn newest_counters(records: [Record]) -> Counters? {
  claim never panics
  claim terminates
  claim if result is some(newest) {
    any found in records { counters_in(found) == newest }
  }

  claim every found in records {
    if counters_in(found) is some(other) {
      result is some(newest) and other.sequence() <= newest.sequence()
    }
  }

  records.filter_map(counters_in).max_by(counters => counters.sequence())
}

// The state after a commit of this size, of which the journal has these pages.
fn committed(records: [Record], before: Counters, size: Size, pages: [Page]) -> State {
  proved require all_fit(records, before.layout)
    and every page in pages { page.fits(before.layout) }
  claim result.counters.layout == before.layout and result.counters.moves == before.moves
  claim result.counters.writes == before.writes + size and are_stranded(records, pages, result)

  counters = before.after_commit(size)
  stranded = pages.filter(page => {
    records[counters.page_slot(page.number)] != :page(page, counters.writes)
  })

  State { counters, stranded }
}

fn counters_in(found: Record) -> Counters? {
  match found {
    :entry(entry) => entry.before
    :moved(counters) => counters
    :blank | :page(_, _) => none
  }
}

fn version_in(found: Record) -> Size? {
  if found is :page(_, version) { version } else { none }
}

// The commit that started from these counters, unless any of its entries is missing.
fn whole_commit(records: [Record], before: Counters) -> List<Page>? {
  proved require all_fit(records, before.layout)
  claim never panics
  claim terminates
  claim (result is not none) == is_whole(records, before)
  claim if result is some(pages) {
    are_entries(records, before, pages) and every page in pages { page.fits(before.layout) }
  }

  :entry(first) = records[before.journal_slot(before.sequence())] else return none
  var pages = List<Page>()
  for index in 0..first.size {
    invariant pages.size == index and every page in pages { page.fits(before.layout) }
    invariant every at in before.sequence()..before.sequence() + index {
      held(records, before.journal_slot(at)) is :entry(entry)
        and entry.before == before
        and is_same_commit(entry, first)
        and entry.page == pages[at - before.sequence()]
    }

    :entry(entry) = records[before.journal_slot(before.sequence() + index)] else return none
    if entry.before != before
        or entry.size != first.size
        or entry.commit_hash != first.commit_hash {
      return none
    }

    pages.push(entry.page)
  }

  pages
}
