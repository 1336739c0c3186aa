// What it means for a chip to keep its pages, wherever the power was cut. This is the invariant
// that formatting sets up, each slot write preserves and a restart relies on. None of it runs.
//
// `records` is what the slots decode to, and `model` is a plain list of the pages' contents.
import ./chip { Chip }
import ./counters { Counters }
import ./layout { Layout }
import ./record { Entry, Page, Record }
import ./recovery { State }

pub spec fn keeps(records: [Record], state: State, model: [[u8]]) -> Bool {
  opaque
  counters = state.counters
  all_fit(records, counters.layout)
    and model.size == counters.layout.pages
    and journal_ends_at(records, counters, model)
    and has_nothing_newer(records, counters)
    and has_every_page(records, state, model)
    and can_finish(records, state, model)
}

pub spec fn is_sound(records: [Record], state: State) -> Bool {
  keeps(records, state, contents_of(records, state))
}

// What each page is taken to be, or nothing for one that's damaged.
pub spec fn contents_of(records: [Record], state: State) -> [[u8]] {
  opaque

  claim result.size == state.counters.layout.pages
  claim every number in 0..result.size { result[number] == page_of(records, state, number) }

  range_list(0, state.counters.layout.pages).map(number => page_of(records, state, number))
}

pub spec fn page_of(records: [Record], state: State, number: Int) -> [u8] {
  if not (0 <= number < state.counters.layout.pages) { return [] }
  if state.stranded.first_where(page => page.number == number) is some(page) {
    return page.contents
  }

  if held(records, state.counters.page_slot(number)) is :page(page, _) { page.contents } else { [] }
}

pub proof fn there_is_one_model(records: [Record], state: State, model: [[u8]]) {
  require keeps(records, state, model)

  claim contents_of(records, state) == model and is_sound(records, state)
  claim every contents in model { contents.size == state.counters.layout.page_size }

  prove every number in 0..model.size {
    page_of(records, state, number) == model[number]
      and model[number].size == state.counters.layout.page_size
  }
}

pub spec fn zeros(layout: Layout) -> [[u8]] {
  claim result.size == layout.pages
  claim every contents in result { contents == repeated_byte(0, layout.page_size) }

  range_list(0, layout.pages).map(_ => repeated_byte(0, layout.page_size))
}

pub spec fn all_fit(records: [Record], layout: Layout) -> Bool {
  records.size == layout.slot_count() and every found in records { found.fits(layout) }
}

// The journal's latest record is a note of these counters, or ends the commit that led to them.
pub spec fn journal_ends_at(records: [Record], counters: Counters, model: [[u8]]) -> Bool {
  match latest(records, counters) {
    :moved(noted) => noted == counters
    :entry(last) => leads_to(last.before, last.size, counters)
      and every sequence in last.before.sequence()..counters.sequence() {
        held(records, counters.journal_slot(sequence)) is :entry(entry)
          and is_same_commit(entry, last)
          and agrees(entry.page, model)
      }
    :blank | :page(_, _) => false
  }
}

pub spec fn has_nothing_newer(records: [Record], counters: Counters) -> Bool {
  every slot in 0..records.size {
    is_harmless(records[slot], slot, counters, latest_size(records, counters))
  }
}

// Whether a restart would pass over this record. An abandoned commit may have left entries, but
// never its last one.
pub spec fn is_harmless(found: Record, slot: Int, counters: Counters, latest_size: Int) -> Bool {
  match found {
    :blank => true
    :page(_, version) => version <= counters.writes
    :moved(noted) => is_no_later(noted, counters, latest_size)
    :entry(entry) => if entry.before == counters {
      1 <= entry.size <= counters.layout.largest_commit()
        and slot != counters.journal_slot(counters.sequence() + entry.size - 1)
    } else {
      is_no_later(entry.before, counters, latest_size)
    }
  }
}

pub spec fn has_every_page(records: [Record], state: State, model: [[u8]]) -> Bool {
  every number in 0..state.counters.layout.pages {
    has_page(records, state.counters.page_slot(number), number, model)
      or any page in state.stranded { page.number == number }
  }
}

// Each stranded page is in the latest commit's entries, and no other commit has begun.
pub spec fn can_finish(records: [Record], state: State, model: [[u8]]) -> Bool {
  counters = state.counters
  are_entered = every page in state.stranded {
    page.fits(counters.layout) and agrees(page, model) and is_entered(records, counters, page)
  }

  are_entered
    and (state.stranded.is_empty() or every slot in 0..records.size {
      not (records[slot] is :entry(entry) and entry.before == counters)
    })
}

pub spec fn is_entered(records: [Record], counters: Counters, page: Page) -> Bool {
  end = counters.sequence()
  any sequence in max(end - latest_size(records, counters), 0)..end {
    held(records, counters.journal_slot(sequence)) is :entry(entry) and entry.page == page
  }
}

// A new chip has a note in every position, so it has a latest one too.
pub spec fn latest_slot(counters: Counters) -> Int {
  end = counters.sequence()
  counters.journal_slot(if end == 0 { counters.layout.journal - 1 } else { end - 1 })
}

pub spec fn latest(records: [Record], counters: Counters) -> Record {
  held(records, latest_slot(counters))
}

// How many entries the journal ends with.
pub spec fn latest_size(records: [Record], counters: Counters) -> Int {
  if latest(records, counters) is :entry(last) { last.size } else { 0 }
}

pub spec fn leads_to(before: Counters, size: Int, after: Counters) -> Bool {
  before.moves_due() == 0
    and 1 <= size <= before.layout.largest_commit()
    and after.layout == before.layout
    and after.rotation == before.rotation
    and after.moves == before.moves
    and after.writes == before.writes + size
}

pub spec fn is_no_later(found: Counters, counters: Counters, latest_size: Int) -> Bool {
  found.layout == counters.layout
    and found.moves <= counters.moves
    and found.writes <= counters.writes - latest_size
}

pub spec fn is_same_commit(entry: Entry, other: Entry) -> Bool {
  entry.before == other.before
    and entry.size == other.size
    and entry.commit_hash == other.commit_hash
}

pub spec fn has_page(records: [Record], slot: Int, number: Int, model: [[u8]]) -> Bool {
  held(records, slot) is :page(page, _) and page.number == number and agrees(page, model)
}

pub spec fn agrees(page: Page, model: [[u8]]) -> Bool {
  page.number < model.size and page.contents == model[page.number]
}

pub spec fn held(records: [Record], slot: Int) -> Record {
  if 0 <= slot < records.size { records[slot] } else { :blank }
}

pub spec fn records_on(layout: Layout, chip: Chip) -> [Record] {
  opaque

  claim result.size == chip.slots.size
  claim every slot in 0..result.size {
    result[slot] == record.decode(layout, chip.slots[slot].bytes)
  }

  chip.slots.map(slot => record.decode(layout, slot.bytes))
}
