part of recovery

spec fn has_no_page_ahead(records: [Record], counters: Counters) -> Bool {
  every found in records {
    not (found is :page(_, version) and version > counters.writes)
  }
}

// Whether a commit started from these counters, and no slot has a page of a later one.
spec fn is_one_commit_behind(records: [Record], before: Counters) -> Bool {
  any found in records {
    found is :entry(entry) and entry.before == before and every other in records {
      not (other is :page(_, version) and version > before.writes + entry.size)
    }
  }
}

spec fn all_entries_fit(entries: [Entry?], layout: Layout) -> Bool {
  every found in entries {
    if found is some(entry) { entry.page.fits(layout) }
  }
}

spec fn is_whole(records: [Record], before: Counters) -> Bool {
  start = before.sequence()
  held(records, before.journal_slot(start)) is :entry(first)
    and every sequence in start..start + first.size {
      held(records, before.journal_slot(sequence)) is :entry(entry)
        and entry.before == before
        and is_same_commit(entry, first)
    }
}

spec fn are_entries(records: [Record], before: Counters, pages: [Page]) -> Bool {
  start = before.sequence()
  held(records, before.journal_slot(start)) is :entry(first)
    and first.before == before
    and pages.size == first.size
    and every sequence in start..start + pages.size {
      held(records, before.journal_slot(sequence)) is :entry(entry)
        and entry.page == pages[sequence - start]
    }
}

// Either a note or an abandoned entry has the counters themselves, or the journal ends with a
// commit.
proof fn the_journal_is_read_exactly(records: [Record], state: State, model: [[u8]]) {
  spec (counters, layout) = (state.counters, state.counters.layout)

  require keeps(records, state, model)

  claim read_journal(layout, records) succeeds
  claim read_journal(layout, records).counters == counters
    and keeps(records, read_journal(layout, records), model)

  if newest_counters(records) is some(newest) {
    if newest == counters {
      prove not is_whole(records, counters)
      prove state.stranded.is_empty()
    } else {
      prove soundness.latest(records, counters) is :entry(last) and last.before == newest
      the_latest_commit_is_whole(records, newest, counters, model)
      if whole_commit(records, newest) is some(pages) {
        the_stranded_pages_are_found(
          records,
          state,
          model,
          pages,
          committed(records, newest, pages.size, pages),
        )
      }
    }
  }
}

proof fn the_latest_commit_is_whole(
  records: [Record],
  before: Counters,
  counters: Counters,
  model: [[u8]],
) {
  require all_fit(records, counters.layout) and soundness.journal_ends_at(records, counters, model)
  require soundness.latest(records, counters) is :entry(last) and last.before == before

  claim whole_commit(records, before) is some(pages)
    and soundness.leads_to(before, pages.size, counters)
    and are_latest_pages(records, counters, pages, model)

  spec (start, end) = (before.sequence(), counters.sequence())
  prove soundness.leads_to(before, end - start, counters)
    and soundness.latest_size(records, counters) == end - start
  prove every sequence in start..end {
    before.journal_slot(sequence) == counters.journal_slot(sequence)
  }

  prove held(records, before.journal_slot(start)) is :entry(first) and first.size == end - start
  prove is_whole(records, before)
  if whole_commit(records, before) is some(pages) {
    prove pages.size == end - start
    prove every index in 0..pages.size {
      soundness.agrees(pages[index], model)
        and soundness.is_entered(records, counters, pages[index])
    }
  }
}

spec fn are_latest_pages(
  records: [Record],
  counters: Counters,
  pages: [Page],
  model: [[u8]],
) -> Bool {
  are_entered = every page in pages {
    page.fits(counters.layout)
      and soundness.agrees(page, model)
      and soundness.is_entered(records, counters, page)
  }

  are_entered and every page: Page {
    if soundness.is_entered(records, counters, page) { pages.has(page) }
  }
}

proof fn the_stranded_pages_are_found(
  records: [Record],
  state: State,
  model: [[u8]],
  pages: [Page],
  found: State,
) {
  spec counters = state.counters

  require keeps(records, state, model) and are_latest_pages(records, counters, pages, model)
  require every other in records { counters_in(other) != counters }
  require found.counters == counters and are_stranded(records, pages, found)

  claim keeps(records, found, model)

  prove every page in state.stranded { pages.has(page) }
  prove soundness.has_every_page(records, found, model)
}

spec fn are_stranded(records: [Record], pages: [Page], state: State) -> Bool {
  (every page in state.stranded { pages.has(page) }) and every page in pages {
    page.fits(state.counters.layout)
      and (state.stranded.has(page)
        or (held(records, state.counters.page_slot(page.number)) is :page(home, _)
          and home == page))
  }
}

// A restart finds the counters and the pages that the chip keeps.
pub proof fn a_restart_is_exact(chip: Chip, state: State, model: [[u8]]) {
  spec layout = state.counters.layout
  spec records = records_on(layout, chip)

  require keeps(records, state, model)

  claim recover(layout, chip) succeeds
  claim recover(layout, chip).counters == state.counters
    and keeps(records, recover(layout, chip), model)

  the_journal_is_read_exactly(records, state, model)
  prove has_no_page_ahead(records, state.counters)
  prove not has_moved_unnoted(records, read_journal(layout, records))
}
