// The four kinds of batch that a plan may have, and when each is allowed. None of it runs.
import ./counters { Counters }
import ./plan { Write }
import ./record { Page, Record }
import ./recovery { State }
import ./soundness { agrees, has_page, held, keeps }

part proofs/steps

// How far a plan has got, between two of its batches. `is_copied` says that the gap has the page
// that moves next, and `is_committed` that the plan's own pages are in the journal.
pub data Stage { state: State, is_copied: Bool, is_committed: Bool }

pub spec fn at_rest(counters: Counters, is_committed: Bool) -> Stage {
  Stage { state: State { counters, stranded: [] }, is_copied: false, is_committed }
}

pub spec fn is_step(from: Stage, batch: [Write], to: Stage, pages: [Page]) -> Bool {
  opaque
  is_entry_step(from, batch, to, pages)
    or is_home_step(from, batch, to)
    or is_copy_step(from, batch, to)
    or is_note_step(from, batch, to)
}

// The pages go to the journal's next positions, once nothing is stranded and no move is due.
pub spec fn is_entry_step(from: Stage, batch: [Write], to: Stage, pages: [Page]) -> Bool {
  before = from.state.counters
  from.state.stranded.is_empty()
    and not from.is_committed
    and soundness.leads_to(before, pages.size, to.state.counters)
    and to.state.stranded == pages
    and to.is_committed
    and not to.is_copied
    and are_entry_writes(batch, before, pages)
}

pub spec fn are_entry_writes(batch: [Write], before: Counters, pages: [Page]) -> Bool {
  batch.size == pages.size
    and batch.size > 0
    and batch[0].source is :record(:entry(first))
    and every at in 0..batch.size {
      batch[at].slot == before.journal_slot(before.sequence() + at)
        and batch[at].source is :record(:entry(entry))
        and entry.before == before
        and entry.size == pages.size
        and entry.commit_hash == first.commit_hash
        and entry.page == pages[at]
    }
}

// Each stranded page goes to its own slot.
pub spec fn is_home_step(from: Stage, batch: [Write], to: Stage) -> Bool {
  State { counters, stranded } = from.state
  to == at_rest(counters, from.is_committed)
    and batch.size > 0
    and are_home_writes(batch, counters, stranded)
}

pub spec fn are_home_writes(batch: [Write], counters: Counters, pages: [Page]) -> Bool {
  batch.size == pages.size and every at in 0..batch.size {
    pages[at].number < counters.layout.pages
      and batch[at].slot == counters.page_slot(pages[at].number)
      and batch[at].source == :record(:page(pages[at], counters.writes))
  }
}

// The page that moves next is copied into the gap, once nothing is stranded.
pub spec fn is_copy_step(from: Stage, batch: [Write], to: Stage) -> Bool {
  rotation = from.state.counters.rotation
  from.state.stranded.is_empty()
    and to == Stage { ..from, is_copied: true }
    and batch.size == 1
    and batch[0].slot == rotation.gap
    and batch[0].source is :page_in(slot, page)
    and slot == rotation.neighbor()
    and moving_page(from.state.counters) == page
}

// A move that's due is noted in the journal's next position, once its page has been copied.
pub spec fn is_note_step(from: Stage, batch: [Write], to: Stage) -> Bool {
  (before, after) = (from.state.counters, to.state.counters)
  from.state.stranded.is_empty()
    and (from.is_copied or moving_page(before) is none)
    and to == at_rest(after, from.is_committed)
    and after.layout == before.layout
    and after.rotation == before.rotation.moved()
    and after.writes == before.writes
    and after.moves == before.moves + 1
    and batch.size == 1
    and batch[0].slot == after.journal_slot(before.sequence())
    and batch[0].source == :record(:moved(after))
}

// None if the gap's neighbor belongs to the journal.
pub spec fn moving_page(counters: Counters) -> Size? {
  place = try counters.rotation.place_in(counters.rotation.neighbor())
  if place < counters.layout.pages { place } else { none }
}

// Whether the chip keeps its pages, and has got as far as this stage says.
pub spec fn is_at(records: [Record], stage: Stage, model: [[u8]]) -> Bool {
  counters = stage.state.counters
  keeps(records, stage.state, model)
    and (not stage.is_copied
      or (moving_page(counters) is some(page)
        and has_page(records, counters.rotation.gap, page, model)))
}

// Whether the slots hold the batch's first `done` records.
pub spec fn have_landed(records: [Record], batch: [Write], done: Int) -> Bool {
  every at in 0..min(done, batch.size) {
    batch[at].source == :record(held(records, batch[at].slot))
  }
}

pub spec fn is_written(records: [Record], write: Write, written: Record) -> Bool {
  match write.source {
    :record(given) => written == given
    :page_in(slot, _) => written == held(records, slot)
  }
}

// `after` is `before` with these pages replaced.
pub spec fn is_changed(before: [[u8]], pages: [Page], after: [[u8]]) -> Bool {
  after.size == before.size
    and (every page in pages { agrees(page, after) })
    and every number in 0..before.size {
      after[number] == before[number] or any page in pages { page.number == number }
    }
}

// All that's known just before a batch's write.
pub spec fn is_ready(
  records: [Record],
  from: Stage,
  batch: [Write],
  done: Int,
  to: Stage,
  pages: [Page],
  model: [[u8]],
) -> Bool {
  is_at(records, from, model)
    and is_step(from, batch, to, pages)
    and 0 <= done < batch.size
    and have_landed(records, batch, done)
    and (every page in pages { page.fits(from.state.counters.layout) })
    and to.state.counters.writes < record.count_limit
}

// A cut in any write of any step leaves the chip sound, with its pages as they were before that
// step.
pub proof fn a_torn_write_loses_nothing(
  records: [Record],
  from: Stage,
  batch: [Write],
  done: Int,
  to: Stage,
  pages: [Page],
  model: [[u8]],
) {
  require is_ready(records, from, batch, done, to, pages, model)

  claim batch[done].slot < records.size
  claim keeps(records.with_item_at(batch[done].slot, :blank), from.state, model)

  the_slot_is_spare(records, from, batch, done, to, pages, model)
  a_spare_slot_may_change(records, from.state, model, batch[done].slot, :blank)
}

// A step's last write takes the chip to the next stage, and the others leave it where it was.
pub proof fn a_whole_write_makes_progress(
  records: [Record],
  from: Stage,
  batch: [Write],
  done: Int,
  to: Stage,
  pages: [Page],
  model: [[u8]],
  next: [[u8]],
  written: Record,
) {
  require is_ready(records, from, batch, done, to, pages, model)
  require is_written(records, batch[done], written)
  require if to.is_committed == from.is_committed {
    next == model
  } else {
    is_changed(model, pages, next)
  }

  spec after = records.with_item_at(batch[done].slot, written)
  claim batch[done].slot < records.size and written.fits(from.state.counters.layout)
  claim if done + 1 == batch.size {
    is_at(after, to, next)
  } else {
    is_at(after, from, model) and have_landed(after, batch, done + 1)
  }

  the_slot_is_spare(records, from, batch, done, to, pages, model)
  if is_entry_step(from, batch, to, pages) {
    if done + 1 == batch.size {
      the_last_entry_commits(records, from, batch, to, pages, model, next, written)
    } else {
      an_earlier_entry_changes_nothing(records, from, batch, done, to, pages, model, written)
    }
  } else if is_home_step(from, batch, to) {
    a_page_reaches_its_slot(records, from, batch, done, to, model, written)
  } else if is_copy_step(from, batch, to) {
    a_spare_slot_may_change(records, from.state, model, batch[done].slot, written)
  } else {
    a_note_makes_the_move(records, from, batch, to, model, written)
  }
}

pub proof fn only_entries_commit(from: Stage, batch: [Write], to: Stage, pages: [Page]) {
  require is_step(from, batch, to, pages)

  spec (before, after) = (from.state.counters, to.state.counters)
  claim batch.size > 0 and after.layout == before.layout
  claim if to.is_committed == from.is_committed {
    after.writes == before.writes
  } else {
    to.is_committed and after.writes == before.writes + pages.size
  }
}
