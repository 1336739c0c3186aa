// The four kinds of batch that a plan may have, and when each is allowed. None of it runs.
import ./counters { Counters }
import ./plan { Write }
import ./record { Page }
import ./recovery { State }
import ./soundness

// How far a plan has got, between two of its batches. `is_copied` says that the gap has the page
// that moves next, and `is_committed` that the plan's own pages are in the journal.
pub data Stage { state: State, is_copied: Bool, is_committed: Bool }

pub spec fn at_rest(counters: Counters, is_committed: Bool) -> Stage {
  Stage { state: State { counters, stranded: [] }, is_copied: false, is_committed }
}

pub spec fn is_step(from: Stage, batch: [Write], to: Stage, pages: [Page]) -> Bool {
  opaque
  is_entry_step(from, batch, to, pages)
    or is_home_step(from, batch, to)
    or is_copy_step(from, batch, to)
    or is_note_step(from, batch, to)
}

// The pages go to the journal's next positions, once nothing is stranded and no move is due.
pub spec fn is_entry_step(from: Stage, batch: [Write], to: Stage, pages: [Page]) -> Bool {
  before = from.state.counters
  from.state.stranded.is_empty()
    and not from.is_committed
    and soundness.leads_to(before, pages.size, to.state.counters)
    and to.state.stranded == pages
    and to.is_committed
    and not to.is_copied
    and are_entry_writes(batch, before, pages)
}

pub spec fn are_entry_writes(batch: [Write], before: Counters, pages: [Page]) -> Bool {
  batch.size == pages.size
    and batch.size > 0
    and batch[0].source is :record(:entry(first))
    and every at in 0..batch.size {
      batch[at].slot == before.journal_slot(before.sequence() + at)
        and batch[at].source is :record(:entry(entry))
        and entry.before == before
        and entry.size == pages.size
        and entry.digest == first.digest
        and entry.page == pages[at]
    }
}

// Each stranded page goes to its own slot.
pub spec fn is_home_step(from: Stage, batch: [Write], to: Stage) -> Bool {
  State { counters, stranded } = from.state
  to == at_rest(counters, from.is_committed)
    and batch.size > 0
    and are_home_writes(batch, counters, stranded)
}

pub spec fn are_home_writes(batch: [Write], counters: Counters, pages: [Page]) -> Bool {
  batch.size == pages.size and every at in 0..batch.size {
    pages[at].number < counters.layout.pages
      and batch[at].slot == counters.page_slot(pages[at].number)
      and batch[at].source == :record(:page(pages[at], counters.writes))
  }
}

// The page that moves next is copied into the gap, once nothing is stranded.
pub spec fn is_copy_step(from: Stage, batch: [Write], to: Stage) -> Bool {
  rotation = from.state.counters.rotation
  from.state.stranded.is_empty()
    and to == Stage { ..from, is_copied: true }
    and batch.size == 1
    and batch[0].slot == rotation.gap
    and batch[0].source is :page_in(slot, page)
    and slot == rotation.neighbor()
    and moving_page(from.state.counters) == page
}

// A move that's due is noted in the journal's next position, once its page has been copied.
pub spec fn is_note_step(from: Stage, batch: [Write], to: Stage) -> Bool {
  (before, after) = (from.state.counters, to.state.counters)
  from.state.stranded.is_empty()
    and (from.is_copied or moving_page(before) is none)
    and to == at_rest(after, from.is_committed)
    and after.layout == before.layout
    and after.rotation == before.rotation.moved()
    and after.writes == before.writes
    and after.moves == before.moves + 1
    and batch.size == 1
    and batch[0].slot == after.journal_slot(before.sequence())
    and batch[0].source == :record(:moved(after))
}

// None if the gap's neighbor belongs to the journal.
pub spec fn moving_page(counters: Counters) -> Size? {
  place = try counters.rotation.place_in(counters.rotation.neighbor())
  if place < counters.layout.pages { place } else { none }
}
