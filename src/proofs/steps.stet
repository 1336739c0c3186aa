part of steps

// Whether a restart could do without this slot: it has no page that isn't stranded, and none of the
// journal's latest records.
spec fn is_spare(state: State, slot: Int) -> Bool {
  counters = state.counters
  end = counters.sequence()
  0 <= slot < counters.layout.slot_count()
    and slot != soundness.latest_slot(counters)
    and (every earlier in max(end - counters.layout.largest_commit(), 0)..end {
      slot != counters.journal_slot(earlier)
    })
    and every number in 0..counters.layout.pages {
      slot != counters.page_slot(number) or any page in state.stranded { page.number == number }
    }
}

proof fn the_slot_is_spare(
  records: [Record],
  from: Stage,
  batch: [Write],
  done: Int,
  to: Stage,
  pages: [Page],
  model: [[u8]],
) {
  require is_step(from, batch, to, pages) and 0 <= done < batch.size

  claim is_spare(from.state, batch[done].slot)

  spec counters = from.state.counters
  if is_entry_step(from, batch, to, pages) {
    the_next_positions_are_spare(from.state, done)
  } else if is_home_step(from, batch, to) {
    prove is_spare(from.state, counters.page_slot(from.state.stranded[done].number))
  } else if is_note_step(from, batch, to) {
    // A note lands in the journal's next position, or in the gap if that position has just moved.
    the_next_positions_are_spare(from.state, 0)
  }
}

proof fn the_next_positions_are_spare(state: State, index: Int) {
  spec counters = state.counters
  spec end = counters.sequence()

  require 0 <= index < counters.layout.largest_commit()

  claim is_spare(state, counters.journal_slot(end + index))
}

proof fn a_spare_slot_may_change(
  records: [Record],
  state: State,
  model: [[u8]],
  slot: Int,
  written: Record,
) {
  spec counters = state.counters

  require keeps(records, state, model) and is_spare(state, slot) and written.fits(counters.layout)
  require soundness.is_harmless(written, slot, counters, soundness.latest_size(records, counters))
  require state.stranded.is_empty() or written is not :entry(_)

  spec after = records.with_item_at(slot, written)
  claim keeps(after, state, model)
}

proof fn an_earlier_entry_changes_nothing(
  records: [Record],
  from: Stage,
  batch: [Write],
  done: Int,
  to: Stage,
  pages: [Page],
  model: [[u8]],
  written: Record,
) {
  require is_ready(records, from, batch, done, to, pages, model)
    and is_entry_step(from, batch, to, pages)
  require done + 1 < batch.size and batch[done].source == :record(written)

  spec after = records.with_item_at(batch[done].slot, written)
  spec counters = from.state.counters
  claim written.fits(counters.layout)
  claim is_at(after, from, model) and have_landed(after, batch, done + 1)

  the_next_positions_are_spare(from.state, done)
  prove every at in 0..batch.size { at == done or batch[at].slot != batch[done].slot }
}

proof fn the_last_entry_commits(
  records: [Record],
  from: Stage,
  batch: [Write],
  to: Stage,
  pages: [Page],
  model: [[u8]],
  next: [[u8]],
  written: Record,
) {
  spec done = batch.size - 1

  require is_ready(records, from, batch, done, to, pages, model)
    and is_entry_step(from, batch, to, pages)
  require batch[done].source == :record(written) and is_changed(model, pages, next)

  spec after = records.with_item_at(batch[done].slot, written)
  spec (before, counters) = (from.state.counters, to.state.counters)
  claim written.fits(before.layout)
  claim keeps(after, to.state, next)

  spec start = before.sequence()
  the_next_positions_are_spare(from.state, done)
  prove every at in 0..done { batch[at].slot != batch[done].slot }
  prove have_landed(after, batch, batch.size)
  prove every at in 0..batch.size { counters.journal_slot(start + at) == batch[at].slot }
  prove every sequence in start..counters.sequence() {
    counters.journal_slot(sequence) == batch[sequence - start].slot
  }

  prove soundness.latest(after, counters) == written
  prove soundness.latest_size(after, counters) == pages.size
  prove soundness.all_fit(after, counters.layout)
  prove soundness.journal_ends_at(after, counters, next)
  prove soundness.has_nothing_newer(after, counters)
  prove every number in 0..counters.layout.pages {
    counters.page_slot(number) == before.page_slot(number)
  }

  prove soundness.has_every_page(after, to.state, next)
  prove every at in 0..pages.size { soundness.is_entered(after, counters, pages[at]) } by {
    prove held(after, counters.journal_slot(start + at)) is :entry(entry)
      and entry.page == pages[at]
  }

  prove soundness.can_finish(after, to.state, next)
}

proof fn a_page_reaches_its_slot(
  records: [Record],
  from: Stage,
  batch: [Write],
  done: Int,
  to: Stage,
  model: [[u8]],
  written: Record,
) {
  spec counters = from.state.counters

  require is_at(records, from, model)
    and is_home_step(from, batch, to)
    and counters.writes < record.count_limit
  require 0 <= done < batch.size and have_landed(records, batch, done)
  require batch[done].source == :record(written) and is_spare(from.state, batch[done].slot)

  spec after = records.with_item_at(batch[done].slot, written)
  claim written.fits(counters.layout)
  claim is_at(after, from, model) and have_landed(after, batch, done + 1)
  claim if done + 1 == batch.size { is_at(after, to, model) }

  a_spare_slot_may_change(records, from.state, model, batch[done].slot, written)
  prove every at in 0..done {
    if batch[at].slot == batch[done].slot { from.state.stranded[at] == from.state.stranded[done] }
  }

  if done + 1 == batch.size { prove soundness.has_every_page(after, to.state, model) }
}

proof fn a_note_makes_the_move(
  records: [Record],
  from: Stage,
  batch: [Write],
  to: Stage,
  model: [[u8]],
  written: Record,
) {
  spec (before, counters) = (from.state.counters, to.state.counters)

  require is_at(records, from, model)
    and is_note_step(from, batch, to)
    and counters.writes < record.count_limit
  require batch[0].source == :record(written)

  spec after = records.with_item_at(batch[0].slot, written)
  claim written.fits(counters.layout)
  claim is_at(after, to, model)

  prove soundness.latest(after, counters) == written
  prove soundness.has_nothing_newer(after, counters)
  prove every number in 0..counters.layout.pages {
    has_page(after, counters.page_slot(number), number, model)
  } by {
    prove counters.page_slot(number) != batch[0].slot
    prove has_page(records, before.page_slot(number), number, model)
    prove counters.page_slot(number) == before.page_slot(number)
      or (moving_page(before) == number and counters.page_slot(number) == before.rotation.gap)
  }
}
