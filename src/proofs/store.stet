part of store

spec fn is_padded(page: Page, padded: Page, size: Int) -> Bool {
  padded.number == page.number
    and page.contents.size <= size
    and padded.contents == page.contents + repeated_byte(0, size - page.contents.size)
}

spec fn changed(model: [[u8]], pages: [Page]) -> [[u8]] {
  claim result.size == model.size
  claim every number in 0..model.size { result[number] == changed_page(model, pages, number) }

  range_list(0, model.size).map(number => changed_page(model, pages, number))
}

spec fn changed_page(model: [[u8]], pages: [Page], number: Int) -> [u8] {
  if pages.first_where(page => page.number == number) is some(page) { return page.contents }
  model.get(number) else []
}

proof fn each_page_is_changed(layout: Layout, model: [[u8]], pages: [Page]) {
  require is_valid(layout, pages) and model.size == layout.pages

  claim is_changed(model, pages, changed(model, pages))
}

proof fn padding_replaces(layout: Layout, model: [[u8]], pages: [Page], full: [Page]) {
  require is_valid(layout, pages) and model.size == layout.pages and full.size == pages.size
  require every contents in model { contents.size == layout.page_size }
  require every at in 0..pages.size { is_padded(pages[at], full[at], layout.page_size) }

  claim is_replaced(model, pages, changed(model, full))
}

spec fn resolves_to(records: [Record], source: Source, found: Record) -> Bool {
  match source {
    :record(given) => found == given
    :page_in(slot, number) => if soundness.held(records, slot) is :page(page, _)
        and page.number == number {
      found == soundness.held(records, slot)
    } else {
      true
    }
  }
}

// Whether this plan was made for a sound chip with these records.
spec fn can_start(plan: Plan, start: [Record]) -> Bool {
  (first, layout) = (plan.stages[0], plan.counters.layout)
  is_sound(start, first.state)
    and not first.is_copied
    and not first.is_committed
    and first.state.counters.layout == layout
    and first.state.counters.writes + plan.pages.size < record.count_limit
    and is_valid(layout, plan.pages)
    and every page in plan.pages { page.fits(layout) }
}

spec fn model_at(plan: Plan, start: [Record], stage: steps.Stage) -> [[u8]] {
  before = contents_of(start, plan.stages[0].state)
  if stage.is_committed { changed(before, plan.pages) } else { before }
}

// Whether the chip keeps the pages that it should at this stage of the plan.
spec fn is_reached(plan: Plan, start: [Record], stage: steps.Stage, records: [Record]) -> Bool {
  (first, counters) = (plan.stages[0].state.counters, stage.state.counters)
  keeps(records, stage.state, model_at(plan, start, stage))
    and is_sound(records, stage.state)
    and contents_of(records, stage.state) == model_at(plan, start, stage)
    and counters.layout == first.layout
    and counters.writes == first.writes + if stage.is_committed { plan.pages.size } else { 0 }
}

spec fn is_old_or_new(plan: Plan, start: [Record], state: State, records: [Record]) -> Bool {
  first = plan.stages[0].state
  (before, after) = (contents_of(start, first), contents_of(records, state))
  added = state.counters.writes - first.counters.writes
  state.counters.layout == first.counters.layout
    and is_sound(records, state)
    and ((added == 0 and after == before)
      or (added == plan.pages.size and after == changed(before, plan.pages)))
}

spec fn is_before_write(
  plan: Plan,
  start: [Record],
  at: Int,
  done: Int,
  records: [Record],
) -> Bool {
  if not (0 <= at <= plan.batches.size) { return false }
  is_over = at < plan.batches.size and done > 0 and done == plan.batches[at].size
  stage = plan.stages[if is_over { at + 1 } else { at }]
  is_reached(plan, start, stage, records)
    and is_at(records, stage, model_at(plan, start, stage))
    and (is_over or at == plan.batches.size or have_landed(records, plan.batches[at], done))
}

spec fn is_safe_write(
  plan: Plan,
  start: [Record],
  at: Int,
  done: Int,
  records: [Record],
  found: Record,
) -> Bool {
  if not (0 <= at < plan.batches.size and 0 <= done < plan.batches[at].size) { return false }
  slot = plan.batches[at][done].slot
  slot < records.size
    and found.fits(plan.counters.layout)
    and is_old_or_new(plan, start, plan.stages[at].state, records)
    and is_old_or_new(plan, start, plan.stages[at].state, records.with_item_at(slot, :blank))
    and is_before_write(plan, start, at, done + 1, records.with_item_at(slot, found))
}

proof fn every_write_is_safe(
  plan: Plan,
  start: [Record],
  at: Int,
  done: Int,
  records: [Record],
  found: Record,
) {
  require 0 <= at < plan.batches.size and 0 <= done < plan.batches[at].size
  require if can_start(plan, start) { is_before_write(plan, start, at, done, records) }
  require resolves_to(records, plan.batches[at][done].source, found)

  claim if can_start(plan, start) { is_safe_write(plan, start, at, done, records, found) }

  if not can_start(plan, start) { return }
  spec (from, batch, to) = (plan.stages[at], plan.batches[at], plan.stages[at + 1])
  spec (model, next) = (model_at(plan, start, from), model_at(plan, start, to))

  steps.only_entries_commit(from, batch, to, plan.pages)
  each_page_is_changed(plan.counters.layout, contents_of(start, plan.stages[0].state), plan.pages)
  steps.a_torn_write_loses_nothing(records, from, batch, done, to, plan.pages, model)
  soundness.there_is_one_model(records.with_item_at(batch[done].slot, :blank), from.state, model)
  prove steps.is_written(records, batch[done], found)
  steps.a_whole_write_makes_progress(records, from, batch, done, to, plan.pages, model, next, found)
  spec whole = records.with_item_at(batch[done].slot, found)
  if done + 1 == batch.size {
    soundness.there_is_one_model(whole, to.state, next)
  } else {
    soundness.there_is_one_model(whole, from.state, model)
  }
}

pub proof fn a_mount_is_exact(chip: Chip, state: State, model: [[u8]]) {
  spec layout = state.counters.layout

  require keeps(records_on(layout, chip), state, model)

  claim Store.mount(layout, chip) succeeds
  claim Store.mount(layout, chip).is_sound()
    and Store.mount(layout, chip).contents() == model
    and Store.mount(layout, chip).counters == state.counters

  recovery.a_restart_is_exact(chip, state, model)
  soundness.there_is_one_model(records_on(layout, chip), recovery.recover(layout, chip), model)
}

pub proof fn a_restart_finds_all_or_nothing(
  chip: Chip,
  start: Counters,
  before: [[u8]],
  pages: [Page],
) {
  spec layout = start.layout
  spec records = records_on(layout, chip)

  require any state: State { is_all_or_nothing(records, state, start, before, pages) }

  claim Store.mount(layout, chip) succeeds
  claim is_all_or_nothing(records, Store.mount(layout, chip).state(), start, before, pages)

  prove every state: State {
    if is_all_or_nothing(records, state, start, before, pages) {
      Store.mount(layout, chip) succeeds
        and is_all_or_nothing(records, Store.mount(layout, chip).state(), start, before, pages)
    }
  } by {
    a_mount_is_exact(chip, state, contents_of(records, state))
  }
}

proof fn the_next_batch_is_ready(plan: Plan, start: [Record], at: Int, records: [Record]) {
  require 0 <= at < plan.batches.size
  require if can_start(plan, start) {
    is_before_write(plan, start, at, plan.batches[at].size, records)
  }

  claim if can_start(plan, start) {
    is_before_write(plan, start, at + 1, 0, records)
      and is_old_or_new(plan, start, plan.stages[at + 1].state, records)
  }

  steps.only_entries_commit(plan.stages[at], plan.batches[at], plan.stages[at + 1], plan.pages)
}
