part of plan

// A record's number in the journal, and the counters that chose its slot.
data Use { counters: Counters, sequence: Int }

spec fn Use.is_between(self, start: Counters, end: Counters, slot: Int) -> Bool {
  @counters.layout == start.layout
    and start.moves <= @counters.moves <= end.moves
    and start.sequence() <= @sequence < end.sequence()
    and slot == @counters.journal_slot(@sequence)
}

spec fn is_short_stretch(start: Counters, end: Counters) -> Bool {
  end.layout == start.layout
    and 0 <= end.writes - start.writes <= start.layout.largest_commit()
    and 0 <= end.moves - start.moves <= start.layout.largest_commit()
}

proof fn counters_only_grow(plan: Plan, earlier: Int, later: Int) {
  require 0 <= earlier <= later <= plan.batches.size
  decreases later

  spec (was, now) = (plan.stages[earlier].state.counters, plan.stages[later].state.counters)
  claim now.layout == was.layout and was.writes <= now.writes and was.moves <= now.moves

  if earlier < later {
    counters_only_grow(plan, earlier, later - 1)
    prove is_step(plan.stages[later - 1], plan.batches[later - 1], plan.stages[later], plan.pages)
  }
}

proof fn a_commit_takes_a_stretch(plan: Plan, slot: Size) {
  require plan.is_one_commit()

  claim is_short_stretch(plan.start(), plan.counters)
  claim if plan.has_bookkeeping_in(slot) {
    any found: Use { found.is_between(plan.start(), plan.counters, slot) }
  }

  counters_only_grow(plan, 0, plan.batches.size)
  prove every at in 0..plan.batches.size {
    every index in 0..plan.batches[at].size {
      if plan.batches[at][index].slot == slot and is_bookkeeping(plan.batches[at][index]) {
        any found: Use { found.is_between(plan.start(), plan.counters, slot) }
      }
    }
  } by {
    bookkeeping_is_in_its_stretch(plan, at, index)
  }
}

proof fn bookkeeping_is_in_its_stretch(plan: Plan, at: Int, index: Int) {
  require 0 <= at < plan.batches.size and 0 <= index < plan.batches[at].size
  require is_bookkeeping(plan.batches[at][index])

  spec slot = plan.batches[at][index].slot
  claim any found: Use { found.is_between(plan.start(), plan.counters, slot) }

  spec (from, to) = (plan.stages[at], plan.stages[at + 1])
  counters_only_grow(plan, 0, at)
  counters_only_grow(plan, at + 1, plan.batches.size)
  prove steps.is_entry_step(from, plan.batches[at], to, plan.pages)
    or steps.is_note_step(from, plan.batches[at], to)
}

proof fn uses_are_far_apart(
  early: Use,
  late: Use,
  start: Counters,
  middle: Counters,
  end: Counters,
  slot: Int,
) {
  require is_short_stretch(start, middle), is_short_stretch(middle, end)

  claim if early.is_between(start, middle, slot) and late.is_between(middle, end, slot) {
    late.sequence - early.sequence >= start.layout.journal - 1
  }

  if early.is_between(start, middle, slot)
      and late.is_between(middle, end, slot)
      and late.sequence - early.sequence < start.layout.journal - 1 {
    counters.the_journal_wanders_across_moves(
      early.counters, early.sequence, late.counters, late.sequence,
    )
  }
}
