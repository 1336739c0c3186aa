// Which slots to write, and in what order, so that the power may be cut anywhere among them.
//
// A commit writes its pages to the journal, and then to their own slots. It has happened once all
// of its entries are whole. A move copies the neighbor into the gap, and then notes the new
// counters in the journal. It has happened once that note is whole, and until then the neighbor is
// untouched.
//
// A forecast's Gauge is a twin of this, which counts the same slots in the same order. So a change
// here needs the same change in gauge.stet. They're kept apart, and gauge.tests compares them.
import ./counters { Counters }
import ./record { Entry, Page, Record }
import ./recovery { State }
import ./steps { Stage, are_entry_writes, are_home_writes, at_rest, is_step }

part proofs/plan

pub type Source =
  | record(Record)
  | page_in(slot: Size, page: Size)  // That page's record, as it is when its turn comes.

pub data Write { slot: Size, source: Source }

// A batch's writes may land in any order, but all of them have to before the next batch begins.
// `counters` is what they are once every batch has been written.
pub type Plan {
  pub readonly batches: List<List<Write>>,
  pub readonly counters: Counters,
  pub readonly pages: ProofOnly<List<Page>>,
  pub readonly stages: ProofOnly<List<Stage>>,
}
  claim @stages.size == @batches.size + 1 and @stages[@batches.size].state.counters == @counters

  // The whole plan is made of the four kinds of batch, each at a point where it's safe.
  claim every at in 0..@batches.size { is_step(@stages[at], @batches[at], @stages[at + 1], @pages) }

pub spec fn Plan.end(self) -> Stage { @stages[@batches.size] }

// Finishes whatever a cut left undone, and then commits these pages, if there are any.
pub fn Plan.new(counters: Counters, stranded: [Page], pages: [Page]) -> Plan {
  require pages.size <= counters.layout.largest_commit()
  claim result.pages == pages
    and result.stages[0].state.counters == counters
    and result.stages[0].state.stranded == stranded
  claim not result.stages[0].is_copied and not result.stages[0].is_committed
  claim result.end().state.stranded.is_empty() and result.end().is_committed == (pages.size > 0)
  claim result.counters.layout == counters.layout
  claim result.counters.writes == counters.writes + pages.size
  claim result.counters.moves == result.counters.writes / counters.layout.gap_every

  var plan = Plan {
    batches: [],
    counters,
    pages: proof_only(pages),
    stages: proof_only(
      [Stage { state: State { counters, stranded }, is_copied: false, is_committed: false }]
    ),
  }

  plan.finish(stranded)
  if not pages.is_empty() {
    entries = journal_writes(plan.counters, pages)
    entered = plan.counters.after_commit(pages.size)
    plan.add(
      entries,
      entered,
      proof_only(
        Stage {
          state: State { counters: entered, stranded: pages },
          is_copied: false,
          is_committed: true,
        }
      ),
    )
    plan.finish(pages)
  }

  plan
}

// Does what's left of the latest commit once it's in the journal: writes these pages of it to their
// own slots, and makes each move that's due.
fn Plan.finish(edit self, pages: [Page]) {
  proved require @end().state.stranded == pages and not @end().is_copied
  claim @pages == old @pages and @stages[0] == old @stages[0]
  claim @end().state.stranded.is_empty()
    and not @end().is_copied
    and @end().is_committed == old @end().is_committed
  claim @counters.layout == old @counters.layout and @counters.writes == old @counters.writes
  claim @counters.moves == @counters.writes / @counters.layout.gap_every

  spec is_committed = @end().is_committed
  if not pages.is_empty() {
    @add(home_writes(@counters, pages), @counters, proof_only(at_rest(@counters, is_committed)))
  }

  while @counters.moves_due() > 0 {
    invariant @pages == old @pages and @stages[0] == old @stages[0]
    invariant @end() == at_rest(@counters, is_committed)
    invariant @counters.layout == old @counters.layout and @counters.writes == old @counters.writes

    if gap_copy(@counters) is some(write) {
      @add([write], @counters, proof_only(Stage { ..@end(), is_copied: true }))
    }

    moved = @counters.after_move()
    @add([move_note(@counters)], moved, proof_only(at_rest(moved, is_committed)))
  }
}

fn Plan.add(edit self, take batch: List<Write>, counters: Counters, stage: ProofOnly<Stage>) {
  proved require is_step(@end(), batch, stage, @pages) and stage.state.counters == counters
  claim @pages == old @pages and @stages[0] == old @stages[0]
  claim @end() == stage and @counters == counters

  @batches.push(batch)
  @counters = counters
  @stages = proof_only(@stages + [stage])
}

pub spec fn Plan.start(self) -> Counters { @stages[0].state.counters }

// Whether it's the plan of one commit and its moves, with no move left over from a cut.
spec fn Plan.is_one_commit(self) -> Bool {
  start = @start()
  start.moves_due() == 0 and @counters.writes <= start.writes + start.layout.largest_commit()
}

// Whether it writes a journal entry or a note to this slot. The counters are kept nowhere else.
spec fn Plan.has_bookkeeping_in(self, slot: Int) -> Bool {
  any at in 0..@batches.size {
    any write in @batches[at] { write.slot == slot and is_bookkeeping(write) }
  }
}

spec fn is_bookkeeping(write: Write) -> Bool { write.source is :record(:entry(_) | :moved(_)) }

// Whatever their sizes, and however the gap moves among them.
pub proof fn no_slot_takes_bookkeeping_in_three_commits(
  first: Plan,
  second: Plan,
  third: Plan,
  slot: Size,
) {
  require first.is_one_commit(), second.is_one_commit(), third.is_one_commit()
  require second.start() == first.counters, third.start() == second.counters

  claim not (first.has_bookkeeping_in(slot)
    and second.has_bookkeeping_in(slot)
    and third.has_bookkeeping_in(slot))

  a_commit_takes_a_stretch(first, slot)
  a_commit_takes_a_stretch(second, slot)
  a_commit_takes_a_stretch(third, slot)
  prove every early: Use {
    every middle: Use {
      every late: Use {
        not (early.is_between(first.start(), first.counters, slot)
          and middle.is_between(first.counters, second.counters, slot)
          and late.is_between(second.counters, third.counters, slot))
      }
    }
  } by {
    uses_are_far_apart(early, middle, first.start(), first.counters, second.counters, slot)
    uses_are_far_apart(middle, late, first.counters, second.counters, third.counters, slot)
  }
}

// Whether a cut that tears this slot leaves all that a restart needs: every page, and the journal's
// latest commit or note.
spec fn is_safe_to_tear(counters: Counters, slot: Int) -> Bool {
  latest = counters.sequence()
  spares_pages = every page in 0..counters.layout.pages { slot != counters.page_slot(page) }
  spares_pages and every earlier in max(latest - counters.layout.largest_commit(), 0)..latest {
    slot != counters.journal_slot(earlier)
  }
}

fn journal_writes(before: Counters, pages: [Page]) -> List<Write> {
  require pages.size <= before.layout.largest_commit()
  claim result.size == pages.size
  claim pages.is_empty() or are_entry_writes(result, before, pages)
  claim every write in result { is_safe_to_tear(before, write.slot) }

  commit_hash = record.commit_hash_of(pages)
  List.filled_by(pages.size, index => Write {
    slot: before.journal_slot(before.sequence() + index),
    source: :record(:entry(Entry { before, size: pages.size, commit_hash, page: pages[index] })),
  })
}

fn home_writes(counters: Counters, pages: [Page]) -> List<Write> {
  claim are_home_writes(result, counters, pages)

  pages.map(page => Write {
    slot: counters.page_slot(page.number),
    source: :record(:page(page, counters.writes)),
  })
}

// Returns none if the neighbor belongs to the journal, whose records the note will make obsolete.
fn gap_copy(before: Counters) -> Write? {
  require before.moves_due() > 0
  claim if result is some(write) { is_safe_to_tear(before, write.slot) }

  // Each page either stays where it is, or is copied from its old slot to its new one.
  claim every page in 0..before.layout.pages {
    from = before.page_slot(page)
    to = before.after_move().page_slot(page)
    from == to or result == Write { slot: to, source: :page_in(from, page) }
  }

  neighbor = before.rotation.neighbor()
  place = before.rotation.place_in(neighbor) else panic("the gap is never its own neighbor")
  if place >= before.layout.pages { return none }
  Write { slot: before.rotation.gap, source: :page_in(neighbor, place) }
}

fn move_note(before: Counters) -> Write {
  require before.moves_due() > 0
  claim is_safe_to_tear(before, result.slot)

  // It doesn't land on the copy that was just made, either.
  claim every page in 0..before.layout.pages { result.slot != before.after_move().page_slot(page) }

  after = before.after_move()
  Write { slot: after.journal_slot(before.sequence()), source: :record(:moved(after)) }
}
