// All of the engine's bookkeeping, which says where everything is and when the gap has to move.
import ./layout { Layout }
import ./rotation { Rotation }

pub type Counters {
  pub readonly layout: Layout,
  pub readonly rotation: Rotation,
  pub readonly writes: Size,  // pages committed
  pub readonly moves: Size,
}
  // The gap has really gone `moves` steps, and the start one step for each of its laps.
  claim @rotation.size == @layout.places()
  claim @rotation.gap == @rotation.size - @moves % (@rotation.size + 1)
  claim @rotation.start == @moves / (@rotation.size + 1) % @rotation.size

  // The gap never moves early, and is never more than one commit behind.
  claim 0 <= @writes / @layout.gap_every - @moves <= @layout.largest_commit()

pub fn Counters.new(layout: Layout) -> Counters {
  Counters { layout, rotation: Rotation.new(layout.places()), writes: 0, moves: 0 }
}

// Returns none for numbers that no run of the engine could have reached.
pub fn Counters.of(layout: Layout, start: Size, gap: Size, writes: Size, moves: Size) -> Counters? {
  size = layout.places()
  if gap != size - moves % (size + 1) or start != moves / (size + 1) % size { return none }
  if not (0 <= writes / layout.gap_every - moves <= layout.largest_commit()) { return none }
  Counters { layout, rotation: Rotation { size, start, gap }, writes, moves }
}

pub fn Counters.moves_due(self) -> Size { @writes / @layout.gap_every - @moves }

// How many records the journal has taken: one for each write, and one for each move.
pub fn Counters.sequence(self) -> Int { @writes + @moves }

pub fn Counters.page_slot(self, page: Int) -> Size {
  require 0 <= page < @layout.pages

  @rotation.slot_of(page)
}

// The slot of the journal's record with this sequence number. Records take the positions in turn.
pub fn Counters.journal_slot(self, sequence: Int) -> Size {
  require sequence >= 0

  @rotation.slot_of(@layout.pages + sequence % @layout.journal)
}

pub fn Counters.after_commit(self, size: Size) -> Counters {
  require @moves_due() == 0 and size <= @layout.largest_commit()
  claim result.layout == @layout and result.rotation == @rotation
  claim result.writes == @writes + size and result.moves == @moves

  // A commit and the notes of its moves take at most half of the journal, so two commits in a row
  // have no position in common.
  claim 2 * (size + result.moves_due()) <= @layout.journal

  Counters { ..self, writes: @writes + size }
}

pub fn Counters.after_move(self) -> Counters {
  require @moves_due() > 0
  claim result.layout == @layout and result.rotation == @rotation.moved()
  claim result.writes == @writes and result.moves == @moves + 1

  Counters { ..self, rotation: @rotation.moved(), moves: @moves + 1 }
}

// Nothing that's kept in the journal can wear or tear a page.
pub proof fn the_journal_avoids_every_page(counters: Counters, sequence: Size, page: Size) {
  require page < counters.layout.pages

  claim counters.journal_slot(sequence) != counters.page_slot(page)
}

// The journal goes through all of its positions before it uses one again.
pub proof fn the_journal_wanders(counters: Counters, earlier: Size, later: Size) {
  require earlier < later < earlier + counters.layout.journal

  claim counters.journal_slot(earlier) != counters.journal_slot(later)
}

// Moves can bring the journal back to a slot sooner, but only by one record.
pub proof fn the_journal_wanders_across_moves(
  first: Counters,
  earlier: Int,
  second: Counters,
  later: Int,
) {
  require second.layout == first.layout
  require first.moves <= second.moves <= first.moves + first.layout.journal
  require 0 <= earlier < later < earlier + first.layout.journal - 1 and later <= Int.max_value()

  claim first.journal_slot(earlier) != second.journal_slot(later)

  is_within_a_lap(first, second)
}

proof fn is_within_a_lap(first: Counters, second: Counters) {
  require second.layout == first.layout
  require first.moves <= second.moves <= first.moves + first.rotation.size

  spec (was, now) = (first.rotation, second.rotation)
  claim (now.start == was.start and now.gap <= was.gap)
    or (now.start == (if was.start + 1 == was.size { 0 } else { was.start + 1 })
      and now.gap > was.gap)

  remainders_differ(first.moves, second.moves - first.moves, was.size + 1)
}

proof fn remainders_differ(number: Int, step: Int, divisor: Int) {
  require number >= 0, 0 <= step < divisor

  claim if number % divisor + step < divisor {
    (number + step) % divisor == number % divisor + step
      and (number + step) / divisor == number / divisor
  } else {
    (number + step) % divisor == number % divisor + step - divisor
      and (number + step) / divisor == number / divisor + 1
  }
}
