// Where each place is, as places circle one empty slot. A place is anything that needs a slot: a
// user's page or a position in the journal.

// A slot's number has to fit in the 16 bits that the journal has for it.
pub type RingSize = Int where 1 <= it <= 65_535

// `size` places in `size + 1` slots. `start` and `gap` are the two counters that locate them all.
pub data Rotation { size: RingSize, start: Size, gap: Size } where start < size and gap <= size

pub fn Rotation.new(size: RingSize) -> Rotation { Rotation { size, start: 0, gap: size } }

pub fn Rotation.slot_of(self, place: Int) -> Size {
  require 0 <= place < @size
  claim result <= @size and result != @gap

  turned = place + @start
  rank = if turned < @size { turned } else { turned - @size }
  if rank < @gap { rank } else { rank + 1 }
}

// Returns none for the gap.
pub fn Rotation.place_in(self, slot: Int) -> Size? {
  require 0 <= slot <= @size
  claim (result is none) == (slot == @gap)
  claim if result is some(place) { place < @size and @slot_of(place) == slot }

  if slot == @gap { return none }
  rank = if slot < @gap { slot } else { slot - 1 }
  if rank >= @start { rank - @start } else { rank - @start + @size }
}

// The slot that moves into the gap next. The ring closes, so slot 0's neighbor is the last slot.
pub fn Rotation.neighbor(self) -> Size {
  if @gap == 0 { @size } else { @gap - 1 }
}

pub fn Rotation.moved(self) -> Rotation {
  claim result.size == @size and result.gap == @neighbor()

  // The neighbor's place goes into the gap, and every other place stays where it was.
  claim every place in 0..@size {
    result.slot_of(place) == if @slot_of(place) == @neighbor() { @gap } else { @slot_of(place) }
  }

  if @gap > 0 { return Rotation { ..self, gap: @gap - 1 } }
  Rotation { size: @size, start: if @start + 1 == @size { 0 } else { @start + 1 }, gap: @size }
}

pub proof fn places_never_share_a_slot(rotation: Rotation, first: Size, second: Size) {
  require first < rotation.size, second < rotation.size, first != second

  claim rotation.slot_of(first) != rotation.slot_of(second)
}
