// The simulated memory chip: a row of slots that wear out, with a power supply that can be cut.

pub type Endurance = Int where 1 <= it <= 1_000_000_000

// A write covers a whole slot, so one count is the wear of all its bytes.
pub data Slot { bytes: List<u8>, wear: Size }

// `power_left` is how many more bytes it can write, if a cut is coming.
pub type Chip {
  pub readonly endurance: Endurance,
  pub readonly slots: List<Slot>,
  pub readonly power_left: Size?,
}
  claim every slot in @slots { slot.wear <= @endurance }

pub type PowerCut {}

pub fn Chip.new(endurance: Endurance, take slots: List<Slot>) -> Chip {
  require every slot in slots { slot.wear <= endurance }

  Chip { endurance, slots, power_left: none }
}

// With none, the power stays on.
pub fn Chip.cut_power_after(edit self, bytes: Size?) { @power_left = bytes }

pub fn Chip.wear(self) -> List<Size> { @slots.map(slot => slot.wear) }

pub fn Chip.writes_left(self, slot: Int) -> Size { @endurance - @slots[slot].wear }

// Writes the bytes in order. After a cut, the rest of the slot is as it was.
pub fn Chip.write(edit self, slot: Int, bytes: [u8]) {
  require 0 <= slot < @slots.size and bytes.size == @slots[slot].bytes.size
  require @slots[slot].wear < @endurance
  claim if succeeds { @slots[slot].bytes == bytes }
  claim if fails {
    old @power_left is some(left)
      and @slots[slot].bytes == bytes[..left] + (old @slots[slot].bytes)[left..]
  }

  claim fails == (old @power_left is some(left) and left < bytes.size)

  // Every write that reaches the slot is counted, even if it's cut short.
  claim @slots[slot].wear
    == old @slots[slot].wear + if bytes.size > 0 and old @power_left != 0 { 1 } else { 0 }
  claim @slots == (old @slots).with_item_at(slot, @slots[slot])

  var written = bytes.size
  if @power_left is some(left) {
    written = min(written, left)
    @power_left = left - written
  }

  if written > 0 {
    @slots[slot].bytes[..written].copy_from(bytes[..written])
    @slots[slot].wear += 1
  }

  if written < bytes.size { fail PowerCut {} }
}
