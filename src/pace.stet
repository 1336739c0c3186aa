// How often the gap has to move, for a busy page to get round a chip before it wears a slot out.
import ./chip { Endurance }
import ./layout { Interval, JournalSize, Layout, PageCount }

const slowest_default = 16

// About what each slot takes while a busy page goes once round the chip.
fn round_wear(pages: PageCount, journal: JournalSize, gap_every: Interval) -> Size {
  2 * (pages + journal + 1) * (gap_every + 1)
}

// The slowest pace at which a round takes at most half of a slot's life, or else the fastest.
pub fn default_for(pages: PageCount, journal: JournalSize, endurance: Endurance) -> Interval {
  spec slots = pages + journal + 1
  claim result <= 16
  claim result == 1 or 2 * slots * (result + 1) <= endurance / 2
  claim every slower in result + 1..=16 { 2 * slots * (slower + 1) > endurance / 2 }

  for gap_every in reverse 2..=slowest_default {
    if 2 * round_wear(pages, journal, gap_every) <= endurance { return gap_every }
  }

  1
}

pub fn wears_out_early(layout: Layout, endurance: Endurance) -> Bool {
  round_wear(layout.pages, layout.journal, layout.gap_every) > endurance
}
