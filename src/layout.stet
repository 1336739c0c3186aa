// How a chip is divided up. It's chosen when the chip is formatted, and never changes.
import ./rotation { RingSize }

// These keep the numbers of slots and pages within the 16 bits that the journal has for them.
pub type PageCount = Int where 1 <= it <= 32_768
pub type JournalSize = Int where 4 <= it <= 16_384

pub type PageSize = Int where 1 <= it <= 4096
pub type Interval = Int where 1 <= it <= 1_000_000_000

// The pages are the ring's first places, and the journal's positions follow them. So the journal
// circles the gap just as the pages do.
pub data Layout { pages: PageCount, page_size: PageSize, journal: JournalSize, gap_every: Interval }

pub fn Layout.places(self) -> RingSize { @pages + @journal }

pub fn Layout.slot_count(self) -> Size { @places() + 1 }

// Each page takes an entry in the journal, and may earn a move that takes a note. So a commit uses
// at most half of the journal, and the next one starts on other positions.
pub fn Layout.largest_commit(self) -> Size { @journal / 4 }
