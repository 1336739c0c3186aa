// What the engine's tests share.
import ./layout { Layout }
import ./record { Page }
import ./store { Store }

pub fn new_store(layout: Layout, endurance: Int = 1_000_000) -> Store {
  Store.mount(layout, store.format(layout, endurance))
}

pub fn commit(edit engine: Store, pages: [Page]) {
  engine.commit(pages, (_, _) => {})
}

// What the engine makes of its chip when the power comes back.
pub fn restarted(engine: Store) -> Store {
  var chip = copy engine.chip
  chip.cut_power_after(none)
  Store.mount(engine.layout(), chip)
}

pub fn page(number: Size, contents: [u8]) -> Page { Page { number, contents } }

pub fn contents(engine: Store) -> List<List<u8>> {
  var all = List<List<u8>>()
  for number in 0..engine.layout().pages { all.push(engine.read(number)) }
  all
}

// The plain model of a commit.
pub fn applied(take model: List<List<u8>>, pages: [Page]) -> List<List<u8>> {
  for change in pages { model[change.number] = change.contents }
  model
}

// A generated chip, small enough that the gap laps it within a few commits.
pub data Shape { pages: Int, journal: Int, gap_every: Int }
  where 1 <= pages <= 4 and 4 <= journal <= 13 and 1 <= gap_every <= 4

pub fn Shape.layout(self) -> Layout {
  Layout { pages: @pages, page_size: 2, journal: @journal, gap_every: @gap_every }
}

// A generated commit, which fits any layout with two bytes to a page.
pub data Change { first: u8, size: u8, value: u8 }

pub fn Change.pages(self, layout: Layout) -> List<Page> {
  size = 1 + Int(@size) % min(layout.largest_commit(), layout.pages)
  List.filled_by(size, index => page((Int(@first) + index) % layout.pages, [@value, u8(index)]))
}
