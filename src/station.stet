// A station machine that counts its faults. Page 0 has the total, and page N the count of fault N,
// each as a big-endian number in the page's first 8 bytes. A fault adds to both in one commit, so
// the counts always add up to the total.
import random
import ./change { count_size, with_added }
import ./layout { Layout }
import ./record { Page }
import ./store { Store }

pub type Kinds = Int where it >= 1

pub type Station { kinds: Kinds, rng: random.Rng }

pub type Problem = chip_too_small(kinds: Kinds) | count_full(page: Size)

Problem is Shown {
  fn text(self) -> LogLine {
    match self {
      :chip_too_small(kinds) =>
        "the station needs pages 0 to {kinds}, of 8 bytes or more, and a journal of 8 slots or more"
      :count_full(page) => "the count in page {page} can't go any higher"
    }
  }
}

pub fn Station.new(layout: Layout, kinds: Kinds, seed: Int) -> Station {
  if kinds >= layout.pages or layout.page_size < count_size or layout.largest_commit() < 2 {
    fail Problem.chip_too_small(kinds)
  }

  Station { kinds, rng: random.new(seed) }
}

// The pages that count one more fault, of a random kind.
pub fn Station.next_pages(edit self) -> [Size; 2] { [0, Size(1 + @rng.below(@kinds))] }

// The commit that adds one to each of those.
pub fn Station.next_fault(edit self, engine: Store) -> List<Page> {
  [total, kind] = @next_pages()
  [incremented(engine, total), incremented(engine, kind)]
}

fn incremented(engine: Store, number: Size) -> Page {
  contents = with_added(engine.read(number), 1) else fail Problem.count_full(number)
  Page { number, contents }
}

pub fn Station.counts(self, engine: Store) -> Text {
  var text = ""
  for kind in 1..=@kinds {
    text.add("fault {kind}: {engine.read(Size(kind)).load_be64(0)}\n")
  }

  text + "total: {engine.read(0).load_be64(0)}\n"
}
