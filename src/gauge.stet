// The wear that commits would put on a chip, counted without writing a byte. It follows the slots
// that a Plan writes, in the same order, so a change to one needs the same change to the other.
import ./chip { Endurance }
import ./counters { Counters }
import ./store { Store }

// What would come of a commit.
pub type Verdict = made | worn_out(slot: Size)

pub type Gauge {
  pub readonly endurance: Endurance,
  pub readonly wear: List<Size>,
  counters: Counters,
  stranded: List<Size>,
  planned: List<Size> = [],  // It's only kept so that a commit needn't allocate.
}

pub fn Gauge.new(engine: Store) -> Gauge {
  Gauge {
    endurance: engine.chip.endurance,
    wear: engine.chip.wear(),
    counters: engine.counters,
    stranded: engine.stranded.map(page => page.number),
  }
}

// Counts what `Store.commit` would write for these pages. If it would be refused for wear, this
// counts nothing.
pub fn Gauge.commit(edit self, pages: [Size]) -> Verdict {
  var counters = copy @counters
  @planned.clear()
  plan_finish(edit @planned, edit counters, @stranded)
  for index in 0..pages.size {
    @planned.push(counters.journal_slot(counters.sequence() + index))
  }

  counters = counters.after_commit(pages.size)
  plan_finish(edit @planned, edit counters, pages)

  for at, slot in @planned {
    if @wear[slot] == @endurance {
      for counted in @planned[..at] { @wear[counted] -= 1 }
      return :worn_out(slot)
    }

    @wear[slot] += 1
  }

  @counters = counters
  @stranded.clear()
  :made
}

// Adds these pages' own slots, and then those of each move that's due.
fn plan_finish(edit slots: List<Size>, edit counters: Counters, pages: [Size]) {
  for page in pages { slots.push(counters.page_slot(page)) }
  while counters.moves_due() > 0 {
    rotation = counters.rotation
    if rotation.place_in(rotation.neighbor()) is some(place) and place < counters.layout.pages {
      slots.push(rotation.gap)
    }

    note = counters.sequence()
    counters = counters.after_move()
    slots.push(counters.journal_slot(note))
  }
}
