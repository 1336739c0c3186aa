// Works out where the engine had got to, from nothing but the chip's slots. It writes nothing.
import ./chip { Chip }
import ./counters { Counters }
import ./layout { Layout }
import ./record { Page, Record }

// `stranded` is the latest commit's pages that are in the journal, but not yet in their own slots.
pub data State { counters: Counters, stranded: List<Page> }

pub type JournalLost {}

JournalLost is Shown {
  fn text(self) -> LogLine { "the journal is too damaged to say where the pages are" }
}

pub fn recover(layout: Layout, chip: Chip) -> State {
  // The journal has no fixed address, so it's found by looking in every slot. Counters only go in
  // the journal once all that came before them is in its own slot, so the newest can be trusted.
  records = chip.slots.map(slot => record.decode(layout, slot.bytes))
  newest = records.filter_map(counters_in).max_by(counters => counters.sequence())
    else fail JournalLost {}

  pages = whole_commit(records, newest) else return State { counters: newest, stranded: [] }
  counters = newest.after_commit(pages.size)
  stranded = pages.filter(page => {
    records[counters.page_slot(page.number)] != :page(page, counters.writes)
  })

  State { counters, stranded }
}

fn counters_in(found: Record) -> Counters? {
  match found {
    :entry(entry) => entry.before
    :moved(counters) => counters
    :blank | :page(_, _) => none
  }
}

// The commit that started from these counters, unless any of its entries is missing.
fn whole_commit(records: [Record], before: Counters) -> List<Page>? {
  :entry(first) = records[before.journal_slot(before.sequence())] else return none
  var pages = List<Page>()
  for index in 0..first.size {
    :entry(entry) = records[before.journal_slot(before.sequence() + index)] else return none
    if entry.before != before or entry.size != first.size or entry.digest != first.digest {
      return none
    }

    pages.push(entry.page)
  }

  pages
}
