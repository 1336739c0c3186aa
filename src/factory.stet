// Formatting: what a new chip holds.
import ./chip { Chip, Endurance, Slot }
import ./counters { Counters }
import ./layout { Layout }
import ./record { Page, Record }
import ./recovery { State }
import ./soundness { keeps, records_on }

// A chip as it leaves the factory: every page is zeros, and nothing is worn.
pub fn format(layout: Layout, endurance: Endurance) -> Chip {
  claim keeps(
    records_on(layout, result),
    State { counters: Counters.new(layout), stranded: [] },
    soundness.zeros(layout),
  )

  records = first_records(layout)
  erased = List.filled(record.slot_size(layout), u8(0))
  chip = Chip.new(endurance, records.map(held => Slot { bytes: held.encode(erased), wear: 0 }))
  chip
}

fn first_records(layout: Layout) -> List<Record> {
  claim keeps(
    result,
    State { counters: Counters.new(layout), stranded: [] },
    soundness.zeros(layout),
  )

  counters = Counters.new(layout)
  var records = List.filled(layout.slot_count(), Record.blank)
  for number in 0..layout.pages {
    page = Page { number, contents: List.filled(layout.page_size, u8(0)) }
    records[counters.page_slot(number)] = :page(page, 0)
  }

  for position in 0..layout.journal {
    invariant every slot in 0..records.size {
      if slot < layout.pages {
        is_new_page(records[slot], layout, slot)
      } else if slot < layout.pages + position {
        records[slot] == :moved(counters)
      } else {
        records[slot] is :blank
      }
    }

    records[counters.journal_slot(position)] = :moved(counters)
  }

  records
}

spec fn is_new_page(found: Record, layout: Layout, number: Int) -> Bool {
  found is :page(page, 0)
    and page.number == number
    and page.contents == repeated_byte(0, layout.page_size)
}
