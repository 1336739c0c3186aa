import ./helpers { commit, new_store }
import ./layout { Layout }

const small = Layout { pages: 12, page_size: 8, journal: 8, gap_every: 4 }

test "the forecast comes true, and the chip outlasts a fixed address" {
  var engine = new_store(small, endurance: 2000), machine = Station.new(small, 3, 1), faults = 0
  predicted = forecast(engine, 3, 1, none)
  loop {
    commit(edit engine, machine.next_fault(engine)) catch WornOut(_) { break }
    faults += 1
  }

  expect predicted.contains(" wears out after {faults.with_commas()} more faults\n")
  expect predicted.ends_with(report.summary(engine))
  expect faults > 4 * 2000

  // It dies with over nine tenths of all its slots' life used.
  expect engine.chip.slots.sum(slot => Int(slot.wear)) * 10 > 9 * 2000 * small.slot_count()
}

test "a forecast stops at its limit" {
  expect forecast(new_store(small), 3, 1, 5).starts_with("nothing wears out in 5 more faults\n")
}
