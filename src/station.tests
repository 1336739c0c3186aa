import ./chip { PowerCut }
import ./helpers { commit, new_store, page, restarted }

const small = Layout { pages: 4, page_size: 9, journal: 8, gap_every: 3 }

test "the counts add up to the total, whenever the power is cut" (cuts: List<u8>) {
  var engine = new_store(small), station = Station.new(small, 3, 1)
  for cut in cuts {
    engine.cut_power_after(Int(cut) * 3)
    loop {
      commit(edit engine, station.next_fault(engine)) catch PowerCut(_) { break }
    }

    engine = restarted(engine)

    var sum: u64 = 0
    for kind in 1..=3 { sum += engine.read(kind).load_be64(0) }
    expect sum == engine.read(0).load_be64(0)
  }
}

test "a fault leaves the rest of its page alone, and a count never wraps" {
  var engine = new_store(small), station = Station.new(small, 1, 1)
  commit(edit engine, [page(1, [255, 255, 255, 255, 255, 255, 255, 254, 7])])
  commit(edit engine, station.next_fault(engine))
  expect station.counts(engine) == "fault 1: 18446744073709551615\ntotal: 1\n"
  expect engine.read(1)[8] == 7
  expect station.next_fault(engine) fails Problem.count_full(1)
}

test "a chip that can't hold the counts is refused" {
  expect Station.new(small, 4, 1) fails Problem.chip_too_small(4)
  expect Station.new(Layout { ..small, page_size: 7 }, 3, 1) fails Problem.chip_too_small(3)
  expect Station.new(Layout { ..small, journal: 7 }, 3, 1) fails Problem.chip_too_small(3)
}
