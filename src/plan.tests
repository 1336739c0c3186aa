import ./layout { Layout }

// Pages 0 and 1 start in slots 0 and 1, the journal in slots 2 to 9, and the gap in slot 10.
const small = Layout { pages: 2, page_size: 1, journal: 8, gap_every: 2 }

fn page(number: Size) -> Page { Page { number, contents: [9] } }

fn Plan.slots(self) -> List<List<Size>> { @batches.map(batch => batch.map(write => write.slot)) }

test "a commit goes to the journal before its own slots" {
  plan = Plan.new(Counters.new(small), [], [page(1)])
  expect plan.slots() == [[2], [1]]
}

test "a move follows the set number of writes, and a journal slot isn't copied" {
  plan = Plan.new(Counters.new(small), [], [page(1), page(0)])
  expect plan.slots() == [[2, 3], [1, 0], [4]]
  expect plan.counters.rotation.gap == 9
}

test "a page is copied into the gap before the move is noted" {
  var counters = Counters.new(small)
  for _ in 0..8 { counters = counters.after_commit(2).after_move() }

  plan = Plan.new(counters.after_commit(2), [], [])
  expect plan.slots() == [[2], [5]]
  expect plan.batches[0][0].source == :page_in(1, 1)
}

test "what a cut left undone comes before the next commit" {
  plan = Plan.new(Counters.new(small).after_commit(2), [page(0)], [page(1)])
  expect plan.slots() == [[0], [4], [5], [1]]
}
