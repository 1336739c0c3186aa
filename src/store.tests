import ./helpers { RandomCommit, Shape, applied, commit, contents, new_store, page, restarted }

const small = Layout { pages: 3, page_size: 2, journal: 8, gap_every: 3 }

test "a new chip reads as zeros, and a short page is padded" {
  var engine = new_store(small)
  commit(edit engine, [page(1, [7])])
  expect contents(engine) == [[0, 0], [7, 0], [0, 0]]
}

test "pages match a plain list, and the gap keeps time" (
  shape: Shape,
  commits: List<RandomCommit>,
) {
  layout = shape.layout()
  var engine = new_store(layout), model = contents(engine), writes = 0
  for drawn in commits {
    pages = drawn.pages(layout)
    commit(edit engine, pages)
    model = applied(model, pages)
    writes += pages.size

    expect contents(engine) == model
    expect engine.counters.rotation.gap
      == layout.places() - writes / shape.gap_every % layout.slot_count()
    expect restarted(engine) == engine
  }
}

test "a commit that's refused changes nothing" {
  var engine = new_store(small)
  expect commit(edit engine, [page(0, [1]), page(3, [1])]) fails Refusal.no_such_page(3, 3)
  expect commit(edit engine, [page(1, [1]), page(1, [2])]) fails Refusal.repeated_page(1)
  expect commit(edit engine, [page(2, [1, 2, 3])]) fails Refusal.too_long(2, 2)
  expect commit(edit engine, [page(0, []), page(1, []), page(2, [])]) fails Refusal.too_many_pages(
    2
  )
  expect engine.read(3) fails Refusal.no_such_page(3, 3)
  expect engine == new_store(small)
}

test "every slot that changes is handed over to be saved" (
  shape: Shape,
  commits: List<RandomCommit>,
) {
  var engine = new_store(shape.layout()), saved = copy engine.chip.slots
  for drawn in commits {
    engine.commit(drawn.pages(shape.layout()), (chip, slots) => {
      for slot in slots { saved[slot] = chip.slots[slot] }
      expect saved == chip.slots
    })

    expect saved == engine.chip.slots
  }
}

test "the latest slots are those of the last commit and move, and no others" {
  var engine = new_store(small)
  expect engine.latest_slots().is_empty()

  commit(edit engine, [page(0, [1])])
  expect engine.latest_slots() == [0, 3]

  // The third write earns a move, whose note goes in slot 6.
  commit(edit engine, [page(1, [1]), page(2, [1])])
  expect engine.latest_slots() == [1, 2, 4, 5, 6]
}

// One slot may take the journal's records in two commits in a row, if the gap passes it between
// them.
fn expect_bookkeeping_to_wander(layout: Layout, commits: [RandomCommit]) {
  var engine = new_store(layout), streaks = List.filled(layout.slot_count(), 0)
  for drawn in commits {
    var used = Set<Size>()
    engine.commit(drawn.pages(layout), (chip, slots) => {
      for slot in slots {
        if record.decode(layout, chip.slots[slot].bytes) is not :page(_, _) { used.add(slot) }
      }
    })

    for slot in 0..streaks.size {
      streaks[slot] = if used.has(slot) { streaks[slot] + 1 } else { 0 }
      expect streaks[slot] < 3
    }
  }
}

test "no slot takes bookkeeping in three commits in a row" {
  layout = Layout {
    pages: each(1, 4, 30),
    page_size: 2,
    journal: each(4..=12),
    gap_every: each(1..=3),
  }

  drawn = RandomCommit { first: 0, size: u8(each(0..3)), value: 1 }
  expect_bookkeeping_to_wander(layout, List.filled(200, drawn))
}

test "bookkeeping wanders under any pattern of commits" (
  shape: Shape,
  pattern: List<RandomCommit>,
) {
  var commits = List<RandomCommit>()
  for _ in 0..20 { commits.extend(pattern.first_items(20)) }
  expect_bookkeeping_to_wander(shape.layout(), commits)
}

test "one hot page wears every slot alike" {
  layout = Layout { pages: 20, page_size: 1, journal: 8, gap_every: 5 }
  var engine = new_store(layout)
  for _ in 0..layout.places() * layout.slot_count() * layout.gap_every {
    commit(edit engine, [page(3, [1])])
  }

  wear = engine.chip.slots.map(slot => slot.wear).sorted()
  expect wear[wear.size - 1] * 100 <= wear[0] * 105
}

test "a slot takes exactly as many writes as it tolerates" {
  var engine = new_store(Layout { ..small, gap_every: 100 }, endurance: 5)
  for value in 1..=5 { commit(edit engine, [page(2, [u8(value)])]) }
  expect commit(edit engine, [page(2, [6])]) fails WornOut { slot: 2 }

  commit(edit engine, [page(0, [6])])
  expect contents(engine) == [[6, 0], [0, 0], [5, 0]]
}

test "wearing out changes nothing" (shape: Shape, drawn: RandomCommit, endurance: u8) {
  var engine = new_store(shape.layout(), 1 + Int(endurance) % 30)
  loop {
    before = copy engine
    commit(edit engine, drawn.pages(shape.layout())) catch WornOut(_) {
      expect engine == before
      return
    }
  }
}

test "a commit is refused only if it would outwear a slot" (
  shape: Shape,
  commits: List<RandomCommit>,
  endurance: u8,
) {
  layout = shape.layout()
  var engine = new_store(layout, 1 + Int(endurance) % 8)
  for drawn in commits {
    var sturdy = Store.mount(layout, Chip.new(1000, engine.chip.slots))
    commit(edit sturdy, drawn.pages(layout))
    commit(edit engine, drawn.pages(layout)) catch WornOut(worn) {
      expect sturdy.chip.slots[worn.slot].wear > engine.chip.endurance
      continue
    }

    expect engine.chip.slots == sturdy.chip.slots
  }
}
