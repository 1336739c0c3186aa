import ./helpers { Change, Shape, applied, commit, contents, new_store, page, restarted }

const small = Layout { pages: 3, page_size: 2, journal: 4, gap_every: 3 }

test "a new chip reads as zeros, and a short page is padded" {
  var engine = new_store(small)
  commit(edit engine, [page(1, [7])])
  expect contents(engine) == [[0, 0], [7, 0], [0, 0]]
}

test "pages match a plain list, and the gap keeps time" (shape: Shape, changes: List<Change>) {
  layout = shape.layout()
  var engine = new_store(layout), model = contents(engine), writes = 0
  for change in changes {
    pages = change.pages(layout)
    commit(edit engine, pages)
    model = applied(model, pages)
    writes += pages.size

    expect contents(engine) == model
    expect engine.counters.rotation.gap
      == layout.places() - writes / shape.gap_every % layout.slot_count()
    expect restarted(engine) == engine
  }
}

test "a commit that's refused changes nothing" {
  var engine = new_store(small)
  expect commit(edit engine, [page(0, [1]), page(3, [1])]) fails Refusal.no_such_page(3, 3)
  expect commit(edit engine, [page(1, [1]), page(1, [2])]) fails Refusal.repeated_page(1)
  expect commit(edit engine, [page(2, [1, 2, 3])]) fails Refusal.too_long(2, 2)
  expect commit(edit engine, [page(0, []), page(1, []), page(2, [])]) fails Refusal.too_many_pages(
    2
  )
  expect engine.read(3) fails Refusal.no_such_page(3, 3)
  expect engine == new_store(small)
}

test "every slot that changes is handed over to be saved" (shape: Shape, changes: List<Change>) {
  var engine = new_store(shape.layout()), saved = copy engine.chip.slots
  for change in changes {
    engine.commit(change.pages(shape.layout()), (chip, slots) => {
      for slot in slots { saved[slot] = chip.slots[slot] }
      expect saved == chip.slots
    })

    expect saved == engine.chip.slots
  }
}
