import ./helpers { Change, Shape, page }

// The proof is about runs that return. This looks for one that panics, on chips that wear out too.
test "the promise runs to its end" (shape: Shape, endurance: u8, tries: List<(Change, u8?)>) {
  layout = shape.layout()
  attempts = tries.map(((change, power)) => Attempt {
    pages: if change.size % 5 == 4 { [] } else { change.pages(layout) },
    cut_after: power.map(bytes => Size(Int(bytes) * 7 % 600)),
  })

  expect survives_every_cut(layout, 1 + Int(endurance), attempts)
}

test "the promise's plain list pads a short page, and skips a commit that's refused" {
  requests = [[page(1, [7])], [page(2, [])], [page(0, [1, 2, 3])], [page(1, [])]]
  attempts = requests.map(pages => Attempt { pages, cut_after: none })
  expect survives_every_cut(Shape { pages: 2, journal: 4, gap_every: 1 }.layout(), 9, attempts)
}
