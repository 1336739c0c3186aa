import ./helpers { RandomCommit, Shape, page }

// The proof is about runs that return. This looks for one that panics, on chips that wear out too.
test "the promise runs to its end" (shape: Shape, endurance: u8, tries: List<(RandomCommit, u8?)>) {
  layout = shape.layout()
  attempts = tries.map(((drawn, power)) => Attempt {
    pages: if drawn.size % 5 == 4 { [] } else { drawn.pages(layout) },
    cut_after: power.map(bytes => Size(Int(bytes) * 7 % 600)),
  })

  expect survives_every_cut(layout, 1 + Int(endurance), attempts)
}

test "the promise's plain list pads a short page, and skips a commit that's refused" {
  requests = [[page(1, [7])], [page(2, [])], [page(0, [1, 2, 3])], [page(1, [])]]
  attempts = requests.map(pages => Attempt { pages, cut_after: none })
  expect survives_every_cut(Shape { pages: 2, journal: 4, gap_every: 1 }.layout(), 9, attempts)
}

test "the promise about a marked log runs to its end" (endurance: u8, cuts: List<u8?>) {
  layout = Layout { pages: 3, page_size: 13, journal: 12, gap_every: 2 }
  log = Log.parse("0+1 1=ab\n1+2\n0+0\n".repeat(4), layout, 2)
  bytes = cuts.map(power => power.map(left => Size(Int(left) * 7 % 600)))
  expect plays_each_commit_once(layout, 1 + Int(endurance), log, each(false, true), bytes)
}
