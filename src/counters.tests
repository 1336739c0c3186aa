const small = Layout { pages: 3, page_size: 1, journal: 8, gap_every: 3 }

test "a move is due once the set number of writes has passed" {
  two = Counters.new(small).after_commit(2)
  expect two.moves_due() == 0

  four = two.after_commit(2)
  expect four.moves_due() == 1
  expect four.after_move().moves_due() == 0

  // The fourth write counts toward the second move.
  expect four.after_move().after_commit(2).moves_due() == 1
}

test "counters that the engine reaches are accepted, and their neighbors aren't" {
  var counters = Counters.new(small)
  for _ in 0..200 {
    counters = if counters.moves_due() > 0 {
      counters.after_move()
    } else {
      counters.after_commit(2)
    }

    Counters { rotation, writes, moves, .. } = counters
    expect Counters.of(small, rotation.start, rotation.gap, writes, moves) == counters
    expect Counters.of(small, rotation.start + 1, rotation.gap, writes, moves) is none
    expect Counters.of(small, rotation.start, rotation.gap + 1, writes, moves) is none
    expect Counters.of(small, rotation.start, rotation.gap, writes + 9, moves) is none
  }
}
