import ./helpers { commit, new_store, page }

const small = Layout { pages: 3, page_size: 9, journal: 8, gap_every: 2 }

test parse {
  "3=00fF"                 => Change { page: 3, action: :set([0, 255]) }
  "3="                     => Change { page: 3, action: :set([]) }
  "03+007"                 => Change { page: 3, action: :add(7) }
  "0+0"                    => Change { page: 0, action: :add(0) }
  "0+18446744073709551615" => Change { page: 0, action: :add(u64.max_value()) }
}

test "an amount is only decimal digits, below 2^64" {
  word = each("0+18446744073709551616", "0+", "+1", "0++1", "0+-1", "0+ff", "0+1=00", "0=00+1")
  expect parse(word) is none
}

test "an addition carries through the count, and leaves the other bytes alone" {
  var engine = new_store(small)
  commit(edit engine, [page(1, [0, 255, 255, 255, 255, 255, 255, 254, 7])])
  expect pages_for(parse_all(["1+3", "0=ab"]), engine)
    == [page(1, [1, 0, 0, 0, 0, 0, 0, 1, 7]), page(0, [0xab])]
}

test "only an addition needs a page of 8 bytes" {
  expect check(Layout { ..small, page_size: 8 }, parse_all(["0=01", "1+0"])) succeeds
  expect check(Layout { ..small, page_size: 7 }, parse_all(["0=01"])) succeeds
  expect check(Layout { ..small, page_size: 7 }, parse_all(["0=01", "1+0"])) fails :no_count(1)
}

test "a page is left out just when it has the same bytes once it's padded" {
  var engine = new_store(small)
  commit(edit engine, [page(1, [0, 7, 0, 9])])
  same = each("1=00070009", "1=0007000900", "1=000700090000000000", "1+0", "0=", "0=00", "0+0")
  expect without_unchanged(pages_for(parse_all([same.bytes]), engine), engine).is_empty()

  for other in ["1=", "1=0007", "1=000700", "1=00070008", "1=000700090000000001", "1+1", "0=0001"] {
    pages = pages_for(parse_all([other.bytes]), engine)
    expect without_unchanged(pages, engine) == pages
  }
}
