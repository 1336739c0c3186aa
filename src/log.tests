import ./trouble { Complaint }

const small = Layout { pages: 3, page_size: 8, journal: 8, gap_every: 2 }

test "a log's commits keep their lines' numbers" {
  text = concat(["# caf", [0xe9], "\n\t0+1  \t1=ab \r\n\r\n \t\n#\n2+2"])
  expect Log.parse(text, small).commits == [
    Commit { line: 2, changes: change.parse_all(["0+1", "1=ab"]) },
    Commit { line: 6, changes: change.parse_all(["2+2"]) },
  ]

  expect Log.parse("", small).commits.is_empty()
}

test "the first line that's wrong whatever the pages hold is named" {
  wrong = each(
    "0+1 1",
    "3+1",
    "0+1 0=",
    "0= 1= 2=",
    "0=010203040506070809",
    "0+1 # why",
    " # why",
    "0+1\r1+1",
    "0+1\r\r",
    "0+1\u{c}1+1",
  )

  expect Log.parse("0+1\n\n{wrong}\nworse\n", small) fails Complaint { trouble: :request, message }
    and message.starts_with("line 3: ")
}
