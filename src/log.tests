import codec
import ./helpers { Seal, commit, new_store, page }
import ./trouble { Complaint }

const small = Layout { pages: 3, page_size: 8, journal: 8, gap_every: 2 }

test "a log's commits keep their lines' numbers" {
  text = concat(["# caf", [0xe9], "\n\t0+1  \t1=ab \r\n\r\n \t\n#\n2+2"])
  expect Log.parse(text, small).commits.map(found => (found.line, found.changes))
    == [(2, change.parse_all(["0+1", "1=ab"])), (6, change.parse_all(["2+2"]))]
  expect Log.parse("", small).commits.is_empty()
}

test "the first line that's wrong whatever the pages hold is named" {
  wrong = each(
    "0+1 1",
    "3+1",
    "0+1 0=",
    "0= 1= 2=",
    "0=010203040506070809",
    "0+1 # why",
    " # why",
    "0+1\r1+1",
    "0+1\r\r",
    "0+1\u{c}1+1",
  )

  expect Log.parse("0+1\n\n{wrong}\nworse\n", small) fails Complaint { trouble: :request, message }
    and message.starts_with("line 3: ")
}

const marked = Layout { pages: 4, page_size: 13, journal: 12, gap_every: 2 }

test "a marked log's last line is left out just when it has no ending" {
  (text, count, is_left_out) =
    each(("", 0, false), ("0+1", 0, true), ("0+1\r\n", 1, false), ("0+1\n\n0+1\r", 1, true))
  log = Log.parse(text, marked, 3)
  expect log.commits.size == count and log.has_unfinished_line == is_left_out
}

// A new chip that has had the whole of this log, with its mark in page 3.
fn after_playing(text: Str) -> Store {
  var engine = new_store(marked)
  log = Log.parse(text, marked, 3)
  for at in 0..log.commits.size { commit(edit engine, log.pages_for(at, engine)) }
  engine
}

// Chips keep their marks from one build to the next. This hash was worked out apart from the
// code, from the comment in mark.stet.
test "a mark's bytes are as documented" {
  expect codec.hex(after_playing("0+300 1=00ab00\n2=00\n").read(3)) == "00000000000000024bfc12cd00"
}

test "an older build's mark is found in its own log, and in no other" {
  var engine = new_store(marked)
  commit(edit engine, [page(3, codec.from_hex("000000000000000208fa5ea3") else panic("it's hex"))])
  expect Log.parse("0+300 1=00ab00\n2=00\n0+1\n", marked, 3).played_on(engine) == 2
  expect Log.parse("0+301 1=00ab00\n2=00\n0+1\n", marked, 3).played_on(engine) fails :other_log(3)
}

test "a mark is found in a log that begins with the same commits, however they're written" {
  text = each("0+1 1=ab\n2+1\n", "#\n 0+1\t1=ab\r\n\n2+1\n0+5\n", "00+01 1=AB00\n2+1\n")
  expect Log.parse(text, marked, 3).played_on(after_playing("0+1 1=ab\n2+1\n")) == 2
  expect Log.parse(text, marked, 3).played_on(new_store(marked)) == 0
}

test "a mark isn't found in any other log" {
  text = each(
    "",
    "0+1 1=ab\n",
    "0+1\n1=ab 2+1\n",
    "1=ab 0+1\n2+1\n",
    "2+1\n0+1 1=ab\n",
    "0+2 1=ab\n2+1\n",
    "0+1 1=00ab\n2+1\n",
    "0+1 1=ab\n1+1\n",
    "0+1 1=ab\n2=0000000000000001\n",
  )

  expect Log.parse(text, marked, 3).played_on(after_playing("0+1 1=ab\n2+1\n")) fails :other_log(3)
}

fn log_of_records(seal: Seal, records: [[u8; 2]]) -> Text {
  records.map(record => "0={codec.hex(seal.after(record))} 1+1\n").join("")
}

test "whatever checksums the records carry, a mark is found just in a log that has the same ones" (
  before: List<[u8; 2]>,
  played: [u8; 2],
  other: [u8; 2],
  after: List<[u8; 2]>,
) {
  set_time_limit(120s)
  seal = each(Seal.all)
  engine = after_playing(log_of_records(seal, before + [played] + after))
  log = Log.parse(log_of_records(seal, before + [other] + after), marked, 3)
  if other == played {
    expect log.played_on(engine) == log.commits.size
  } else {
    expect log.played_on(engine) fails :other_log(3)
  }
}

test "a page that differs from a mark in any byte isn't one" {
  var engine = after_playing(each("", "0+1\n"))
  var held = engine.read(3)
  held[each(0..13)] ^= 0x80
  commit(edit engine, [page(3, held)])
  expect Log.parse("0+1\n0+1\n", marked, 3).played_on(engine) fails :other_log(3)
}
