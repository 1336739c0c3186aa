import codec

const small = Layout { pages: 3, page_size: 2, journal: 8, gap_every: 1 }

fn empty_slot() -> List<u8> { List.filled(slot_size(small), u8(0)) }

fn sample_entry() -> Entry {
  before = Counters.new(small).after_commit(1).after_move()
  Entry { before, size: 2, commit_hash: 0xaabbccdd, page: Page { number: 2, contents: [7, 8] } }
}

fn read_back(record: Record) -> Record { decode(small, record.encode(empty_slot())) }

test "each kind of record reads back" {
  entry = sample_entry()
  records: List<Record> = [:blank, :page(entry.page, 1 << 46), :entry(entry), :moved(entry.before)]
  for record in records { expect read_back(record) == record }
}

// Chips have to stay readable from one build to the next.
test "an entry's bytes are as documented" {
  slot = Record.entry(sample_entry()).encode(empty_slot())
  expect codec.hex(slot[..slot.size - 5])
    == "01" + "02" + "0000000a" + "0000000000000001" + "0000000000000001" + "0002aabbccdd00020708"

  // These hashes were worked out apart from the code.
  expect codec.hex(slot[slot.size - 5..]) == "46ca996a" + "81"
  expect commit_hash_of([sample_entry().page, Page { number: 0, contents: [1, 2] }]) == 0xc674e5a2
}

test "a record that doesn't fit the layout reads as blank" {
  entry = sample_entry()
  expect read_back(:page(Page { number: 3, contents: [7, 8] }, 1)) == :blank
  expect read_back(:page(entry.page, 1 << 56)) == :blank
  expect read_back(:entry(Entry { ..entry, size: 0 })) == :blank
  expect read_back(:entry(Entry { ..entry, size: 3 })) == :blank
  expect read_back(:entry(Entry { ..entry, before: entry.before.after_commit(1) })) == :blank
  expect read_back(:moved(Counters.new(Layout { ..small, pages: 4 }))) == :blank
}
