import ./chip { Chip, PowerCut }
import ./helpers { RandomCommit, Shape, commit, new_store, page, restarted }
import ./layout { Layout }
import ./record

const small = Layout { pages: 2, page_size: 1, journal: 4, gap_every: 2 }

// Page 0 takes three writes, and the journal takes three entries and the note of one move.
test "the report has every slot's wear" {
  var engine = new_store(small, endurance: 3)
  for _ in 0..3 { commit(edit engine, [page(0, [1])]) }

  expect report(engine) == """
    2 pages of 1 byte, a journal of 4 slots, and a move every 2 writes
    start 0, gap 5, after 3 writes and 1 move

    slot  holds      wear
       0  page 0        3  ##############################  worn out
       1  page 1        0
       2  journal 0     1  ##########
       3  journal 1     1  ##########
       4  journal 2     1  ##########
       5  gap           0
       6  journal 3     1  ##########

    wear: least 0, mean 1, most 3, of 3 tolerated

    """
}

test "the report says what a cut left unfinished" {
  var engine = new_store(small)
  commit(edit engine, [page(0, [1])])
  engine.cut_power_after(40)
  expect commit(edit engine, [page(0, [2])]) fails PowerCut {}

  expect report(restarted(engine))
    .contains("\nunfinished: 1 page only in the journal, 1 move due\n")
}

test "the report points out a damaged page" {
  var slots = copy new_store(small).chip.slots
  slots[1].bytes[5] ^= 1
  expect report(Store.mount(small, Chip.new(9, slots))).contains("1  page 1 (damaged)")
}

// The number in each row of the table, which follows what the slot holds.
fn reported_wear(text: Str) -> List<Int?> {
  rows = text.split_text("\n\n").list()[1].lines()
  column_end = rows[0].size
  rows[1..].map(row => row[..column_end].words().last()?.replace(",", "").to_int())
}

test "the report counts every write, even one that's cut" (
  shape: Shape,
  tries: List<(RandomCommit, u8)>,
) {
  layout = shape.layout()
  var engine = new_store(layout), counts = List.filled(layout.slot_count(), 0)
  for (drawn, power) in tries {
    budget = Int(power) * 7 % 600
    var left = budget
    engine.cut_power_after(budget)
    engine.commit(drawn.pages(layout), (_, slots) => {
      for slot in slots {
        if left > 0 { counts[slot] += 1 }
        left -= record.slot_size(layout)
      }
    }) catch PowerCut(_) {}

    engine = restarted(engine)
  }

  expect reported_wear(report(engine)) == counts.map(count => some(count))
}
