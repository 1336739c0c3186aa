// The format command, and the pace that it picks.
import server/scenarios { run_command }
import ./chip { Endurance }
import ./commands { chip_bytes, expect_warning, failure, on_new_machine, printed }
import ./helpers { commit, new_store, page }
import ./layout { Layout }
import ./store { WornOut }

fn new_small_report(interval: Str, endurance: Int) -> Text {
  """
    3 pages of 1 byte, a journal of 4 slots, and a move every {interval}
    start 0, gap 7, after 0 writes and 0 moves

    slot  holds      wear
       0  page 0        0
       1  page 1        0
       2  page 2        0
       3  journal 0     0
       4  journal 1     0
       5  journal 2     0
       6  journal 3     0
       7  gap           0

    wear: least 0, mean 0, most 0, of {endurance} tolerated

    """
}

// With a move every 2 writes, a round wears each of these 8 slots 48 times.
test "format fits the pace to the chip" with scenarios {
  on_new_machine(() => {
    expect printed("format a --pages 3 --page-size 1 --journal 4 --endurance 96") == ""
    expect printed("report a") == new_small_report("2 writes", 96)
    expect printed("format b --pages 3 --page-size 1 --journal 4 --endurance 95") == ""
    expect printed("report b") == new_small_report("1 write", 95)
    expect printed("format usual") == ""
    expect printed("report usual").contains(", and a move every 16 writes\n")
  })
}

test "format warns of a chip that will wear out early, and still makes it" with scenarios {
  on_new_machine(() => {
    options = "--pages 3 --page-size 1 --journal 4 --gap-every 2"
    expect_warning("format c {options} --endurance 47", ": try --gap-every 1")
    expect printed("report c") == new_small_report("2 writes", 47)
    expect printed("format enough {options} --endurance 48") == ""
    expect_warning("format d --pages 4096 --endurance 10000")

    // There's nothing to warn of if no chip was made.
    expect run_command("format c {options} --endurance 47")
      == failure(1, "\"c\": it already exists")
  })
}

// Commits one page over and over, until it has been in every slot of a new chip or wear stops it.
fn does_a_busy_page_go_round(layout: Layout, endurance: Endurance, busy: Size) -> Bool {
  var engine = new_store(layout, endurance), visited = Set<Size>()
  while visited.size < layout.slot_count() {
    commit(edit engine, [page(busy, [1])]) catch WornOut(_) { return false }
    if engine.chip.slots.any(slot => slot.wear == endurance) { return false }
    visited.add(engine.counters.page_slot(busy))
  }

  true
}

// The endurance is twice the wear of a round at `interval`, and a little more if there's some to
// spare.
data Frail { pages: Int, journal: Int, interval: Int, spare: Int, busy: Size }
  where 1 <= pages <= 12 and 4 <= journal <= 12 and 1 <= interval <= 18 and 0 <= spare <= 20

test "a busy page visits every slot of any chip that has the life for it" (
  chip: Frail,
  is_pace_given: Bool,
) with scenarios {
  set_time_limit(120s)
  Frail { pages, journal, interval, spare, busy } = chip
  endurance = 4 * (pages + journal + 1) * (interval + 1) + spare
  on_new_machine(() => {
    options = "--pages {pages} --page-size 1 --journal {journal} --endurance {endurance}"
    _ = printed(
      "format chip {options}" + if is_pace_given { " --gap-every {interval}" } else { "" }
    )
    gap_every = chip_bytes().be32(20) else panic("the label has the pace")
    layout = Layout { pages, page_size: 1, journal, gap_every }
    expect does_a_busy_page_go_round(layout, endurance, busy % pages)
  })
}
