import ./chip { Chip }
import ./helpers { Change, Shape, commit, new_store, page, restarted }
import ./layout { Layout }
import ./player { Player }
import ./store { WornOut }

const small = Layout { pages: 12, page_size: 8, journal: 8, gap_every: 4 }

fn summary_of(engine: Store) -> Text { report.summary(engine.chip.wear(), engine.chip.endurance) }

test "the forecast comes true, and the chip outlasts a fixed address" {
  var engine = new_store(small, endurance: 2000), machine = Station.new(small, 3, 1), faults = 0
  predicted = forecast(engine, 3, 1, none)
  loop {
    commit(edit engine, machine.next_fault(engine)) catch WornOut(_) { break }
    faults += 1
  }

  expect predicted.contains(" wears out after {faults.with_commas()} more faults\n")
  expect predicted.ends_with(summary_of(engine))
  expect faults > 4 * 2000

  // It dies with over nine tenths of all its slots' life used.
  expect engine.chip.slots.sum(slot => Int(slot.wear)) * 10 > 9 * 2000 * small.slot_count()
}

test "a forecast stops at its limit" {
  expect forecast(new_store(small), 3, 1, 5).starts_with("nothing wears out in 5 more faults\n")
}

// A generated chip with a past: commits that may have been cut, counts that may be nearly full, and
// perhaps a damaged page.
data Used { shape: Shape, life: u8, commits: List<(Change, u8?)>, damaged: u8? }

fn Used.engine(self) -> Store {
  layout = Layout {
    ..@shape.layout(),
    pages: @shape.pages + 1,
    page_size: 12,
    journal: @shape.journal + 4,
  }

  var engine = new_store(layout, 1 + Int(@life) % 40)
  for (change, power) in @commits.first_items(8) {
    count = if change.value % 8 == 7 { u64.max_value() - 20 } else { u64(change.value % 2) }
    pages = change.pages(layout).map(given => page(given.number, count.be_bytes()))
    engine.cut_power_after(power.map(bytes => Size(Int(bytes) * 23 % 400)))
    commit(edit engine, pages) catch _ {}  // It may be cut, or refused for wear.
    engine = restarted(engine)
  }

  number = @damaged else return engine
  var slots = copy engine.chip.slots
  slots[engine.counters.page_slot(Int(number) % layout.pages)].bytes[12] ^= 1
  Store.mount(layout, Chip.new(engine.chip.endurance, slots))
}

// The slow model of a forecast: the engine itself makes each commit.
fn run_station(take engine: Store, kinds: Kinds, seed: Int, limit: Size?) -> Text {
  var machine = Station.new(engine.layout(), kinds, seed)
  var faults = 0
  var ending = "nothing wears out in"
  while faults != limit {
    commit(edit engine, machine.next_fault(engine)) catch WornOut(worn) {
      ending = "slot {worn.slot} wears out after"
      break
    }

    faults += 1
  }

  "{ending} {faults.with_noun("more fault")}\n"
    + "a total at a fixed address would last for {engine.chip.endurance} in all\n"
    + summary_of(engine)
}

fn run_log(take engine: Store, log: Log, limit: Size?, if_changed: Bool) -> Text {
  var made = 0, ending = "nothing wears out in", player = Player.new(log, if_changed)
  while made / log.commits.size != limit {
    at = made % log.commits.size
    if at == 0 { player = Player.new(log, if_changed) }
    worn: Size? = explained(() => {
      player.play(at, edit engine, (_, _) => {}) catch WornOut(refusal) { return refusal.slot }
      none
    }, line: log.commits[at].line)

    if worn is some(slot) {
      ending = "slot {slot} wears out after"
      break
    }

    made += 1
  }

  "{ending} {made.with_noun("more commit")}\n"
    + "that is {(made / log.commits.size).with_noun("whole pass", "whole passes")} of the log\n"
    + summary_of(engine)
}

test "the station's forecast is just what the engine does" (
  chip: Used,
  kinds: u8,
  seed: u8,
  limit: u8?,
) {
  set_time_limit(120s)
  engine = chip.engine()
  (count, faults) = (1 + Int(kinds) % chip.shape.pages, limit.map(most => Size(most)))
  expected = explained(() => run_station(engine, count, seed, faults)) catch stop {
    expect explained(() => forecast(engine, count, seed, faults)) fails Complaint {
      trouble,
      message,
    }
      and trouble == stop.trouble
      and message == stop.message
    return
  }

  expect forecast(engine, count, seed, faults) == expected
}

// There are few, so that many alter nothing, and some set a count that another has added up to.
table Action  | text: Str {
  add_nothing | "+0"
  clear       | "="
  add_one     | "+1"
  zero        | "=00"
  one         | "=0000000000000001"
  tail        | "=000000000000000001"
  add_much    | "+1000000000000000000"
}

// A line changes pages in turn, from the first. The chip's last page is left for the mark.
data Line { first: u8, action: Action, more: List<Action> }

fn Line.text(self, layout: Layout) -> Text {
  actions = [@action] + @more
  size = min(actions.size, min(layout.pages, layout.largest_commit()) - 1)
  List
    .filled_by(size, at => "{(Int(@first) + at) % (layout.pages - 1)}{actions[at].text}")
    .join(" ")
}

test "a log's forecast is just what the engine does" (
  chip: Used,
  first: Line,
  rest: List<Line>,
  passes: u8?,
) {
  set_time_limit(120s)
  (is_marked, if_changed) = (each(false, true), each(false, true))
  engine = chip.engine()
  layout = engine.layout()
  text = ([first] + copy rest.first_items(5)).map(line => line.text(layout) + "\n").join("")
  log = Log.parse(text, layout, if is_marked { layout.pages - 1 } else { none })
  limit: Size? = if if_changed { Size(passes else 200) } else { passes.map(most => Size(most)) }
  expected = explained(() => run_log(engine, log, limit, if_changed)) catch stop {
    expect forecast_log(engine, log, limit, if_changed) fails Complaint { trouble, message }
      and trouble == stop.trouble
      and message == stop.message
    return
  }

  expect forecast_log(engine, log, limit, if_changed) == expected
}
