import server/scenarios { CommandResult, run_command, write_file }
import ./chip { Chip }
import ./commands {
  chip_bytes, damage_slot, expect_warning, failure, on_new_machine, printed, unfinished_line,
  wide_chip, with_chip,
}
import ./helpers { RandomCommit, Shape, commit, new_store, page, restarted }
import ./layout { Layout }
import ./log_model { Line, Pace, log_of, model_chip, quiet }
import ./player { Player }
import ./store { WornOut }

const small = Layout { pages: 12, page_size: 8, journal: 8, gap_every: 4 }

fn summary_of(engine: Store) -> Text { report.summary(engine.chip.wear(), engine.chip.endurance) }

test "the forecast comes true, and the chip outlasts a fixed address" {
  var engine = new_store(small, endurance: 2000), machine = Station.new(small, 3, 1), faults = 0
  predicted = of_station(engine, 3, 1, none)
  loop {
    commit(edit engine, machine.next_fault(engine)) catch WornOut(_) { break }
    faults += 1
  }

  expect predicted.contains(" wears out after {faults.with_commas()} more faults\n")
  expect predicted.ends_with(summary_of(engine))
  expect faults > 4 * 2000

  // It dies with over nine tenths of all its slots' life used.
  expect engine.chip.slots.sum(slot => Int(slot.wear)) * 10 > 9 * 2000 * small.slot_count()
}

test "a forecast stops at its limit" {
  expect of_station(new_store(small), 3, 1, 5).starts_with("nothing wears out in 5 more faults\n")
}

// A generated chip with a past: commits that may have been cut, counts that may be nearly full, and
// perhaps a damaged page.
data Used { shape: Shape, life: u8, commits: List<(RandomCommit, u8?)>, damaged: u8? }

fn Used.engine(self) -> Store {
  layout = Layout {
    ..@shape.layout(),
    pages: @shape.pages + 1,
    page_size: 12,
    journal: @shape.journal + 4,
  }

  var engine = new_store(layout, 1 + Int(@life) % 40)
  for (drawn, power) in @commits.first_items(8) {
    count = if drawn.value % 8 == 7 { u64.max_value() - 20 } else { u64(drawn.value % 2) }
    pages = drawn.pages(layout).map(given => page(given.number, count.be_bytes()))
    engine.cut_power_after(power.map(bytes => Size(Int(bytes) * 23 % 400)))
    commit(edit engine, pages) catch _ {}  // It may be cut, or refused for wear.
    engine = restarted(engine)
  }

  number = @damaged else return engine
  var slots = copy engine.chip.slots
  slots[engine.counters.page_slot(Int(number) % layout.pages)].bytes[12] ^= 1
  Store.mount(layout, Chip.new(engine.chip.endurance, slots))
}

// The slow model of a forecast: the engine itself makes each commit.
fn run_station(take engine: Store, kinds: Kinds, seed: Int, limit: Size?) -> Text {
  var machine = Station.new(engine.layout(), kinds, seed)
  var faults = 0
  var ending = "nothing wears out in"
  while faults != limit {
    commit(edit engine, machine.next_fault(engine)) catch WornOut(worn) {
      ending = "slot {worn.slot} wears out after"
      break
    }

    faults += 1
  }

  "{ending} {faults.with_noun("more fault")}\n"
    + "a total at a fixed address would last for {engine.chip.endurance} in all\n"
    + summary_of(engine)
}

fn run_log(take engine: Store, log: Log, limit: Size?, if_changed: Bool) -> Text {
  var made = 0, ending = "nothing wears out in", player = Player.new(log, if_changed)
  while made / log.commits.size != limit {
    at = made % log.commits.size
    if at == 0 { player = Player.new(log, if_changed) }
    worn: Size? = explained(() => {
      player.play(at, edit engine, (_, _) => {}) catch WornOut(refusal) { return refusal.slot }
      none
    }, line: log.commits[at].line)

    if worn is some(slot) {
      ending = "slot {slot} wears out after"
      break
    }

    made += 1
  }

  "{ending} {made.with_noun("more commit")}\n"
    + "that is {(made / log.commits.size).with_noun("whole pass", "whole passes")} of the log\n"
    + summary_of(engine)
}

test "the station's forecast is just what the engine does" (
  chip: Used,
  kinds: u8,
  seed: u8,
  limit: u8?,
) {
  set_time_limit(120s)
  engine = chip.engine()
  (count, faults) = (1 + Int(kinds) % chip.shape.pages, limit.map(most => Size(most)))
  expected = explained(() => run_station(engine, count, seed, faults)) catch stop {
    expect explained(() => of_station(engine, count, seed, faults)) fails Complaint {
      trouble,
      message,
    }
      and trouble == stop.trouble
      and message == stop.message
    return
  }

  expect of_station(engine, count, seed, faults) == expected
}

// There are few, so that many alter nothing, and some set a count that another has added up to.
table Action  | text: Str {
  add_nothing | "+0"
  clear       | "="
  add_one     | "+1"
  zero        | "=00"
  one         | "=0000000000000001"
  tail        | "=000000000000000001"
  add_much    | "+1000000000000000000"
}

// A line changes pages in turn, from the first. The chip's last page is left for the mark.
data ActionLine { first: u8, action: Action, more: List<Action> }

fn ActionLine.text(self, layout: Layout) -> Text {
  actions = [@action] + @more
  size = min(actions.size, min(layout.pages, layout.largest_commit()) - 1)
  List
    .filled_by(size, at => "{(Int(@first) + at) % (layout.pages - 1)}{actions[at].text}")
    .join(" ")
}

test "a log's forecast is just what the engine does" (
  chip: Used,
  first: ActionLine,
  rest: List<ActionLine>,
  passes: u8?,
) {
  set_time_limit(120s)
  (is_marked, if_changed) = (each(false, true), each(false, true))
  engine = chip.engine()
  layout = engine.layout()
  text = ([first] + copy rest.first_items(5)).map(line => line.text(layout) + "\n").join("")
  log = Log.parse(text, layout, if is_marked { layout.pages - 1 } else { none })
  limit: Size? = if if_changed { Size(passes else 200) } else { passes.map(most => Size(most)) }
  expected = explained(() => run_log(engine, log, limit, if_changed)) catch stop {
    expect of_log(engine, log, limit, if_changed) fails Complaint { trouble, message }
      and trouble == stop.trouble
      and message == stop.message
    return
  }

  expect of_log(engine, log, limit, if_changed) == expected
}

test "a forecast is of the station or of a log, and not of both" with scenarios {
  with_chip(wide_chip, () => {
    write_file("log", "0+1\n")
    for option in ["--faults 1", "--kinds 3", "--seed 1"] {
      outcome = run_command("forecast chip --log log {option}")
      expect outcome.exit_code == 2 and outcome.stderr.contains("--log can't be used with")
    }

    for option in ["--mark 4", "--passes 1"] {
      outcome = run_command("forecast chip {option}")
      expect outcome.exit_code == 2 and outcome.stderr.contains("need --log")
    }

    expect printed("forecast chip --faults 99")
      == printed("forecast chip --faults 99 --kinds 3 --seed 1")
  })
}

test "a log's forecast stops after its passes, and leaves the chip alone" with scenarios {
  with_chip(wide_chip, () => {
    before = chip_bytes()
    write_file("log", "0+1\n")
    expect printed("forecast chip --log log --passes 1")
      == "nothing wears out in 1 more commit\nthat is 1 whole pass of the log\n"
        + "wear: least 0, mean 0, most 1, of 1,000 tolerated\n"
    expect printed("forecast chip --log log --passes 0")
      .starts_with("nothing wears out in 0 more commits\nthat is 0 whole passes of the log\n")

    write_file("log", "0+1\n1+1\n")
    expect printed("forecast chip --log log --mark 4 --passes 616")
      .starts_with("nothing wears out in 1,232 more commits\nthat is 616 whole passes of the log\n")
    expect chip_bytes() == before
  })
}

test "a log's forecast leaves out an unfinished line just when it has a mark" with scenarios {
  last = each("1+1", "1+", "# Tues")
  with_chip(wide_chip, () => {
    write_file("log", "0+1\n")
    finished = printed("forecast chip --log log --mark 4 --passes 9")
    write_file("log", "0+1\n{last}")
    expect run_command("forecast chip --log log --mark 4 --passes 9")
      == CommandResult { stdout: finished, stderr: unfinished_line }

    write_file("log", last)
    expect run_command("forecast chip --log log --mark 4") == CommandResult {
      exit_code: 2,
      stderr: unfinished_line + "gapring: the log has no commits\n",
    }

    write_file("log", "0+1\n1+1")
    expect printed("forecast chip --log log --passes 9")
      .starts_with("nothing wears out in 18 more commits\n")
  })
}

test "a log's forecast writes the mark whatever it holds, but stops for other troubles"
    with scenarios {
  with_chip(wide_chip, () => {
    _ = printed("write chip 3=01")
    damage_slot(2)
    write_file("log", "0+1\n")
    for page in [2, 3] {
      _ = printed("forecast chip --log log --mark {page} --passes 9")
    }

    expect run_command("forecast chip --log log --mark 0")
      == failure(2, "line 1: page 0 is the mark, so the log can't change it")

    write_file("log", "0+1\n2+1\n")
    expect run_command("forecast chip --log log") == failure(5, "line 2: page 2 is damaged")
    write_file("log", "\n0+9223372036854775808\n")
    expect run_command("forecast chip --log log")
      == failure(2, "line 2: the count in page 0 can't go that high")
    write_file("log", "# nothing yet\n")
    expect run_command("forecast chip --log log") == failure(2, "the log has no commits")
  })
}

test "a forecast with --if-changed needs a log and an end" with scenarios {
  with_chip(wide_chip, () => {
    write_file("log", "0= 1+0\n2=\n")
    for options in ["", " --log log", " --passes 1", " --faults 1", " --log log --mark 4"] {
      outcome = run_command("forecast chip --if-changed{options}")
      expect outcome.exit_code == 2 and outcome.stderr.contains("--log")
    }

    expect printed("forecast chip --if-changed --log log --passes 1000")
      == "nothing wears out in 2,000 more commits\nthat is 1,000 whole passes of the log\n"
        + "wear: least 0, mean 0, most 0, of 1,000 tolerated\n"
  })
}

// The forecast's mark is the same after every pass, where a real one would have grown.
test "a forecast never leaves out the mark for being unchanged" with scenarios {
  with_chip(wide_chip, () => {
    write_file("log", "0=\n1+0\n")
    write_file("marks", "4=01\n")
    expect printed("forecast chip --log log --mark 4 --if-changed --passes 100").lines().last()
      == printed("forecast chip --log marks --passes 100").lines().last()
  })
}

const status_report = """
    4 pages of 12 bytes, a journal of 12 slots, and a move every 2 writes
    start 0, gap 14, after 5 writes and 2 moves

    slot  holds       wear
       0  page 0         3  ##############################
       1  page 1         1  ##########
       2  page 2         1  ##########
       3  page 3         0
       4  journal 0      1  ##########
       5  journal 1      1  ##########
       6  journal 2      1  ##########
       7  journal 3      1  ##########
       8  journal 4      1  ##########
       9  journal 5      1  ##########
      10  journal 6      1  ##########
      11  journal 7      0
      12  journal 8      0
      13  journal 9      0
      14  gap            0
      15  journal 10     0
      16  journal 11     0

    wear: least 0, mean 1, most 3, of 1,000 tolerated

    """

test "a status log wears the chip only for what changes, and is forecast so" with scenarios {
  on_new_machine(() => {
    _ = printed("format c --pages 4 --page-size 12 --journal 12 --gap-every 2 --endurance 1000")
    shut = "0=01 1=05 2+0\n"
    write_file("status.log", "{shut}{shut}# the door opens\n0=02 1=0500 2+1\n0=02 1=05 2+0\n{shut}")
    write_file("live.log", "0=01 2+1\n0=02 2+1\n0=03 2+")

    expect printed("write c 0=01 1= 2+0 --if-changed") == ""
    expect printed("write c 0=0100 1+0 --if-changed --cut-after 0") == ""
    expect run_command("write c 0=01 1= 2= 3= --if-changed")
      == failure(2, "too many pages for one commit, which holds 3")
    expect printed("play c status.log --if-changed") == "played 5 commits, skipped 0\n"
    expect printed("report c") == status_report
    expect printed("forecast c --log status.log --if-changed --passes 5000")
      == "slot 2 wears out after 10,752 more commits\nthat is 2,150 whole passes of the log\n"
        + "wear: least 982, mean 997, most 1,000, of 1,000 tolerated\n"
    expect run_command("forecast c --log live.log --mark 3 --passes 10") == CommandResult {
      stdout: "nothing wears out in 20 more commits\nthat is 10 whole passes of the log\n"
        + "wear: least 6, mean 10, most 20, of 1,000 tolerated\n",
      stderr: unfinished_line,
    }
  })
}

// Makes a chip that will soon wear out, and may have a commit or moves to finish.
fn cut_short_lived_chip(pace: Pace, endurance: Int, cut: u8) {
  advice = if pace == 1 { "" } else { ": try --gap-every 1" }
  expect_warning("format chip {model_chip} --gap-every {pace} --endurance {endurance}", advice)
  _ = run_command("write chip 0+1 1+1 --cut-after {Int(cut) * 37 % 300}")
}

fn worn_line_and_slot(outcome: CommandResult) -> (Int, Text) {
  expect outcome.exit_code == 4
  [_, "line", line, "slot", slot, ..] = outcome.stderr.words().list() else panic("{outcome.stderr}")
  (line.trim_suffix(":").to_int() else panic("a line has a number"), "{slot}")
}

// What a forecast should have said of a chip that has now taken this many of the log's commits.
fn forecast_of(ending: Str, made: Int, lines: [Line]) -> Text {
  wear = printed("report chip").lines().last() else panic("a report has lines")
  "{ending} {made.with_noun("more commit")}\n"
    + "that is {(made / lines.size).with_noun("whole pass", "whole passes")} of the log\n{wear}\n"
}

test "a log's forecast is just what the chip then takes" (
  pace: Pace,
  life: u8,
  first: Line,
  rest: List<Line>,
  cut: u8,
  is_marked: Bool,
) with scenarios {
  set_time_limit(120s)
  lines = [first] + copy rest.first_items(4)
  endurance = 1 + Int(life) % 12
  mark = if is_marked { " --mark 3" } else { "" }
  on_new_machine(() => {
    cut_short_lived_chip(pace, endurance, cut)
    write_file("log", log_of(lines))
    predicted = printed("forecast chip --log log{mark}")

    // A commit takes two writes or more, so 17 slots can't last for this many passes.
    write_file("log", log_of(lines).repeat(9 * endurance))
    (line, slot) = worn_line_and_slot(run_command("play chip log{mark}"))
    expect predicted == forecast_of("slot {slot} wears out after", line - 1, lines)
  })
}

test "a forecast with --if-changed is just what a play of each pass then does" (
  pace: Pace,
  life: u8,
  first: Line,
  rest: List<Line>,
  cut: u8,
  is_marked: Bool,
) with scenarios {
  set_time_limit(120s)
  lines = quiet([first] + copy rest.first_items(4))
  options = if is_marked { "--if-changed --mark 3" } else { "--if-changed" }
  on_new_machine(() => {
    cut_short_lived_chip(pace, 1 + Int(life) % 6, cut)
    write_file("log", log_of(lines))
    predicted = printed("forecast chip --log log {options} --passes 8")

    var ending = "nothing wears out in", made = 8 * lines.size
    for pass in 0..8 {
      skipped = if is_marked { pass } else { 0 }
      write_file("log", log_of(lines).repeat(skipped + 1))
      outcome = run_command("play chip log {options}")
      if outcome.exit_code == 0 { continue }

      (line, slot) = worn_line_and_slot(outcome)
      ending = "slot {slot} wears out after"
      made = (pass - skipped) * lines.size + line - 1
      break
    }

    expect predicted == forecast_of(ending, made, lines)
  })
}
