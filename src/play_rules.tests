// The rules that must always hold of additions and logs, tried against the model in log_model.tests
// under generated logs, cuts, disk faults and overlapping runs.
import sim
import server/scenarios {
  CommandResult, check_concurrent, power_loss, read_file_bytes, run_command, write_file,
}
import ./commands { chip_bytes, printed, unfinished_line, with_chip }
import ./log_model { Line, Pace, log_of, model, model_chip, quiet }

// Expects the chip to have just the lines that its mark counts, and returns that count.
fn marked_count(lines: [Line]) -> Int {
  pages = printed("read chip 3 0 1 2")
  count = pages[2..18].parse_digits(16) else panic("a page is printed in hex")
  expect count <= lines.size and pages.cut('\n').1 == model(lines[..count])
  count
}

// The log grows by some bytes, which may end anywhere in a line, and is played until a cut.
data Run { growth: u8, cut: u8 }

test "each commit is made once and in order, however the log grows and play is cut" (
  pace: Pace,
  lines: List<Line>,
  runs: List<Run>,
) with scenarios {
  set_time_limit(120s)
  check_growing_log(pace, lines, runs, "--mark 3")
}

fn check_growing_log(pace: Pace, lines: [Line], runs: [Run], options: Str) {
  whole = log_of(lines)
  with_chip("{model_chip} --gap-every {pace}", () => {
    var size = 0, count = 0
    for run in runs.first_items(12) {
      size += Int(run.growth) % 64
      text = whole.first_bytes(size)
      write_file("log", text)
      outcome = run_command("play chip log {options} --cut-after {Int(run.cut) * 37 % 1000}")
      before = replace(edit count, marked_count(lines))
      expect before <= count <= text.count("\n")
      if outcome.exit_code == 3 { continue }
      expect count == text.count("\n")
      expect outcome.stdout == "played {(count - before).with_noun("commit")}, skipped {before}\n"
    }

    write_file("log", whole)
    expect printed("play chip log {options}").ends_with(", skipped {count.with_commas()}\n")
    expect marked_count(lines) == lines.size
  })
}

table Content | text: Str {
  addition    | "0+1"
  comment     | "# note"
  blank       | ""
  wrong       | "9+1"
}

table Ending | text: Str {
  lf         | "\n"
  crlf       | "\r\n"
  cr         | "\r"
}

// The rows are the lines as whoever wrote the log sees them. A refusal counts lines by their LFs.
test "however its lines end, a log is refused at its first wrong line or no commit is passed over" (
  given: List<(Content, Ending)>,
  is_marked: Bool,
) with scenarios {
  set_time_limit(120s)
  rows = given.first_items(4)
  text = rows.map(((content, ending)) => content.text + ending.text).join("")

  var wrong_line: Int? = none, additions = 0, at = 0
  for (content, ending) in rows {
    line = text[..at].count("\n") + 1
    at += content.text.size + ending.text.size
    is_unfinished = not text[at - 1..].has('\n')
    has_stray_cr = ending is :cr and at < text.size and text[at] != '\n'
    if is_marked and is_unfinished and not has_stray_cr { break }

    // Without an LF to come, a CR at the very end is part of the line, which only a comment allows.
    if has_stray_cr or content is :wrong or (content is not :comment and is_unfinished) {
      wrong_line = line
      break
    }

    if content is :addition { additions += 1 }
  }

  with_chip(model_chip, () => {
    write_file("log", text)
    before = chip_bytes()
    mark = if is_marked { " --mark 3" } else { "" }
    if wrong_line is some(line) {
      for command in ["play chip log{mark}", "forecast chip --log log --passes 1{mark}"] {
        outcome = run_command(command)
        expect outcome.exit_code == 2 and outcome.stderr.starts_with("gapring: line {line}: ")
      }

      expect chip_bytes() == before
    } else {
      expect run_command("play chip log{mark}") == CommandResult {
        stdout: "played {additions.with_noun("commit")}, skipped 0\n",
        stderr: if is_marked and text.ends_with("\r") { unfinished_line } else { "" },
      }
    }
  })
}

const sample: List<Line> = [
  Line { first: 0, has_two: true, is_addition: true, value: 1 },
  Line { first: 1, has_two: false, is_addition: false, value: 16 },
  Line { first: 1, has_two: true, is_addition: true, value: 4 },
]

test "each commit is made once, whatever happens to the process or the real disk" with scenarios {
  set_time_limit(120s)
  with_chip("{model_chip} --gap-every 2", () => {
    write_file("log", log_of(sample))
    outcome = simulate(() => run_command("play chip log --mark 3"))
    count = marked_count(sample)
    if outcome.exit_code == 0 { expect count == sample.size }

    // After a disk error, a power loss may still undo the last commit that `read` showed.
    again = printed("play chip log --mark 3")
    expect again.ends_with(", skipped {count}\n")
      or (outcome.exit_code == 1 and again.ends_with(", skipped {count - 1}\n"))
    power_loss()
    expect marked_count(sample) == sample.size
  })
}

table Overlapping | arguments: Str {
  marked          | "play chip log --mark 3"
  unmarked        | "play chip log"
  addition        | "write chip 0+8 1+8"
}

test "plays and additions at once act as if one ran after the other" with scenarios {
  set_time_limit(120s)
  (first, second) = (each(Overlapping.all), each(Overlapping.all))
  with_chip("{model_chip} --gap-every 2", () => {
    write_file("log", log_of(sample[..2]))
    check_concurrent(first.arguments, second.arguments, reads: ["read chip"])
  })
}

test "a play isn't refused because another has played more of a growing log" with scenarios {
  operation = each(1..=12)
  with_chip("{model_chip} --gap-every 2", () => {
    write_file("log", log_of(sample[..1]))
    (first, second) = sim.pause_at_file_operation(
      operation,
      1s,
      () => run_command("play chip log --mark 3"),
      _ => {
        write_file("log", log_of(sample))
        run_command("play chip log --mark 3")
      },
    )

    expect first.exit_code == 0 and second?.exit_code == 0
    expect marked_count(sample) == sample.size
  })
}

test "with --if-changed too, each commit is made once however the log grows and play is cut" (
  pace: Pace,
  lines: List<Line>,
  runs: List<Run>,
) with scenarios {
  set_time_limit(120s)
  check_growing_log(pace, quiet(lines), runs, "--mark 3 --if-changed")
}

test "just the changes that alter the model's pages are written" (pace: Pace, given: List<Line>)
    with scenarios {
  set_time_limit(120s)
  lines = quiet(given.first_items(20))
  with_chip("{model_chip} --gap-every {pace}", () => {
    write_file("twin", chip_bytes())
    write_file("log", log_of(lines))
    expect printed("play chip log --if-changed")
      == "played {lines.size.with_noun("commit")}, skipped 0\n"

    var remaining = ""
    for at, line in lines {
      (before, after) = (model(lines[..at]), model(lines[..at + 1]))
      for page in line.pages() {
        if before.lines()[page] != after.lines()[page] { remaining.add("{after.lines()[page]} ") }
      }

      remaining.add("\n")
    }

    write_file("remaining", remaining)
    _ = printed("play twin remaining")
    expect read_file_bytes("twin") == chip_bytes()
  })
}

test "a line that was left out isn't played later, over a write" (steps: List<(Line, Bool)>)
    with scenarios {
  set_time_limit(120s)
  lines = quiet(steps.first_items(12).map(step => step.0))
  with_chip("{model_chip} --gap-every 2", () => {
    var log = ""
    for at, line in lines {
      if steps[at].1 {
        log.add(line.text())
      } else {
        _ = printed("write chip {line.text().trim()}")
      }

      write_file("log", log)
      _ = printed("play chip log --mark 3 --if-changed")
      expect printed("read chip 0 1 2") == model(lines[..at + 1])
    }
  })
}

// The second and the last have nothing left.
const repeating: List<Line> = [sample[1], sample[1], sample[0], Line { ..sample[2], value: 0 }]

test "with --if-changed too, each commit is made once whatever happens to the process or the disk"
    with scenarios {
  set_time_limit(120s)
  with_chip("{model_chip} --gap-every 2", () => {
    write_file("log", log_of(repeating))
    outcome = simulate(() => run_command("play chip log --mark 3 --if-changed"))
    count = marked_count(repeating)
    if outcome.exit_code == 0 { expect count == repeating.size }

    _ = printed("play chip log --mark 3 --if-changed")
    power_loss()
    expect marked_count(repeating) == repeating.size
  })
}

// If the first run's sync failed, the page reads as written, but the disk doesn't have it yet.
test "a write that's repeated and has nothing left survives a power loss" with scenarios {
  set_time_limit(120s)
  with_chip("{model_chip} --gap-every 2", () => {
    _ = simulate(() => run_command("write chip {sample[1].text().trim()} --if-changed"))
    _ = printed("write chip {sample[1].text().trim()} --if-changed")
    power_loss()
    expect printed("read chip 0 1 2") == model(sample[1..2])
  })
}

test "runs at once compare their changes with what the other left" with scenarios {
  set_time_limit(120s)
  first = each("write chip 0= 1=02 --if-changed", "play chip log --mark 3 --if-changed")
  second = each("write chip 0=01 1=02 --if-changed", "play chip log --mark 3 --if-changed")
  with_chip("{model_chip} --gap-every 2", () => {
    write_file("log", "0= 1+1\n0=\n")
    check_concurrent(first, second, reads: ["read chip", "report chip"])
  })
}
