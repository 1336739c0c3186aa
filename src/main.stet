// The command that drives the engine.
import cli
import codec
import io
import system
import ./change
import ./chip { Endurance }
import ./forecast
import ./image { BadImage, Image, Loaded }
import ./layout { Interval, JournalSize, Layout, PageCount, PageSize }
import ./log { Log }
import ./pace
import ./player { Player }
import ./report
import ./salvage { Salvage }
import ./station { Kinds, Station }
import ./store { DamagedPage, WornOut }
import ./trouble { Complaint, Trouble, explained }

// Keeps pages on a simulated memory chip, and spreads their wear by circling them past a gap.
type Command =
  | format(chip: cli.File, Format)  // make a new chip, whose pages are zeros
  // commit each PAGE=HEX or PAGE+N, all or nothing
  | write(chip: cli.File, changes: Changes, Write)
  | play(chip: cli.File, log: cli.File, Play)  // commit each line of the log, as write would
  | read(chip: cli.File, pages: List<Size>)  // print these pages, or all, as PAGE=HEX
  | recover(chip: cli.File, Power)  // finish what a power cut left undone
  | report(chip: cli.File)  // show the wear on every slot
  | station(chip: cli.File, Shift)  // commit random faults to the counters, and print them
  | forecast(chip: cli.File, Outlook)  // run the station or a log on a copy until it wears out

type Changes = List<Text> where it.size > 0

data Format {
  pages: PageCount = 32,      // how many pages it holds
  page_size: PageSize = 32,   // bytes in a page
  journal: JournalSize = 16,  // slots for the journal: four for each page of the largest commit
  // page writes between moves of the gap: by default the largest N from 1 to 16 for which
  // 2 * (pages + journal + 1) * (N + 1) is at most half the endurance, or 1 if there's none
  gap_every: Interval?,
  endurance: Endurance = 100_000,  // writes that a slot tolerates
}

data Power {
  cut_after: Size?,  // cut the power once this many bytes have reached the chip
}

data Write {
  if_changed: Bool,  // leave out each change that would leave its page as it is
  cut_after: Size?,  // cut the power once this many bytes have reached the chip
}

data Play {
  mark: Size?,       // remember in this page what's been played, and skip that next time
  if_changed: Bool,  // leave out each change that would leave its page as it is
  cut_after: Size?,  // cut the power once this many bytes have reached the chip
}

const default_kinds = 3
const default_seed = 1

data Shift {
  faults: Size = 1000,           // how many faults happen
  kinds: Kinds = default_kinds,  // how many fault counters there are, besides the total
  seed: Int = default_seed,      // picks each fault's kind
  cut_after: Size?,              // cut the power once this many bytes have reached the chip
}

data Outlook {
  faults: Size?,     // stop after this many faults
  kinds: Kinds?,     // how many fault counters there are, besides the total (3 by default)
  seed: Int?,        // picks each fault's kind (1 by default)
  log: cli.File?,    // play this log over and over, in place of the station
  mark: Size?,       // with --log: write this page in each commit too, as play does
  passes: Size?,     // with --log: stop after playing it this many times
  if_changed: Bool,  // with --log and --passes: leave out changes as play does
}
  where log is none or (faults is none and kinds is none and seed is none),
    "--log can't be used with --faults, --kinds or --seed",
    log is not none or (mark is none and passes is none), "--mark and --passes need --log",
    not if_changed or (log is not none and passes is not none),
    "--if-changed needs --log and --passes, since the chip may never wear out"

Command is cli.Cli
Write is cli.Cli { cut_after as "--cut-after BYTES" }
Play is cli.Cli { mark as "--mark PAGE", cut_after as "--cut-after BYTES" }
Shift is cli.Cli { cut_after as "--cut-after BYTES" }
Outlook is cli.Cli { log as "--log LOG", mark as "--mark PAGE" }
Power is cli.Cli { cut_after as "--cut-after BYTES" }

fn format(path: Path, options: Format) {
  Format { pages, page_size, journal, gap_every, endurance } = options
  fitting = pace.default_for(pages, journal, endurance)
  layout = Layout { pages, page_size, journal, gap_every: gap_every else fitting }
  image.create(path, layout, endurance)

  if pace.wears_out_early(layout, endurance) {
    advice = if layout.gap_every == fitting { "" } else { ": try --gap-every {fitting}" }
    io.print_error(
      "gapring: the chip may wear out early, before a busy page has gone round it{advice}"
    )
  }
}

fn write(path: Path, words: [Text], options: Write) {
  changes = change.parse_all(words.map(word => word.bytes))
  var chip = Image.open(path)
  change.check(chip.engine.layout(), changes)
  chip.cut_power_after(options.cut_after)

  var pages = change.pages_for(changes, chip.engine)
  if options.if_changed { pages = change.without_unchanged(pages, chip.engine) }
  chip.commit_remaining(changes, pages) catch WornOut(worn) {
    if pages.is_empty() { fail cannot_finish(worn) }
    fail worn
  }
}

const unfinished_warning =
  "gapring: the log ends with an unfinished line, which is left for the next run"

// Whether reading it may wait for another program. If it can't be looked at, reading it says why.
fn is_stream(path: Path) -> Bool {
  found = io.stat(path) catch io.Error(_) { return false }
  found?.kind is some(:pipe | :socket | :char_device)
}

fn play(path: Path, log_path: Path, options: Play) {
  // A stream is read before the chip is locked, since its writer may need the chip. A file is read
  // afterward, or it could be shorter than the log that the run ahead of this one has marked.
  streamed = if is_stream(log_path) { io.read(log_path) } else { none }
  var chip = Image.open(path)
  text = streamed else io.read(log_path)
  log = Log.parse(text, chip.engine.layout(), options.mark)
  skipped = log.played_on(chip.engine)
  if log.has_unfinished_line { io.print_error(unfinished_warning) }

  chip.cut_power_after(options.cut_after)
  if skipped == log.commits.size { finish(edit chip) }
  var player = Player.new(log, options.if_changed)
  for at in skipped..log.commits.size {
    explained(() => chip.play(edit player, at), line: log.commits[at].line)
  }

  drop(chip)  // Whoever reads the output may be waiting for it.
  played = log.commits.size - skipped
  io.write_stdout("played {played.with_noun("commit")}, skipped {skipped.with_commas()}\n")
}

fn recover(path: Path, power: Power) {
  var chip = Image.open(path)
  chip.cut_power_after(power.cut_after)
  finish(edit chip)
}

fn finish(edit chip: Image) {
  chip.commit([]) catch WornOut(worn) { fail cannot_finish(worn) }
}

// For a run with no commit of its own to refuse. The one that it would finish has been made.
fn cannot_finish(worn: WornOut) -> Complaint {
  Complaint {
    trouble: :worn_out,
    message: "slot {worn.slot} is worn out, so what the cut left can't be finished",
  }
}

// A damaged page, a damaged wear count or a lost commit doesn't hide the other pages: they're
// printed, and then the command fails.
fn read(path: Path, wanted: [Size]) -> u8 {
  Loaded { layout, chip, has_bad_wear } = image.unmounted_snapshot(path)
  pages = Salvage.new(layout, chip)
  numbers = if wanted.is_empty() { List.filled_by(layout.pages, n => Size(n)) } else { copy wanted }

  var output = "", exit_code: u8 = 0
  if pages.has_lost_commit {
    exit_code = complain(:damaged, "the last commit is lost, since only part of it is left")
  }

  for number in numbers {
    contents = pages.read(number) catch DamagedPage(damage) {
      exit_code = complain(:damaged, "{damage}")
      continue
    }

    output.add("{number}={codec.hex(contents)}\n")
  }

  io.write_stdout(output)
  if has_bad_wear { fail BadImage.bad_wear }
  exit_code
}

fn run_station(path: Path, shift: Shift) {
  var chip = Image.open(path)
  var machine = Station.new(chip.engine.layout(), shift.kinds, shift.seed)
  chip.cut_power_after(shift.cut_after)
  for _ in 0..shift.faults { chip.commit(machine.next_fault(chip.engine)) }
  counts = machine.counts(chip.engine)
  drop(chip)  // Whoever reads the output may be waiting for it.
  io.write_stdout(counts)
}

fn run_forecast(path: Path, outlook: Outlook) {
  engine = image.snapshot(path)
  if outlook.log is some(file) {
    log = Log.parse(io.read(file.path()), engine.layout(), outlook.mark)
    if log.has_unfinished_line { io.print_error(unfinished_warning) }
    io.write_stdout(forecast.of_log(engine, log, outlook.passes, outlook.if_changed))
  } else {
    (kinds, seed) = (outlook.kinds else default_kinds, outlook.seed else default_seed)
    io.write_stdout(forecast.of_station(engine, kinds, seed, outlook.faults))
  }
}

fn run(command: Command) -> u8 {
  match command {
    :format(chip, options) => format(chip.path(), options)
    :write(chip, changes, options) => write(chip.path(), changes, options)
    :play(chip, log, options) => play(chip.path(), log.path(), options)
    :read(chip, pages) => return read(chip.path(), pages)
    :recover(chip, power) => recover(chip.path(), power)
    :report(chip) => io.write_stdout(report.report(image.snapshot(chip.path())))
    :station(chip, shift) => run_station(chip.path(), shift)
    :forecast(chip, outlook) => run_forecast(chip.path(), outlook)
  }

  0
}

fn complain(trouble: Trouble, message: Str) -> u8 {
  io.report(trouble.exit_code, "gapring: {system.unquoted_line(message)}")
}

fn main() -> u8 {
  command = cli.read<Command>("gapring") catch e { return cli.report(e) }
  explained(() => run(command)) catch complaint { complain(complaint.trouble, complaint.message) }
}
