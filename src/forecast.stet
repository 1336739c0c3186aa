// How long a chip will last under the station's faults, or under a log's commits. The engine would
// take minutes to make them all, so a Gauge counts their wear and a Draft follows their pages.
import ./change { BadChange }
import ./draft { Draft }
import ./gauge { Gauge, Verdict }
import ./log { Log }
import ./report
import ./station { Kinds, Station }
import ./store { Store }
import ./trouble { Complaint, explained }

// Follows the station's commits until the chip would wear out, or has counted `limit` faults.
pub fn of_station(engine: Store, kinds: Kinds, seed: Int, limit: Size?) -> Text {
  var machine = Station.new(engine.layout(), kinds, seed)
  var draft = Draft.new(engine), gauge = Gauge.new(engine)
  life = repeat_until_worn(limit, pass_size: 1, commit: _ => {
    pages = machine.next_pages()
    for page in pages {
      draft.add(page, 1) catch BadChange(_) { fail station.Problem.count_full(page) }
    }

    gauge.commit(pages)
  })

  remark = "a total at a fixed address would last for {gauge.endurance.with_commas()} in all"
  describe(life, "more fault", remark, gauge)
}

// Follows the whole log over and over, whatever its mark holds, until the chip would wear out or
// `limit` passes are done. Each pass is one run of `play`.
pub fn of_log(engine: Store, log: Log, limit: Size?, if_changed: Bool) -> Text {
  if log.commits.is_empty() {
    fail Complaint { trouble: :request, message: "the log has no commits" }
  }

  var rehearsal = Rehearsal.new(engine, log, if_changed)
  life = repeat_until_worn(limit, pass_size: log.commits.size, commit: at => {
    explained(() => rehearsal.play(at), line: log.commits[at].line)
  })

  remark = "that is {life.passes.with_noun("whole pass", "whole passes")} of the log"
  describe(life, "more commit", remark, rehearsal.gauge)
}

// How many commits and whole passes were made, and the slot that refused the next one, if any did.
data Life { commits: Int, passes: Int, worn_slot: Size? }

// Makes up to `limit` passes of `pass_size` commits. `commit` is given its position in the pass.
fn repeat_until_worn<E>(
  limit: Size?,
  pass_size: Size,
  commit: fn(Size) -> Verdict fails E,
) -> Life {
  var commits = 0, passes = 0
  while passes != limit {
    for at in 0..pass_size {
      if commit(at) is :worn_out(slot) { return Life { commits, passes, worn_slot: slot } }
      commits += 1
    }

    passes += 1
  }

  Life { commits, passes, worn_slot: none }
}

fn describe(life: Life, noun: Str, remark: Str, gauge: Gauge) -> Text {
  ending = if life.worn_slot is some(slot) {
    "slot {slot} wears out after"
  } else {
    "nothing wears out in"
  }

  "{ending} {life.commits.with_noun(noun)}\n{remark}\n"
    + report.summary(gauge.wear, gauge.endurance)
}

// What a Player would do with a log, on a gauge in place of the chip.
type Rehearsal {
  engine: read Store,
  log: read Log,
  if_changed: Bool,
  draft: Draft,
  gauge: Gauge,
  is_mark_behind: Bool = false,
  pages: List<Size> = [],  // It's only kept so that a line needn't allocate.
}

fn Rehearsal.new(engine: Store, log: Log, if_changed: Bool) -> Rehearsal {
  Rehearsal { engine, log, if_changed, draft: Draft.new(engine), gauge: Gauge.new(engine) }
}

// Plays the commit that's next. A worn-out slot stops the run.
fn Rehearsal.play(edit self, at: Size) -> Verdict {
  changes = @log.commits[at].changes
  @pages.clear()
  for given in changes {
    is_altered = @draft.apply(given)
    if is_altered or not @if_changed { @pages.push(given.page) }
  }

  can_mark_wait = @pages.is_empty() and at + 1 < @log.commits.size
  if @log.mark_page_number is some(page) and not can_mark_wait { @pages.push(page) }

  // Wear only refuses an empty commit if no commit can be made, so the engine is still up to date.
  if @gauge.commit(@pages) is :worn_out(slot)
      and (not @pages.is_empty() or change.names_unfinished(changes, @engine)) {
    if @is_mark_behind and @log.mark_page_number is some(page) { _ = @gauge.commit([page]) }
    return :worn_out(slot)
  }

  @is_mark_behind = @pages.is_empty()
  :made
}
