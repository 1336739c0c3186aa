// How long a chip will last under the station's faults, or under a log's commits. The engine would
// take minutes to make them all, so a Gauge counts their wear and a Draft follows their pages.
import ./change { BadChange }
import ./draft { Draft }
import ./gauge { Gauge, Verdict }
import ./log { Log }
import ./report
import ./station { Kinds, Station }
import ./store { Store }
import ./trouble { Complaint, explained }

// Follows the station's commits until the chip would wear out, or has counted `limit` faults.
pub fn forecast(engine: Store, kinds: Kinds, seed: Int, limit: Size?) -> Text {
  var machine = Station.new(engine.layout(), kinds, seed), faults = 0
  var draft = Draft.new(engine), gauge = Gauge.new(engine)
  while faults != limit {
    pages = machine.next_pages()
    for page in pages {
      draft.add(page, 1) catch BadChange(_) { fail station.Problem.count_full(page) }
    }

    if gauge.commit(pages) is :worn_out(slot) {
      return describe(gauge, "slot {slot} wears out after", faults)
    }

    faults += 1
  }

  describe(gauge, "nothing wears out in", faults)
}

fn describe(gauge: Gauge, outcome: Str, faults: Int) -> Text {
  "{outcome} {faults.with_noun("more fault", "more faults")}\n"
    + "a total at a fixed address would last for {gauge.endurance.with_commas()} in all\n"
    + report.summary(gauge.wear, gauge.endurance)
}

// Follows the whole log over and over, whatever its mark holds, until the chip would wear out or
// `limit` passes are done. Each pass is one run of `play`.
pub fn forecast_log(engine: Store, log: Log, limit: Size?, if_changed: Bool) -> Text {
  if log.commits.is_empty() {
    fail Complaint { trouble: :request, message: "the log has no commits" }
  }

  var rehearsal = Rehearsal.new(engine, log, if_changed), passes = 0, commits = 0
  while passes != limit {
    for at in 0..log.commits.size {
      if explained(() => rehearsal.play(at), line: log.commits[at].line) is :worn_out(slot) {
        return describe_passes(rehearsal.gauge, "slot {slot} wears out after", commits, passes)
      }

      commits += 1
    }

    passes += 1
  }

  describe_passes(rehearsal.gauge, "nothing wears out in", commits, passes)
}

fn describe_passes(gauge: Gauge, outcome: Str, commits: Int, passes: Int) -> Text {
  "{outcome} {commits.with_noun("more commit")}\n"
    + "that is {passes.with_noun("whole pass", "whole passes")} of the log\n"
    + report.summary(gauge.wear, gauge.endurance)
}

// What a Player would do with a log, on a gauge in place of the chip.
type Rehearsal {
  engine: read Store,
  log: read Log,
  if_changed: Bool,
  draft: Draft,
  gauge: Gauge,
  is_mark_behind: Bool = false,
  pages: List<Size> = [],  // It's only kept so that a line needn't allocate.
}

fn Rehearsal.new(engine: Store, log: Log, if_changed: Bool) -> Rehearsal {
  Rehearsal { engine, log, if_changed, draft: Draft.new(engine), gauge: Gauge.new(engine) }
}

// Plays the commit that's next. A worn-out slot stops the run.
fn Rehearsal.play(edit self, at: Size) -> Verdict {
  changes = @log.commits[at].changes
  @pages.clear()
  for given in changes {
    is_altered = @draft.apply(given)
    if is_altered or not @if_changed { @pages.push(given.page) }
  }

  can_mark_wait = @pages.is_empty() and at + 1 < @log.commits.size
  if @log.mark_page is some(page) and not can_mark_wait { @pages.push(page) }

  // Wear only refuses an empty commit if no commit can be made, so the engine is still up to date.
  if @gauge.commit(@pages) is :worn_out(slot)
      and (not @pages.is_empty() or change.names_unfinished(changes, @engine)) {
    if @is_mark_behind and @log.mark_page is some(page) { _ = @gauge.commit([page]) }
    return :worn_out(slot)
  }

  @is_mark_behind = @pages.is_empty()
  :made
}
