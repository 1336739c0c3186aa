// How long a chip will last under the station's faults, or under a log's commits.
import ./draft { Draft }
import ./gauge { Gauge }
import ./log { Log }
import ./player { Player }
import ./report
import ./station { Kinds, Station }
import ./store { Store, WornOut }
import ./trouble { Complaint, explained }

// Follows the station's commits until the chip would wear out, or has counted `limit` faults.
pub fn forecast(engine: Store, kinds: Kinds, seed: Int, limit: Size?) -> Text {
  var machine = Station.new(engine.layout(), kinds, seed), faults = 0
  var draft = Draft.new(engine), gauge = Gauge.new(engine)
  while faults != limit {
    pages = machine.next_pages()
    for page in pages {
      if not draft.add(page, 1) { fail station.Problem.count_full(page) }
    }

    if gauge.commit(pages) is some(slot) {
      return describe(gauge, "slot {slot} wears out after", faults)
    }

    faults += 1
  }

  describe(gauge, "nothing wears out in", faults)
}

fn describe(gauge: Gauge, outcome: Str, faults: Int) -> Text {
  "{outcome} {faults.with_noun("more fault", "more faults")}\n"
    + "a total at a fixed address would last for {gauge.endurance.with_commas()} in all\n"
    + report.summary(gauge.wear, gauge.endurance)
}

// Plays the whole log over and over on a chip that's only in memory, whatever its mark holds, until
// it wears out or `limit` passes are done. Each pass is one run of `play`.
pub fn forecast_log(take engine: Store, log: Log, limit: Size?, if_changed: Bool) -> Text {
  if log.commits.is_empty() {
    fail Complaint { trouble: :request, message: "the log has no commits" }
  }

  var passes = 0, commits = 0
  while passes != limit {
    var player = Player.new(log, if_changed)
    for at in 0..log.commits.size {
      worn =
        explained(() => play_unless_worn(edit player, at, edit engine), line: log.commits[at].line)

      if worn is some(slot) {
        return describe_passes(engine, "slot {slot} wears out after", commits, passes)
      }

      commits += 1
    }

    passes += 1
  }

  describe_passes(engine, "nothing wears out in", commits, passes)
}

// Returns the slot that's too worn, if the commit is refused for wear.
fn play_unless_worn(edit player: Player, at: Size, edit engine: Store) -> Size? {
  player.play(at, edit engine, (_, _) => {}) catch WornOut(worn) { return worn.slot }
  none
}

fn describe_passes(engine: Store, outcome: Str, commits: Int, passes: Int) -> Text {
  "{outcome} {commits.with_noun("more commit")}\n"
    + "that is {passes.with_noun("whole pass", "whole passes")} of the log\n"
    + report.summary(engine.chip.wear(), engine.chip.endurance)
}
