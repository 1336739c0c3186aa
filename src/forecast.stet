// How long a chip will last under the station's faults.
import ./report
import ./station { Kinds, Station }
import ./store { Store, WornOut }

// Runs the station on a chip that's only in memory, until it wears out or has counted `limit`
// faults.
pub fn forecast(take engine: Store, kinds: Kinds, seed: Int, limit: Size?) -> Text {
  var machine = Station.new(engine.layout(), kinds, seed), faults = 0
  while faults != limit {
    engine.commit(machine.next_fault(engine), (_, _) => {}) catch WornOut(worn) {
      return describe(engine, "slot {worn.slot} wears out after", faults)
    }

    faults += 1
  }

  describe(engine, "nothing wears out in", faults)
}

fn describe(engine: Store, outcome: Str, faults: Int) -> Text {
  "{outcome} {faults.with_noun("more fault", "more faults")}\n"
    + "a total at a fixed address would last for {engine.chip.endurance.with_commas()} in all\n"
    + report.summary(engine)
}
