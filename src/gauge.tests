import ./helpers { RandomCommit, Shape, commit, new_store, restarted }
import ./store { WornOut }

test "a gauge has the engine's wear after every commit, and refuses the same ones" (
  shape: Shape,
  life: u8,
  first: RandomCommit,
  cut: u8,
  commits: List<RandomCommit?>,
) {
  layout = shape.layout()
  var engine = new_store(layout, 1 + Int(life) % 12)
  engine.cut_power_after(Int(cut) * 7 % 300)
  commit(edit engine, first.pages(layout)) catch _ {}  // It may be cut, or refused for wear.
  engine = restarted(engine)

  var gauge = Gauge.new(engine)
  for drawn in commits {
    pages = drawn?.pages(layout) else []
    var verdict = Verdict.made
    commit(edit engine, pages) catch WornOut(refusal) { verdict = :worn_out(refusal.slot) }
    expect gauge.commit(pages.map(page => page.number)) == verdict
    expect gauge.wear == engine.chip.wear()
  }
}
