import ./helpers { RandomCommit, Shape, commit, new_store, restarted }
import ./store { WornOut }

test "a gauge has the engine's wear after every commit, and refuses the same ones" (
  shape: Shape,
  life: u8,
  first: RandomCommit,
  cut: u8,
  commits: List<RandomCommit?>,
) {
  layout = shape.layout()
  var engine = new_store(layout, 1 + Int(life) % 12)
  engine.cut_power_after(Int(cut) * 7 % 300)
  commit(edit engine, first.pages(layout)) catch _ {}  // It may be cut, or refused for wear.
  engine = restarted(engine)

  var gauge = Gauge.new(engine)
  for drawn in commits {
    pages = drawn?.pages(layout) else []
    var worn: Size? = none
    commit(edit engine, pages) catch WornOut(refusal) { worn = refusal.slot }
    expect gauge.commit(pages.map(page => page.number)) == worn
    expect gauge.wear == engine.chip.wear()
  }
}
