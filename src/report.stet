// The wear on every slot, as text.
import unicode
import ./chip { Endurance }
import ./store { DamagedPage, Store }

const bar_width = 30

pub fn report(engine: Store) -> Text {
  heading(engine)
    + "\n"
    + slot_table(engine)
    + "\n"
    + summary(engine.chip.wear(), engine.chip.endurance)
}

fn heading(engine: Store) -> Text {
  layout = engine.layout()
  counters = engine.counters
  var text =
    "{layout.pages.with_noun("page", "pages")} of {layout.page_size.with_noun("byte", "bytes")}"
  text.add(", a journal of {layout.journal} slots")
  text.add(", and a move every {layout.gap_every.with_noun("write", "writes")}\n")
  text.add("start {counters.rotation.start}, gap {counters.rotation.gap}")
  text.add(", after {counters.writes.with_noun("write", "writes")}")
  text.add(" and {counters.moves.with_noun("move", "moves")}\n")

  if not engine.stranded.is_empty() or counters.moves_due() > 0 {
    text.add("unfinished: {engine.stranded.size.with_noun("page", "pages")} only in the journal")
    text.add(", {counters.moves_due().with_noun("move", "moves")} due\n")
  }

  text
}

fn slot_table(engine: Store) -> Text {
  most = most_of(engine.chip.wear())
  var rows: List<List<Text>> = [["slot", "holds", "wear"]]
  for index, slot in engine.chip.slots {
    var row: List<Text> = ["{index}", occupant(engine, index), slot.wear.with_commas()]
    if slot.wear > 0 { row.push("#".repeat((slot.wear * bar_width).ceil_div(most))) }
    if engine.chip.writes_left(index) == 0 { row.push("worn out") }
    rows.push(row)
  }

  unicode.format_table(rows, [:right, :left, :right])
}

fn occupant(engine: Store, slot: Int) -> Text {
  place = engine.counters.rotation.place_in(slot) else return "gap"
  pages = engine.layout().pages
  if place >= pages { return "journal {place - pages}" }
  _ = engine.read(place) catch DamagedPage(_) { return "page {place} (damaged)" }
  "page {place}"
}

pub fn summary(wear: [Size], endurance: Endurance) -> Text {
  least = wear.min() else panic("a chip has slots")
  mean = F64(wear.sum(count => Int(count))) / F64(wear.size)
  "wear: least {least.with_commas()}, mean {mean.to_fixed(0).with_commas()}"
    + ", most {most_of(wear).with_commas()}, of {endurance.with_commas()} tolerated\n"
}

fn most_of(wear: [Size]) -> Size { wear.max() else panic("a chip has slots") }
