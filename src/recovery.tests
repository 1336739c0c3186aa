import ./chip { PowerCut }
import ./helpers {
  RandomCommit, Seal, Shape, applied, commit, contents, new_store, page, restarted,
}
import ./record { Entry }
import ./salvage { Salvage }
import ./store { DamagedPage, Store, WornOut }

// Tries a commit that has power for only so many bytes, and restarts. Returns whether it finished.
fn commit_until_cut(edit engine: Store, pages: [Page], bytes: Size) -> Bool {
  before = contents(engine)
  writes_before = engine.counters.writes
  var finished = true
  engine.cut_power_after(bytes)
  commit(edit engine, pages) catch PowerCut(_) { finished = false }
  engine = restarted(engine)

  if finished or engine.counters.writes != writes_before {
    expect contents(engine) == applied(before, pages)
    expect engine.counters.writes == writes_before + pages.size
  } else {
    expect contents(engine) == before
  }

  finished
}

// Looks at the slots themselves, and not through `read`, which could be covering for them.
fn expect_one_slot_each(engine: Store, expected: [List<u8>]) {
  layout = engine.layout()
  for number in 0..layout.pages {
    slots = List
      .filled_by(layout.slot_count(), slot => slot)
      .filter(slot => engine.counters.rotation.place_in(slot) == number)
    expect slots.size == 1
    expect record.decode(layout, engine.chip.slots[slots[0]].bytes) is :page(found, _)
      and found == page(number, expected[number])
  }
}

fn expect_recovery(take engine: Store) {
  expected = contents(engine)
  commit(edit engine, [])
  expect engine.counters.moves == engine.counters.writes / engine.layout().gap_every
  expect_one_slot_each(engine, expected)
  expect restarted(engine) == engine
}

// Two pages and one page in turn, where the journal has room for two.
fn nth_commit(layout: Layout, step: Int) -> List<Page> {
  RandomCommit { first: u8.wrap(step / 2), size: u8.wrap(step), value: u8.wrap(step + 1) }.pages(
    layout
  )
}

test "a cut at every byte of every commit, until every page has been in every slot" {
  set_time_limit(120s)
  shape = each(
    Shape { pages: 1, journal: 4, gap_every: 1 },
    Shape { pages: 2, journal: 5, gap_every: 2 },
    Shape { pages: 3, journal: 8, gap_every: 1 },
    Shape { pages: 2, journal: 9, gap_every: 3 },
  )
  layout = shape.layout()
  var engine = new_store(layout), step = 0
  while engine.counters.moves <= layout.places() * layout.slot_count() {
    pages = nth_commit(layout, step)
    var bytes = 0
    loop {
      var attempt = copy engine
      if commit_until_cut(edit attempt, pages, bytes) { break }
      expect_recovery(attempt)
      bytes += 1
    }

    commit(edit engine, pages)
    step += 1
  }
}

test "a cut at every byte of a different commit that follows a cut" {
  set_time_limit(120s)
  layout = Shape { pages: 2, journal: 8, gap_every: 2 }.layout()
  var engine = new_store(layout)
  for step in 0..each(0..16) { commit(edit engine, nth_commit(layout, step)) }

  // The first cut is in the middle of each slot write in turn.
  first_cut = each(0..6) * record.slot_size(layout) + 20
  _ = commit_until_cut(edit engine, [page(0, [1, 1]), page(1, [2, 2])], first_cut)

  var bytes = 0
  loop {
    var attempt = copy engine
    if commit_until_cut(edit attempt, [page(1, [3, 3]), page(0, [4, 4])], bytes) { break }
    expect_recovery(attempt)
    bytes += 1
  }
}

test "cuts may come one after another" (shape: Shape, attempts: List<(RandomCommit, u8)>) {
  var engine = new_store(shape.layout())
  for (drawn, power) in attempts {
    _ = commit_until_cut(edit engine, drawn.pages(shape.layout()), Int(power) * 7 % 400)
  }

  expect_recovery(engine)
}

// A chip writes in order, but a disk may keep any of a batch's slots.
test "the entries of two abandoned commits don't add up to a whole one" {
  layout = Shape { pages: 2, journal: 8, gap_every: 4 }.layout()
  var first = new_store(layout), second = new_store(layout)
  var slots = copy first.chip.slots
  commit(edit first, [page(0, [1, 1]), page(1, [1, 1])])
  commit(edit second, [page(0, [2, 2]), page(1, [2, 2])])
  slots[2] = first.chip.slots[2]
  slots[3] = second.chip.slots[3]

  expect contents(Store.mount(layout, Chip.new(9, slots))) == [[0, 0], [0, 0]]
}

test "nor do those of two commits that differ only in their pages' numbers" {
  layout = Shape { pages: 4, journal: 8, gap_every: 4 }.layout()
  var first = new_store(layout), second = new_store(layout)
  var slots = copy first.chip.slots
  commit(edit first, [page(0, [1, 1]), page(1, [1, 1])])
  commit(edit second, [page(2, [1, 1]), page(3, [1, 1])])
  slots[4] = first.chip.slots[4]
  slots[5] = second.chip.slots[5]

  expect contents(Store.mount(layout, Chip.new(9, slots))) == contents(new_store(layout))
}

type Fate = kept | lost | torn | holed
type DiskFailure {}

// The disk fails in the commit's nth batch, and each of that batch's slots meets its own fate.
fn commit_on_failing_disk(edit engine: Store, pages: [Page], nth: Int, fates: [Fate]) {
  var disk = copy engine.chip.slots, batches = 0
  engine.commit(pages, (chip, slots) => {
    for at, slot in slots {
      match if batches == nth { fates[at] } else { :kept } {
        :kept => disk[slot] = chip.slots[slot]
        :lost => {}
        // Only the middle lands, so the bookends still agree.
        :torn => disk[slot].bytes[1..30].copy_from(chip.slots[slot].bytes[1..30])
        // Everything lands but an entry's contents.
        :holed => {
          (start, end) = (30, disk[slot].bytes.size - 5)
          stale = copy disk[slot].bytes[start..end]
          disk[slot] = chip.slots[slot]
          disk[slot].bytes[start..end].copy_from(stale)
        }
      }
    }

    if batches == nth { fail DiskFailure {} }
    batches += 1
  }) catch DiskFailure(_) {}

  engine = Store.mount(engine.layout(), Chip.new(engine.chip.endurance, disk))
}

test "a disk may keep any of a batch's slots" (
  shape: Shape,
  tries: List<(RandomCommit, u8, [Fate; 3])>,
) {
  var engine = new_store(shape.layout()), model = contents(engine)
  for (drawn, nth, fates) in tries {
    pages = drawn.pages(shape.layout())
    writes_before = engine.counters.writes
    commit_on_failing_disk(edit engine, pages, Int(nth) % 8, fates)
    if engine.counters.writes != writes_before {
      expect engine.counters.writes == writes_before + pages.size
      model = applied(model, pages)
    }

    expect contents(engine) == model
  }

  expect_recovery(engine)
}

// Commits a record and its checksum to each of three pages, on a disk that fails in the nth batch.
fn commit_records(edit engine: Store, seal: Seal, value: u8, nth: Int, fates: [Fate]) {
  pages = List.filled_by(3, number => {
    var record = seal.after([value, u8(number)])
    record.grow_to(engine.layout().page_size, 0)
    page(number, record)
  })

  before = contents(engine)
  commit_on_failing_disk(edit engine, pages, nth, fates)
  expect contents(engine) == applied(before, pages) or contents(engine) == before
}

test "whatever checksums the records carry, a commit is all there or not there at all" (
  tries: List<(u8, u8, [Fate; 3])>,
) {
  set_time_limit(120s)
  seal = each(Seal.all)
  var engine = new_store(Layout { pages: 3, page_size: 10, journal: 12, gap_every: 6 })
  for value in 0..4 { commit_records(edit engine, seal, u8(value), 99, []) }
  for (value, nth, fates) in tries.first_items(30) {
    commit_records(edit engine, seal, value, Int(nth) % 4, fates)
  }
}

test "nor are two abandoned commits of such records joined, whichever entries the disk kept" {
  set_time_limit(120s)
  seal = each(Seal.all)
  subsets = List.filled_by(8, mask => {
    List.filled_by(3, at => if ((mask >> at) & 1) == 1 { Fate.kept } else { :lost })
  })

  for first in subsets {
    for second in subsets {
      var engine = new_store(Layout { pages: 3, page_size: 10, journal: 12, gap_every: 6 })
      commit_records(edit engine, seal, 1, 0, first)
      commit_records(edit engine, seal, 2, 0, second)
    }
  }
}

test "a commit whose own slot was worn out by a cut is still read from the journal" {
  layout = Shape { pages: 2, journal: 4, gap_every: 4 }.layout()
  var engine = new_store(layout, endurance: 1)
  _ = commit_until_cut(edit engine, [page(1, [5, 5])], record.slot_size(layout) + 3)

  expect commit(edit engine, []) fails WornOut { slot: 1 }
  expect contents(engine) == [[0, 0], [5, 5]]
}

fn damaged_chip(engine: Store, damaged: [Size]) -> Chip {
  var slots = copy engine.chip.slots
  for slot in damaged { slots[slot].bytes[12] ^= 1 }
  Chip.new(engine.chip.endurance, slots)
}

fn with_damage(engine: Store, slot: Size) -> Store {
  Store.mount(engine.layout(), damaged_chip(engine, [slot]))
}

fn readable(engine: Store) -> List<List<u8>?> {
  var pages = List<List<u8>?>()
  for number in 0..engine.layout().pages {
    pages.push(engine.read(number) catch DamagedPage(_) { none })
  }

  pages
}

test "one damaged slot costs at most the page in it" (shape: Shape, commits: List<RandomCommit>) {
  layout = shape.layout()
  var engine = new_store(layout)
  for drawn in commits { commit(edit engine, drawn.pages(layout)) }

  for slot in 0..layout.slot_count() {
    var damaged = with_damage(engine, slot)
    expect damaged.counters.writes == engine.counters.writes
    for number, found in readable(damaged) {
      expect found == engine.read(number)
        or (found is none and engine.counters.page_slot(number) == slot)
    }

    commit(edit damaged, [page(0, [8, 8])])
    expect restarted(damaged).read(0) == [8, 8]
  }
}

// The chips that a commit leaves if it's cut before each slot write, or in the middle of each, or
// not at all.
fn after_each_cut(engine: Store, pages: [Page]) -> List<Store> {
  slot_size = record.slot_size(engine.layout())
  var outcomes = List<Store>()
  loop {
    var attempt = copy engine, finished = true
    attempt.cut_power_after(outcomes.size * slot_size / 2)
    commit(edit attempt, pages) catch PowerCut(_) { finished = false }
    outcomes.push(restarted(attempt))
    if finished { return outcomes }
  }
}

// The entry in this slot, if it's of the latest commit and its page is nowhere else yet.
fn stranded_entry(engine: Store, slot: Size) -> Entry? {
  :entry(entry) = record.decode(engine.layout(), engine.chip.slots[slot].bytes) else return none
  is_latest = entry.before.writes + entry.size == engine.counters.writes
  if is_latest and engine.stranded.has(entry.page) { entry } else { none }
}

// What the damage spared has to outlast the next commit too, even if that's cut. A damaged page may
// be found again in the journal, but only with the right contents.
fn expect_no_further_loss(damaged: Store, truth: [List<u8>]) {
  spared = readable(damaged)
  for later in after_each_cut(damaged, [page(0, [8, 8])]) {
    has_happened = later.counters.writes != damaged.counters.writes
    for number, found in readable(later) {
      if has_happened and number == 0 {
        expect found == [8, 8] and later.counters.writes == damaged.counters.writes + 1
      } else {
        expect found == truth[number] or (found is none and spared[number] is none)
      }
    }
  }
}

// A page is lost just if the latest commit has torn its own slot or written it.
fn expect_salvage(engine: Store, slot: Size, earlier: [List<u8>]) {
  layout = engine.layout()
  salvage = Salvage.new(layout, damaged_chip(engine, [slot]))
  expect salvage.has_lost_commit
  for number in 0..layout.pages {
    held = record.decode(layout, engine.chip.slots[engine.counters.page_slot(number)].bytes)
    if held is :page(_, version) and version != engine.counters.writes {
      expect salvage.read(number) == earlier[number]
    } else {
      expect salvage.read(number) fails DamagedPage { .. }
    }
  }
}

// The journal has the only copy of one of the commit's pages, and that's damaged. So the commit is
// undone. If some of it has reached its own slots, the chip can only be salvaged.
fn expect_no_half_commit(engine: Store, slot: Size, entry: Entry, earlier: [List<u8>]) {
  if engine.stranded.size < entry.size {
    expect with_damage(engine, slot) fails JournalLost {}
    expect_salvage(engine, slot, earlier)
    return
  }

  damaged = with_damage(engine, slot)
  expect damaged.counters == entry.before
  for number, found in readable(damaged) {
    held = record.decode(engine.layout(), engine.chip.slots[entry.before.page_slot(number)].bytes)
    expect found == earlier[number] or (found is none and held is :blank)
  }

  expect_no_further_loss(damaged, earlier)
}

// `earlier` is what the pages were before the latest commit.
fn expect_damage_is_contained(engine: Store, slot: Size, earlier: [List<u8>]) {
  if stranded_entry(engine, slot) is some(entry) {
    expect_no_half_commit(engine, slot, entry, earlier)
    return
  }

  damaged = with_damage(engine, slot)
  expect damaged.counters.writes == engine.counters.writes
  for number, found in readable(damaged) {
    expect found == engine.read(number)
      or (found is none and engine.counters.page_slot(number) == slot)
  }

  expect_no_further_loss(damaged, contents(engine))
}

test "one damaged slot after a cut, at every step of two laps of the gap" {
  set_time_limit(120s)
  shape = each(
    Shape { pages: 1, journal: 4, gap_every: 1 },
    Shape { pages: 3, journal: 8, gap_every: 1 },
    Shape { pages: 2, journal: 9, gap_every: 3 },
    Shape { pages: 4, journal: 12, gap_every: 1 },
  )
  layout = shape.layout()
  var engine = new_store(layout), step = 0
  while engine.counters.moves <= 2 * layout.slot_count() {
    pages = nth_commit(layout, step)
    for outcome in after_each_cut(engine, pages) {
      for slot in 0..layout.slot_count() {
        expect_damage_is_contained(outcome, slot, contents(engine))
      }
    }

    commit(edit engine, pages)
    step += 1
  }
}

test "one damaged slot after any run of cuts" (shape: Shape, attempts: List<(RandomCommit, u8)>) {
  layout = shape.layout()
  var engine = new_store(layout), earlier = contents(engine)
  for (drawn, power) in attempts {
    before = copy engine
    _ = commit_until_cut(edit engine, drawn.pages(layout), Int(power) * 7 % 600)
    if engine.counters.writes != before.counters.writes { earlier = contents(before) }
  }

  for slot in 0..layout.slot_count() { expect_damage_is_contained(engine, slot, earlier) }
}

// Every commit here is done, so its pages are all in their own slots.
test "damage to any stretch of the journal never brings back an old page" (
  shape: Shape,
  commits: List<RandomCommit>,
) {
  layout = shape.layout()
  var engine = new_store(layout)
  for drawn in commits.first_items(30) {
    commit(edit engine, drawn.pages(layout))
    var slots = copy engine.chip.slots
    end = engine.counters.sequence()
    for sequence in reverse max(end - layout.journal, 0)..end {
      slots[engine.counters.journal_slot(sequence)].bytes[12] ^= 1
      damaged = Store.mount(layout, Chip.new(engine.chip.endurance, slots)) catch JournalLost(_) {
        continue
      }

      for number, found in readable(damaged) {
        expect found is none or found == engine.read(number)
      }
    }
  }
}

// `moments` is what the pages were at first, and after each commit that has happened.
data History { engine: Store, moments: List<List<List<u8>>> }

fn History.new(layout: Layout) -> History {
  engine = new_store(layout)
  History { moments: [contents(engine)], engine }
}

// Commits `size` pages, with contents that no earlier commit had, on a disk that fails in the nth
// batch.
fn History.attempt(edit self, first: Int, size: Int, nth: Int = 99, fates: [Fate] = []) {
  layout = @engine.layout()
  writes_before = @engine.counters.writes
  value: List<u8> = [u8(@moments.size), u8(nth)]
  pages = List.filled_by(size, index => page((first + index) % layout.pages, value))
  commit_on_failing_disk(edit @engine, pages, nth, fates)
  if @engine.counters.writes != writes_before {
    @moments.push(applied(@moments[@moments.size - 1], pages))
  }
}

// Pages that are all from one moment have the whole of each commit, or none of it.
fn History.expect_one_moment(self, damaged: [Size]) {
  salvage = Salvage.new(@engine.layout(), damaged_chip(@engine, damaged)) catch JournalLost(_) {
    expect damaged.size > 1
    return
  }

  var possible = copy @moments
  for number in 0..@engine.layout().pages {
    found = salvage.read(number) catch DamagedPage(_) { continue }
    possible.retain(pages => pages[number] == found)
  }

  expect not possible.is_empty()
}

fn History.damage_each_stretch(self) {
  counters = @engine.counters
  var damaged = List<Size>()
  for sequence in reverse max(
    counters.sequence() - counters.layout.journal,
    0,
  )..counters.sequence() {
    damaged.push(counters.journal_slot(sequence))
    @expect_one_moment(damaged)
  }
}

test "no damage mixes a commit's new pages with its old ones" (
  shape: Shape,
  tries: List<(RandomCommit, u8, [Fate; 3], u32)>,
) {
  set_time_limit(120s)
  layout = shape.layout()
  var history = History.new(layout)
  all_slots = List.filled_by(layout.slot_count(), slot => Size(slot))
  for (drawn, nth, fates, mask) in tries.first_items(30) {
    history.attempt(Int(drawn.first), drawn.pages(layout).size, Int(nth) % 8, fates)
    history.damage_each_stretch()
    history.expect_one_moment(all_slots.filter(slot => ((mask >> slot) & 1) == 1))
  }
}

// Generated runs seldom leave an abandoned entry just where the gap is about to pass.
test "nor does any stretch of damage after an abandoned commit, wherever the gap is" {
  set_time_limit(120s)
  layout = Shape { pages: 4, journal: 13, gap_every: each(1, 2) }.layout()
  var start = History.new(layout)
  (abandoned_size, fates) = (each(2, 3), each([Fate.kept, :kept, :lost], [:lost, :kept, :kept]))
  while start.engine.counters.moves <= layout.slot_count() {
    var abandoned = copy start
    abandoned.attempt(0, abandoned_size, 0, fates)
    for (first, size) in [(0, 1), (0, 2), (3, 2)] {
      var history = copy abandoned
      history.attempt(0, 1)
      history.attempt(first, size)
      history.damage_each_stretch()
    }

    start.attempt(3, 1)
  }
}

test "a damaged page stays damaged as it moves, until it's written again" {
  var engine = with_damage(new_store(Shape { pages: 2, journal: 4, gap_every: 1 }.layout()), 1)
  for _ in 0..50 {
    commit(edit engine, [page(0, [1, 1])])
    expect readable(restarted(engine)) == [[1, 1], none]
  }

  commit(edit engine, [page(1, [2, 2])])
  expect contents(engine) == [[1, 1], [2, 2]]
}

test "half a commit isn't shown when its entries are damaged too" {
  layout = Shape { pages: 2, journal: 8, gap_every: 4 }.layout()
  var engine = new_store(layout)
  _ = commit_until_cut(
    edit engine,
    [page(0, [1, 1]), page(1, [1, 1])],
    3 * record.slot_size(layout),
  )
  expect with_damage(engine, 3) fails JournalLost {}
}

test "a commit is pieced together from its pages and the entries that are left" {
  layout = Shape { pages: 2, journal: 8, gap_every: 4 }.layout()
  var engine = new_store(layout)
  _ = commit_until_cut(
    edit engine,
    [page(0, [1, 1]), page(1, [2, 2])],
    3 * record.slot_size(layout),
  )

  // Page 0 is in its own slot, so its entry isn't needed.
  damaged = with_damage(engine, 2)
  expect contents(damaged) == [[1, 1], [2, 2]]
  expect_recovery(damaged)
}

test "with two entries lost, it's pieced together only if their pages were in order" {
  layout = Shape { pages: 3, journal: 12, gap_every: 4 }.layout()
  var engine = new_store(layout)
  first = each(0, 1)
  pages = [page(first, [1, 1]), page(1 - first, [1, 1]), page(2, [2, 2])]
  _ = commit_until_cut(edit engine, pages, 5 * record.slot_size(layout))

  // Pages 0 and 1 are in their own slots, and slots 3 and 4 have their entries.
  salvage = Salvage.new(layout, damaged_chip(engine, [3, 4]))
  expect salvage.has_lost_commit == (first == 1)
  expect salvage.read(2) == if first == 0 { [2, 2] } else { [0, 0] }
}

test "an entry of an earlier commit can't fill in for a lost one" {
  layout = Shape { pages: 2, journal: 8, gap_every: 4 }.layout()
  var engine = new_store(layout)
  commit(edit engine, [page(0, [1, 1]), page(1, [1, 1])])
  _ = commit_until_cut(
    edit engine,
    [page(0, [2, 2]), page(1, [2, 2])],
    3 * record.slot_size(layout),
  )

  // Slots 3 and 5 have the two commits' entries for page 1.
  var slots = copy engine.chip.slots
  slots[5] = copy slots[3]
  expect Store.mount(layout, Chip.new(9, slots)) fails JournalLost {}
}

test "pages of two commits aren't taken for one, when the journal has lost both" {
  layout = Shape { pages: 3, journal: 8, gap_every: 4 }.layout()
  var engine = new_store(layout)
  commit(edit engine, [page(0, [1, 1]), page(1, [1, 1])])
  commit(edit engine, [page(1, [2, 2])])

  var slots = copy engine.chip.slots
  for slot in 3..6 { slots[slot].bytes[12] ^= 1 }
  expect Store.mount(layout, Chip.new(9, slots)) fails JournalLost {}

  // Undoing the last commit wouldn't be enough, even with an entry of the first one left.
  expect Salvage.new(layout, Chip.new(9, slots)) fails JournalLost {}
  expect Salvage.new(layout, damaged_chip(engine, [4, 5])) fails JournalLost {}
}

test "a slot that holds another page isn't read as this one" {
  layout = Shape { pages: 2, journal: 4, gap_every: 4 }.layout()
  var engine = new_store(layout)
  commit(edit engine, [page(0, [1, 1])])

  var slots = copy engine.chip.slots
  slots[1] = copy slots[0]
  expect readable(Store.mount(layout, Chip.new(9, slots))) == [[1, 1], none]
}
