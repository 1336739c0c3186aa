// The promises about power cuts, as tests that are proved to pass on every input. What they check
// doesn't depend on soundness.stet, so a slip there can't weaken it. The command never calls them.
import ./change { BadChange }
import ./chip { Endurance }
import ./counters { Counters }
import ./factory
import ./layout { Layout }
import ./log { Log }
import ./record { Page }
import ./recovery { State }
import ./soundness
import ./store { Store, is_all_or_nothing, is_replaced }

// A commit, with power for only so many bytes if it's to be cut. With no pages, it's a recovery.
pub data Attempt { pages: List<Page>, cut_after: Size? }

// A commit has at most 4,096 pages, so this many can't outrun a record's count of writes. It's over
// 68 billion.
const most_attempts = record.count_limit / 4096 - 1

// Formats a chip, and restarts it after each attempt. Every page has to read as it does in a plain
// list, which takes the whole of each commit that happened and nothing of the others.
pub fn survives_every_cut(layout: Layout, endurance: Endurance, attempts: [Attempt]) -> Bool {
  require attempts.size <= most_attempts
  claim succeeds and result

  var engine = new_store(layout, endurance), writes = 0
  var model = List.filled(layout.pages, List.filled(layout.page_size, u8(0)))
  for at, attempt in attempts {
    invariant engine.is_sound() and not engine.is_interrupted and engine.contents() == model
    invariant engine.counters.layout == layout and engine.counters.writes == writes <= 4096 * at

    is_done = commit_and_restart(edit engine, attempt)
    if is_done or engine.counters.writes != writes {
      model = with_pages(model, attempt.pages, proof_only(engine.contents()))
      writes += attempt.pages.size
    }

    if not reads_as(engine, model) or engine.counters.writes != writes { return false }
    if is_done and engine.counters.moves != writes / layout.gap_every { return false }
  }

  true
}

// Plays a marked log on a new chip, and restarts it after each attempt at a commit. Only the mark
// says where to go on, and that has to be just after the last commit that happened. A line that has
// nothing left is passed over, but a run that gets to the end has marked them all.
pub fn plays_each_commit_once(
  layout: Layout,
  endurance: Endurance,
  log: Log,
  if_changed: Bool,
  cuts: [Size?],
) -> Bool {
  require cuts.size <= most_attempts
  proved require log.fits(layout) and log.mark_page_number is not none
  claim succeeds and result

  var engine = new_store(layout, endurance), made: Size = 0, next: Size = 0
  for at, cut_after in cuts {
    invariant engine.counters.layout == layout and engine.counters.writes <= 4096 * at
    invariant log.is_marked(layout, engine.contents(), made)
    invariant made <= next <= log.commits.size and (next < log.commits.size or made == next)

    if not resumes_at(log, engine, made) { return false }
    if next == log.commits.size { break }

    writes = engine.counters.writes
    pages = log.pages_for(next, engine, if_changed) catch BadChange(_) { break }  // An overflow.
    if if_changed and pages.is_empty() {
      next += 1
      continue
    }

    is_done = commit_and_restart(edit engine, Attempt { pages, cut_after })
    if is_done or engine.counters.writes != writes { made = next + 1 }
    next = made
  }

  resumes_at(log, engine, made) and (next < log.commits.size or made == next)
}

fn resumes_at(log: Log, engine: Store, count: Size) -> Bool {
  spec layout = engine.counters.layout
  claim if engine.is_sound()
      and log.fits(layout)
      and log.is_marked(layout, engine.contents(), count) {
    succeeds and result
  }

  log.played_on(engine) == count
}

fn new_store(layout: Layout, endurance: Endurance) -> Store {
  claim succeeds and result.counters == Counters.new(layout) and not result.is_interrupted
  claim succeeds and result.is_sound() and result.contents() == soundness.zeros(layout)

  fresh = factory.format(layout, endurance)
  spec state = State { counters: Counters.new(layout), stranded: [] }
  proof store.a_mount_is_exact(fresh, state, soundness.zeros(layout))
  Store.mount(layout, fresh)
}

// Returns whether the commit was reported as done. The restart has nothing but the chip to go on.
fn commit_and_restart(edit engine: Store, attempt: Attempt) -> Bool {
  proved require engine.is_sound() and engine.counters.writes + 4096 < record.count_limit
  spec start = old engine.counters
  spec before = old engine.contents()
  claim succeeds and not engine.is_interrupted and engine.counters.writes <= start.writes + 4096
  claim is_all_or_nothing(engine.records(), engine.state(), start, before, attempt.pages)
  claim if succeeds and result {
    is_replaced(before, attempt.pages, engine.contents())
      and engine.counters.writes == start.writes + attempt.pages.size
      and engine.counters.moves == engine.counters.writes / start.layout.gap_every
  }

  var is_done = true
  engine.cut_power_after(attempt.cut_after)
  prove engine.records() == (old engine).records() and engine.state() == (old engine).state()
  engine.commit(attempt.pages, (_, _) => {}) catch _ { is_done = false }

  spec left = engine

  proof store.a_restart_finds_all_or_nothing(left.chip, start, before, attempt.pages)
  engine = Store.mount(engine.layout(), copy engine.chip)
  prove if left.is_sound() {
    engine.contents() == left.contents() and engine.counters == left.counters
  } by {
    store.a_mount_is_exact(left.chip, left.state(), left.contents())
  }

  is_done
}

// The plain model of a commit.
fn with_pages(
  take model: List<List<u8>>,
  pages: [Page],
  after: ProofOnly<[[u8]]>,
) -> List<List<u8>> {
  proved require is_replaced(model, pages, after)
  claim result == after

  for at, page in pages {
    invariant every number in 0..model.size {
      model[number].size == (old model)[number].size
        and (model[number] == after[number]
          or any later in at..pages.size { pages[later].number == number })
    }

    var contents = copy page.contents
    contents.grow_to(model[page.number].size, 0)
    model[page.number] = contents
  }

  model
}

fn reads_as(engine: Store, model: [List<u8>]) -> Bool {
  claim if engine.is_sound() and engine.contents() == model { succeeds and result }

  for number, contents in model {
    if engine.read(number) != contents { return false }
  }

  true
}
