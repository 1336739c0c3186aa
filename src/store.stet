// The engine: numbered pages on a chip, changed by commits that are all or nothing.
import ./chip { Chip, PowerCut }
import ./counters { Counters }
import ./layout { Layout }
import ./plan { Plan, Source }
import ./record { Page, Record }
import ./recovery { State }
import ./request { Refusal, check_commit, check_exists, is_valid }
import ./soundness { contents_of, is_sound, keeps, records_on }
import ./steps { is_at, is_changed, have_landed }

part proofs/store

pub type Store {
  pub readonly chip: Chip,
  pub readonly counters: Counters,
  pub readonly stranded: List<Page>,

  // After a write fails, only the chip knows how far it got, so it has to be mounted again.
  pub readonly is_interrupted: Bool,
}

pub spec fn Store.records(self) -> [Record] { records_on(@counters.layout, @chip) }

pub spec fn Store.state(self) -> State { State { counters: @counters, stranded: @stranded } }

// Whether the chip keeps every page, and the engine knows where.
pub spec fn Store.is_sound(self) -> Bool { is_sound(@records(), @state()) }

pub spec fn Store.contents(self) -> [[u8]] { contents_of(@records(), @state()) }

// Whether a commit of these pages, padded with zeros, takes the contents from `before` to `after`.
pub spec fn is_replaced(before: [[u8]], pages: [Page], after: [[u8]]) -> Bool {
  are_new = every page in pages {
    page.number < min(before.size, after.size)
      and page.contents.size <= before[page.number].size
      and after[page.number]
        == page.contents + repeated_byte(0, before[page.number].size - page.contents.size)
  }

  after.size == before.size and are_new and every number in 0..before.size {
    after[number] == before[number] or any page in pages { page.number == number }
  }
}

// Whether the chip is sound in this state, and has either none of the commit or all of it.
pub spec fn is_all_or_nothing(
  records: [Record],
  state: State,
  start: Counters,
  before: [[u8]],
  pages: [Page],
) -> Bool {
  (writes, after) = (state.counters.writes, contents_of(records, state))
  state.counters.layout == start.layout
    and is_sound(records, state)
    and ((writes == start.writes and after == before)
      or (writes == start.writes + pages.size and is_replaced(before, pages, after)))
}

pub data DamagedPage { page: Size }

DamagedPage is Shown {
  fn text(self) -> LogLine { "page {@page} is damaged" }
}

pub type WornOut { pub readonly slot: Size }

WornOut is Shown {
  fn text(self) -> LogLine { "slot {@slot} is worn out, so the commit wasn't made" }
}

pub fn Store.mount(layout: Layout, take chip: Chip) -> Store {
  require chip.slots.size == layout.slot_count()
  claim never panics
  claim terminates
  claim succeeds == (recovery.recover(layout, chip) succeeds)
  claim if succeeds {
    result.chip == chip
      and result.state() == recovery.recover(layout, chip)
      and not result.is_interrupted
  }

  state = recovery.recover(layout, chip)
  Store { chip, counters: state.counters, stranded: state.stranded, is_interrupted: false }
}

pub fn Store.layout(self) -> Layout { @counters.layout }

pub fn Store.cut_power_after(edit self, bytes: Size?) { @chip.cut_power_after(bytes) }

pub fn Store.read(self, number: Size) -> List<u8> {
  require not @is_interrupted
  claim if @is_sound() and number < @counters.layout.pages {
    succeeds and result == @contents()[number]
  }

  look_up(@chip, @counters, @stranded, number).contents
}

// `version` is the count of writes once the commit that wrote these contents was made.
pub data Found { contents: List<u8>, version: Size }

// A page is in the journal while it's stranded, and otherwise in its own slot.
pub fn look_up(chip: Chip, counters: Counters, stranded: [Page], number: Size) -> Found {
  check_exists(counters.layout, number)
  if stranded.first_where(page => page.number == number) is some(page) {
    return Found { contents: page.contents, version: counters.writes }
  }

  :page(page, version) = page_record(counters.layout, chip, counters.page_slot(number), number)
    else fail DamagedPage { page: number }
  Found { contents: page.contents, version }
}

// Whether this page is of a commit that isn't yet all in its own slots.
pub fn Store.is_unfinished(self, number: Size) -> Bool {
  if @stranded.is_empty() { return false }
  own = page_record(@layout(), @chip, @counters.page_slot(number), number)
  @stranded.any(page => page.number == number)
    or (own is :page(_, version) and version == @counters.writes)
}

// The slots with the latest commit's entries and pages, and the note of the latest move since then.
// Every other slot that a restart needs was saved before the last of these was written.
pub fn Store.latest_slots(self) -> List<Size> {
  var slots = List<Size>()
  if @counters.writes == 0 { return slots }
  for index, slot in @chip.slots {
    is_latest = match record.decode(@layout(), slot.bytes) {
      :blank => false
      :page(_, version) => version == @counters.writes
      :entry(entry) => entry.before.writes + entry.size == @counters.writes
      :moved(noted) => noted == @counters
    }

    if is_latest { slots.push(index) }
  }

  slots
}

// Replaces these pages, and pads any short ones with zeros. First it finishes whatever a power cut
// left undone, which is all that it does if there are no pages.
//
// `save` is given the slots that have changed, and has to make them durable before it returns.
pub fn Store.commit<E>(edit self, pages: [Page], save: fn(Chip, [Size]) fails E) {
  require not @is_interrupted
  claim if succeeds { @counters.writes == old @counters.writes + pages.size }
  claim if succeeds {
    @counters.moves == @counters.writes / @counters.layout.gap_every
  }

  claim @counters.layout == old @counters.layout

  // Only a wrong request is refused, and neither that nor a worn slot changes anything.
  claim (fails Refusal) == not is_valid(@counters.layout, pages)
  claim if fails Refusal(_) or fails WornOut(_) { identical(self, old self) }
  claim if fails PowerCut(_) { old @chip.power_left is not none }

  // On a sound chip, a commit that succeeds replaces just its pages. One that fails for any reason,
  // at any byte, leaves all of them or none for a restart to find.
  spec was_sound = old @is_sound() and old @counters.writes + pages.size < record.count_limit
  claim if was_sound and succeeds {
    @is_sound() and not @is_interrupted and is_replaced(old @contents(), pages, @contents())
  }

  claim if was_sound and fails {
    any state: State {
      is_all_or_nothing(@records(), state, old @counters, old @contents(), pages)
    }
  }

  layout = @layout()
  prove if was_sound {
    is_all_or_nothing(@records(), @state(), @counters, @contents(), pages)
  }

  check_commit(layout, pages)
  plan = Plan.new(@counters, @stranded, pages.map(page => padded(layout, page)))
  check_wear(plan, @chip)

  prove if was_sound { can_start(plan, @records()) }
  prove if was_sound {
    is_replaced(@contents(), pages, changed(@contents(), plan.pages))
  } by {
    soundness.there_is_one_model(@records(), @state(), @contents())
    padding_replaces(layout, @contents(), pages, plan.pages)
  }

  @is_interrupted = true
  carry_out(plan, edit @chip, save)
  prove plan.end().state == State { counters: plan.counters, stranded: [] }
  @counters = plan.counters
  @stranded = []
  @is_interrupted = false
}

// A commit only starts if the chip can take all of it, along with the moves that it earns.
fn check_wear(plan: Plan, chip: Chip) {
  var planned = Map<Size, Int>()
  for batch in plan.batches {
    for write in batch {
      edit count = planned.get_or_insert(write.slot, 0)
      count += 1
      if count > chip.writes_left(write.slot) { fail WornOut { slot: write.slot } }
    }
  }
}

fn padded(layout: Layout, take page: Page) -> Page {
  claim if old page.contents.size <= layout.page_size {
    is_padded(old page, result, layout.page_size)
  }

  page.contents.grow_to(layout.page_size, 0)
  page
}

fn carry_out<E>(plan: Plan, edit chip: Chip, save: fn(Chip, [Size]) fails E) {
  spec layout = plan.counters.layout
  spec start = records_on(layout, old chip)
  spec is_safe = can_start(plan, start)
  claim if fails PowerCut(_) { old chip.power_left is not none }
  claim if is_safe and succeeds {
    is_reached(plan, start, plan.end(), records_on(layout, chip))
  }

  claim if is_safe and fails {
    any state: State { is_old_or_new(plan, start, state, records_on(layout, chip)) }
  }

  for at, batch in plan.batches {
    invariant (chip.power_left is none) == (old chip.power_left is none)
    invariant if is_safe {
      is_before_write(plan, start, at, 0, records_on(layout, chip))
    }

    var touched = List<Size>()
    for done, write in batch {
      invariant if is_safe {
        is_before_write(plan, start, at, done, records_on(layout, chip))
      }

      touched.push(write.slot)
      found = resolve(plan.counters.layout, chip, write.source)
      proof every_write_is_safe(plan, start, at, done, records_on(layout, chip), found)
      put(plan.counters.layout, edit chip, write.slot, found) catch cut {
        save(chip, touched)  // The torn slot is part of what the cut leaves behind.
        fail cut
      }
    }

    proof the_next_batch_is_ready(plan, start, at, records_on(layout, chip))
    save(chip, touched)
  }
}

// A write that's cut leaves its slot blank, or as it was if no byte has landed.
fn put(layout: Layout, edit chip: Chip, slot: Size, written: Record) {
  spec before = records_on(layout, old chip)
  claim (chip.power_left is none) == (old chip.power_left is none)
  claim if fails { chip.power_left is not none }
  claim if succeeds and written.fits(layout) {
    records_on(layout, chip) == before.with_item_at(slot, written)
  }

  claim if fails {
    records_on(layout, chip) == before
      or records_on(layout, chip) == before.with_item_at(slot, :blank)
  }

  chip.write(slot, written.encode(chip.slots[slot].bytes))
}

fn resolve(layout: Layout, chip: Chip, source: Source) -> Record {
  claim resolves_to(records_on(layout, chip), source, result)

  match source {
    :record(given) => given
    :page_in(slot, number) => page_record(layout, chip, slot, number)
  }
}

// Blank, unless the slot holds that page whole.
fn page_record(layout: Layout, chip: Chip, slot: Size, number: Size) -> Record {
  found = record.decode(layout, chip.slots[slot].bytes)
  if found is :page(page, _) and page.number == number { found } else { :blank }
}
