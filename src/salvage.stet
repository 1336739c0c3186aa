// What can be read of a chip, even if only part of its last commit is left. That commit is then
// taken as undone. It isn't a Store, whose next commit would adopt the pages that the lost one
// wrote.
import ./chip { Chip }
import ./layout { Layout }
import ./record { Record }
import ./recovery { JournalLost, State }
import ./soundness { contents_of, held, is_sound, records_on }
import ./store { DamagedPage, Store }

pub type Salvage { chip: Chip, state: State, pub readonly has_lost_commit: Bool }
  claim if @has_lost_commit { @state.stranded.is_empty() }

spec fn Salvage.records(self) -> [Record] { records_on(@state.counters.layout, @chip) }

pub fn Salvage.new(layout: Layout, take chip: Chip) -> Salvage {
  require chip.slots.size == layout.slot_count()
  claim never panics
  claim terminates
  claim if succeeds { result.chip == chip }
  claim if Store.mount(layout, chip) succeeds {
    succeeds and not result.has_lost_commit and result.state == Store.mount(layout, chip).state()
  } else if succeeds {
    result.has_lost_commit and result.state.counters == recovery.before_last_commit(layout, chip)
  }

  var has_lost_commit = false
  state = recovery.recover(layout, chip) catch JournalLost(_) {
    has_lost_commit = true
    State { counters: recovery.before_last_commit(layout, chip), stranded: [] }
  }

  Salvage { chip, state, has_lost_commit }
}

pub fn Salvage.read(self, number: Size) -> List<u8> {
  spec counters = @state.counters
  claim if is_sound(@records(), @state) and number < counters.layout.pages {
    succeeds and result == contents_of(@records(), @state)[number]
  }

  // After a lost commit, a page is read just when its own slot has it from before that commit.
  claim if @has_lost_commit and number < counters.layout.pages {
    if held(@records(), counters.page_slot(number)) is :page(page, version)
        and page.number == number
        and version <= counters.writes {
      succeeds and result == page.contents
    } else {
      fails DamagedPage
    }
  }

  found = store.look_up(@chip, @state.counters, @state.stranded, number)

  // The commit that's taken as undone has written over it.
  if found.version > @state.counters.writes { fail DamagedPage { page: number } }
  found.contents
}
