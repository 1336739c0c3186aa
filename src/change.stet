// A commit as the user writes it: PAGE=HEX replaces a page, and PAGE+N adds to its count.
// A forecast's Draft has a twin of what each change does to its page, in draft.stet.
import codec
import ./chip { Chip }
import ./layout { Layout }
import ./record { Page }
import ./request
import ./store { DamagedPage, Store, WornOut }

// A page's count is a big-endian number in its first bytes.
pub const count_size = 8

pub type Action = set(contents: List<u8>) | add(amount: u64)

pub data Change { page: Size, action: Action }

pub type BadChange = malformed(position: Size) | no_count(page: Size) | overflow(page: Size)

BadChange is Shown {
  fn text(self) -> LogLine {
    match self {
      :malformed(position) =>
        "change {position} isn't PAGE=HEX, such as 3=00ff, or PAGE+N, such as 3+1"
      :no_count(page) => "page {page} is too small for a count, which takes 8 bytes"
      :overflow(page) => "the count in page {page} can't go that high"
    }
  }
}

pub fn parse_all(words: [[u8]]) -> List<Change> {
  var changes = List<Change>()
  for index, word in words {
    changes.push(parse(word) else fail BadChange.malformed(index + 1))
  }

  changes
}

fn parse(word: [u8]) -> Change? {
  at = try word.find_where(byte => byte is '=' | '+')
  page = try Size.of(try word[..at].parse_digits(10))
  value = word[at + 1..]
  if word[at] == '+' { return Change { page, action: :add(try value.to_u64()) } }
  Change { page, action: :set(try codec.from_hex(value)) }
}

spec fn Change.fits(self, layout: Layout) -> Bool {
  @page < layout.pages and match @action {
    :set(contents) => contents.size <= layout.page_size
    :add(_) => layout.page_size >= 8
  }
}

pub spec fn is_well_formed(layout: Layout, changes: [Change]) -> Bool {
  changes.size <= layout.largest_commit()
    and (every change in changes { change.fits(layout) })
    and every later in 0..changes.size {
      every earlier in 0..later { changes[earlier].page != changes[later].page }
    }
}

// Refuses a commit that's wrong whatever the pages hold.
pub fn check(layout: Layout, changes: [Change]) {
  claim succeeds == is_well_formed(layout, changes)

  request.check_commit(layout, changes.map(as_given))
  for change in changes {
    if change.action is :add(_) and layout.page_size < count_size {
      fail BadChange.no_count(change.page)
    }
  }
}

// What's known of a change's page before the chip is read.
fn as_given(change: Change) -> Page {
  match change.action {
    :set(contents) => Page { number: change.page, contents }
    :add(_) => Page { number: change.page, contents: [] }
  }
}

spec fn overflows(before: [[u8]], change: Change) -> Bool {
  change.action is :add(amount)
    and change.page < before.size
    and before[change.page].size >= 8
    and big_endian(before[change.page][..8]) + amount >= 1 << 64
}

spec fn is_page_for(before: [[u8]], change: Change, page: Page) -> Bool {
  page.number == change.page and change.page < before.size and match change.action {
    :set(contents) => page.contents == contents
    :add(amount) => is_sum(before[change.page], amount, page.contents)
  }
}

spec fn is_sum(before: [u8], amount: Int, after: [u8]) -> Bool {
  after.size == before.size >= 8
    and big_endian(after[..8]) == big_endian(before[..8]) + amount
    and after[8..] == before[8..]
}

// The pages to commit for changes that have passed `check`. No other commit may come between this
// and theirs, or an addition could be lost.
pub fn pages_for(changes: [Change], engine: Store) -> List<Page> {
  spec is_ready = engine.is_sound() and is_well_formed(engine.counters.layout, changes)
  claim if succeeds { result.size == changes.size }
  claim if is_ready {
    succeeds == every change in changes { not overflows(engine.contents(), change) }
  }

  claim if is_ready and fails { fails BadChange(:overflow(_)) }
  claim if is_ready and succeeds {
    every at in 0..changes.size { is_page_for(engine.contents(), changes[at], result[at]) }
  }

  var pages = List<Page>()
  for change in changes {
    contents = match change.action {
      :set(given) => given
      :add(amount) =>
        with_added(engine.read(change.page), amount) else fail BadChange.overflow(change.page)
    }

    pages.push(Page { number: change.page, contents })
  }

  pages
}

spec fn alters(before: [[u8]], page: Page) -> Bool {
  page.number < before.size
    and before[page.number]
      != page.contents + repeated_byte(0, max(before[page.number].size - page.contents.size, 0))
}

// Leaves out each page that already reads as it would once written.
pub fn without_unchanged(pages: [Page], engine: Store) -> List<Page> {
  spec layout = engine.counters.layout
  spec is_ready = engine.is_sound() and request.is_valid(layout, pages)
  claim if is_ready {
    succeeds
      and result == pages.filter(page => alters(engine.contents(), page))
      and request.is_valid(layout, result)
  }

  claim if succeeds {
    every page in pages {
      if engine.read(page.number) fails DamagedPage(_) { result.has(page) }
    }
  }

  // Committing those that are left makes the pages just what committing them all would.
  claim if is_ready and succeeds {
    every after: List<List<u8>> {
      if store.is_replaced(engine.contents(), result, after) {
        store.is_replaced(engine.contents(), pages, after)
      }
    }
  }

  var altered = List<Page>()
  for at, page in pages {
    invariant every kept in altered {
      any earlier in 0..at { pages[earlier] == kept }
    }

    if not is_unchanged(page, engine) { altered.push(page) }
  }

  altered
}

fn is_unchanged(page: Page, engine: Store) -> Bool {
  spec layout = engine.counters.layout
  claim if engine.is_sound()
      and page.number < layout.pages
      and page.contents.size <= layout.page_size {
    succeeds and result == not alters(engine.contents(), page)
  }

  claim if engine.read(page.number) fails DamagedPage(_) { succeeds and not result }

  held = engine.read(page.number) catch DamagedPage(_) { return false }
  held.starts_with(page.contents) and held[page.contents.size..].all(byte => byte == 0)
}

pub proof fn only_adding_zero_alters_nothing(
  before: [[u8]],
  number: Size,
  amount: u64,
  page: Page,
) {
  require is_page_for(before, Change { page: number, action: :add(amount) }, page)

  claim alters(before, page) == (amount != 0)
}

// Commits `pages`, which are what's left of these changes. `save` is as for `Store.commit`.
//
// With nothing left, that only finishes what a cut left undone. If wear prevents it, the changes
// are still done, since their pages already read as was asked. The exception is a page of the
// unfinished commit, which one damaged journal entry could still take back.
//
// A forecast's Rehearsal has a twin of this rule, so a change here needs the same change there.
pub fn commit_remaining<E>(
  changes: [Change],
  pages: [Page],
  edit engine: Store,
  save: fn(Chip, [Size]) fails E,
) {
  engine.commit(pages, save) catch WornOut(worn) {
    if not pages.is_empty() or names_unfinished(changes, engine) { fail worn }
  }
}

pub fn names_unfinished(changes: [Change], engine: Store) -> Bool {
  changes.any(change => engine.is_unfinished(change.page))
}

// Returns none if the sum doesn't fit.
pub fn with_added(take contents: List<u8>, amount: u64) -> List<u8>? {
  require contents.size >= count_size
  claim (result is none) == (big_endian((old contents)[..8]) + amount >= 1 << 64)
  claim if result is some(after) { is_sum(old contents, amount, after) }

  count = try contents.load_be64(0).checked_add(amount)
  contents.store_be64(0, count)
  contents
}
