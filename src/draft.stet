// The pages as a forecast's changes leave them, which decides what overflows and what's unchanged.
// There's no taking a change back, since a forecast ends at the first commit that isn't made.
//
// It's a twin of `change.pages_for` and `change.without_unchanged`, and has to agree with them.
import ./change { BadChange, Change, count_size }
import ./request { Refusal }
import ./store { DamagedPage, Store }

// A page is none until it's first needed, and may lack the zeros at its end.
pub type Draft { engine: read Store, pages: List<List<u8>?> }

pub fn Draft.new(engine: Store) -> Draft {
  Draft { engine, pages: List.filled(engine.layout().pages, none) }
}

// Returns whether the change alters its page.
pub fn Draft.apply(edit self, given: Change) -> Bool {
  match given.action {
    :set(contents) => @set(given.page, contents)
    :add(amount) => {
      @add(given.page, amount)
      amount != 0
    }
  }
}

fn Draft.set(edit self, number: Size, contents: [u8]) -> Bool {
  edit held = @page(number) catch DamagedPage(_) {
    @pages[number] = copy contents
    return true
  }

  is_altered = not is_same_once_padded(held, contents)
  held.clear()
  held.extend(contents)
  is_altered
}

fn is_same_once_padded(first: [u8], second: [u8]) -> Bool {
  (short, long) = if first.size < second.size { (first, second) } else { (second, first) }
  long.starts_with(short) and long[short.size..].all(byte => byte == 0)
}

// Fails if the sum doesn't fit.
pub fn Draft.add(edit self, number: Size, amount: u64) {
  edit contents = @page(number)
  if contents.size < count_size { contents.grow_to(count_size, 0) }
  count = contents.load_be64(0).checked_add(amount) else fail BadChange.overflow(number)
  contents.store_be64(0, count)
}

fn Draft.page(edit self, number: Size) -> edit List<u8> fails DamagedPage | Refusal {
  if @pages[number] is none { @pages[number] = @engine.read(number) }
  @pages[number] else panic("it has just been read")
}
