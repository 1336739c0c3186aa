// The pages as a forecast's changes leave them, which decides what overflows and what's unchanged.
// There's no taking a change back, since a forecast ends at the first commit that isn't made.
import ./change { count_size }
import ./store { DamagedPage, Store }

// A page is none until it's first needed, and may lack the zeros at its end.
pub type Draft { engine: read Store, pages: List<List<u8>?> }

pub fn Draft.new(engine: Store) -> Draft {
  Draft { engine, pages: List.filled(engine.layout().pages, none) }
}

// Returns false if the sum doesn't fit.
pub fn Draft.add(edit self, number: Size, amount: u64) -> Bool {
  edit contents = @page(number)
  if contents.size < count_size { contents.grow_to(count_size, 0) }
  count = contents.load_be64(0).checked_add(amount) else return false
  contents.store_be64(0, count)
  true
}

fn Draft.page(edit self, number: Size) -> edit List<u8> fails DamagedPage | store.Refusal {
  if @pages[number] is none { @pages[number] = @engine.read(number) }
  @pages[number] else panic("it has just been read")
}
