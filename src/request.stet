// What makes a request to the engine wrong, whatever the chip holds.
import ./layout { Layout }
import ./record { Page }

pub spec fn is_valid(layout: Layout, pages: [Page]) -> Bool {
  pages.size <= layout.largest_commit()
    and (every page in pages {
      page.number < layout.pages and page.contents.size <= layout.page_size
    })
    and every later in 0..pages.size {
      every earlier in 0..later { pages[earlier].number != pages[later].number }
    }
}

pub type Refusal =
  | no_such_page(page: Size, pages: Size)
  | repeated_page(page: Size)
  | too_long(page: Size, page_size: Size)
  | too_many_pages(limit: Size)

Refusal is Shown {
  fn text(self) -> LogLine {
    match self {
      :no_such_page(page, pages) => "there's no page {page}: the last is {pages - 1}"
      :repeated_page(page) => "page {page} is given twice"
      :too_long(page, page_size) => "too many bytes for page {page}, which holds {page_size}"
      :too_many_pages(limit) => "too many pages for one commit, which holds {limit}"
    }
  }
}

pub fn check_exists(layout: Layout, number: Size) {
  if number >= layout.pages { fail Refusal.no_such_page(number, layout.pages) }
}

pub fn check_commit(layout: Layout, pages: [Page]) {
  claim succeeds == is_valid(layout, pages)

  if pages.size > layout.largest_commit() { fail Refusal.too_many_pages(layout.largest_commit()) }

  var seen = Set<Size>()
  for at, page in pages {
    invariant is_valid(layout, pages[..at])
    invariant every number: Size {
      seen.has(number) == any earlier in 0..at { pages[earlier].number == number }
    }

    check_exists(layout, page.number)
    if page.contents.size > layout.page_size {
      fail Refusal.too_long(page.number, layout.page_size)
    }

    if seen.has(page.number) { fail Refusal.repeated_page(page.number) }
    seen.add(page.number)
  }
}
