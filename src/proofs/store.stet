part of store

spec fn is_new_page(found: Record, layout: Layout, number: Int) -> Bool {
  found is :page(page, 0)
    and page.number == number
    and page.contents == repeated_byte(0, layout.page_size)
}
