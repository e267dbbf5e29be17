// What the other tests in this folder share.

import hugepages { Allocator, Layout, Span }

// Huge pages of eight pages are small enough to draw.
pub fn tiny(huge_pages: Int) -> Allocator {
  Allocator(Layout { huge_pages, pages_per_huge_page: 8, bytes_per_page: 2 })
}

pub fn counts(allocator: Allocator) -> (Int, Int, Int) {
  (allocator.counts.used, allocator.counts.free, allocator.counts.released)
}

// Allocates runs of these sizes, and returns their first pages.
pub fn place(edit allocator: Allocator, sizes: [Int]) -> List<Int> {
  sizes.map(pages => allocator.allocate(pages).first_page)
}

// Draws a used page as #, a free one as . and a released one as _, with a space between huge pages.
pub fn picture(allocator: Allocator) -> Text {
  var text = ""
  for page in 0..allocator.counts.total {
    if page > 0 and page % allocator.layout.pages_per_huge_page == 0 { text.add(" ") }
    text.add(match allocator.page_state(page) {
      :used => "#"
      :free => "."
      :released => "_"
    })
  }

  text
}

// Returns a tiny allocator that matches a picture of used and free pages.
pub fn drawn(wanted: Str) -> Allocator {
  marks = wanted.replace(" ", "")
  var allocator = tiny(marks.size / 8), unwanted = List<Span>()
  for mark in marks.bytes {
    span = allocator.allocate(1)
    if mark == '.' { unwanted.push(span) }
  }

  for span in take unwanted { allocator.free(span) }
  expect picture(allocator) == wanted
  allocator
}
