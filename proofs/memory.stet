// The words in which claims say which bytes a release has wiped.

part of memory

// Whether the pages in from..to that aren't marked as released are now zeros, and no others differ.
spec fn Memory.has_wiped(self, was: Memory, from: Int, to: Int) -> Bool {
  @bytes.size == was.bytes.size and every at in 0..@bytes.size {
    page = page_of(at, @bytes_per_page)
    @bytes[at] == if from <= page < to and not @released.is_set(page) { 0 } else { was.bytes[at] }
  }
}

// The same, for the pages below `reach` that have been marked as released since then.
spec fn Memory.has_wiped_newly_released(self, was: Memory, reach: Int) -> Bool {
  @bytes.size == was.bytes.size and every at in 0..@bytes.size {
    page = page_of(at, @bytes_per_page)
    is_new = @released.is_set(page) and not was.released.is_set(page)
    @bytes[at] == if page < reach and is_new { 0 } else { was.bytes[at] }
  }
}
