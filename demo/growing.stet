// README.md's example of growing a run, kept here so that it's tested.

import hugepages { Allocator, Layout, Span }

// If this fails too, the buffer is as it was.
pub fn enlarge(edit allocator: Allocator, edit buffer: Span, more: Int) {
  claim never allocates  // A limit wouldn't count memory on the heap.

  allocator.grow(edit buffer, more) catch _ {
    larger = allocator.allocate(buffer.pages + more)
    contents = copy allocator.bytes(buffer)
    allocator.bytes(larger)[..contents.size].copy_from(contents)
    allocator.free(replace(edit buffer, larger))
  }
}

fn main() {
  var allocator = Allocator(Layout { huge_pages: 4, pages_per_huge_page: 8 })
  var buffer = allocator.allocate(3)
  allocator.bytes(buffer).fill(7)

  enlarge(edit allocator, edit buffer, 2)
  Console.print("{buffer.pages} pages at {buffer.first_page}")  // 5 pages at 0
  enlarge(edit allocator, edit buffer, 4)  // Its huge page has only 3 left, so it moves.
  Console.print("{buffer.pages} pages at {buffer.first_page}")  // 9 pages at 16
}
