// README.md's example of growing a run, kept here so that it's tested.

import hugepages { Allocator, Layout, Span }

const piece_size = 4096

// If this fails too, the buffer is as it was.
pub fn enlarge(edit allocator: Allocator, edit buffer: Span, more: Int) {
  claim never allocates  // A limit wouldn't count memory on the heap.

  allocator.grow(edit buffer, more) catch _ {
    larger = allocator.allocate(buffer.pages + more)

    // One run can't be read while another is written, so the bytes go through a small array.
    var piece = [u8(0); piece_size]
    size = allocator.bytes(buffer).size
    for from in 0..size by piece_size {
      to = min(from + piece_size, size)
      piece[..to - from].copy_from(allocator.bytes(buffer)[from..to])
      allocator.bytes(larger)[from..to].copy_from(piece[..to - from])
    }

    allocator.free(replace(edit buffer, larger))
  }
}

fn main() {
  var allocator = Allocator(Layout { huge_pages: 4, pages_per_huge_page: 8 })
  var buffer = allocator.allocate(3)
  allocator.bytes(buffer).fill(7)

  enlarge(edit allocator, edit buffer, 2)
  Console.print("{buffer.pages} pages at {buffer.first_page}")  // 5 pages at 0
  enlarge(edit allocator, edit buffer, 4)  // Its huge page has only 3 left, so it moves.
  Console.print("{buffer.pages} pages at {buffer.first_page}")  // 9 pages at 16
}
