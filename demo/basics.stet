// README.md's first example, kept here so that it's tested.

import hugepages { Allocator, Layout }

fn main() {
  var allocator = Allocator(Layout { huge_pages: 4, pages_per_huge_page: 8 })

  lasting = allocator.allocate(5)  // This takes pages 0 to 4, in the first huge page.
  brief = allocator.allocate(4)  // Only 3 are left there, so this starts on the second.
  note = allocator.allocate(2)  // This fits in either, and goes where the fit is tighter.
  Console.print("{lasting.first_page}, {brief.first_page}, {note.first_page}")  // 0, 8, 5
  allocator.bytes(note)[..5].copy_from("hello")

  // That kept the second huge page clear of other runs, so all of it can be given back.
  allocator.free(brief)
  released = allocator.release(8)
  Console.print("{released.whole} whole, {released.broken} broken")  // 1 whole, 0 broken
  Console.print(allocator.bytes(note)[..5].utf8_lossy())             // hello
}
