// A server's memory through a burst of work, in huge pages that are small enough to draw.

import hugepages { Allocator, Layout, Span }

fn show(allocator: Allocator, event: Str) {
  var line = ""
  for page in 0..allocator.counts.total {
    if page % allocator.layout.pages_per_huge_page == 0 { line.add("  ") }
    line.add(match allocator.page_state(page) {
      :used => "#"
      :free => "."
      :released => "_"
    })
  }

  counts = allocator.counts
  Console.print(event)
  Console.print("{line}  {counts.used} used, {counts.free} free, {counts.released} released")
}

fn release(edit allocator: Allocator, pages: Size, max_broken: Size) {
  released = allocator.release(pages, max_broken)
  show(
    allocator,
    "Asked for {pages} pages and at most {max_broken} broken, it gives {released.pages}: "
      + "{released.whole} whole, {released.broken} broken.",
  )
}

fn main() {
  var allocator = Allocator(Layout { huge_pages: 5, pages_per_huge_page: 12 })
  Console.print("# is a used page, . a free one and _ a released one.\n")

  _ = allocator.allocate(7)
  var burst = List<Span>()
  for pages in [6, 3, 3] { burst.push(allocator.allocate(pages)) }
  show(allocator, "Runs of 7, 6, 3 and 3 pages share two huge pages.")

  burst.push(allocator.allocate(29))
  show(allocator, "A run of 29 takes three more, and has a tail to lend.")

  greeting = allocator.allocate(4)
  allocator.bytes(greeting)[..5].copy_from("hello")
  show(allocator, "A run of 4 fits only in that tail.")

  for span in take burst { allocator.free(span) }
  show(allocator, "The burst ends, and three huge pages drain.")

  release(edit allocator, 40, 0)
  release(edit allocator, 4, 1)
  Console.print("\nThe run in the tail still says {allocator.bytes(greeting)[..5].utf8_lossy()}.")
}
