// Counts how often an oversized run is refused although the region has idle pages to spare. Runs
// are freed at random, so a small one often outlives the owner of the tail that it's in.

import hugepages { Allocator, Layout, Span }
import random
import ./load { run_size }

// The first half of these only age the region, and aren't counted.
const requests = 20_000_000

fn measure(huge_pages: Int, used_percent: Int) {
  var allocator = Allocator(Layout { huge_pages, bytes_per_page: 1 })
  var rng = random.new(1), spans = List<Span>(), oversized = 0, refused = 0
  for request in 0..requests {
    while allocator.counts.used > allocator.counts.total * used_percent / 100 {
      allocator.free(spans.swap_remove(rng.below(spans.size)))
    }

    pages = run_size(edit rng)
    is_counted = request >= requests / 2 and pages > allocator.layout.pages_per_huge_page
    if is_counted { oversized += 1 }
    span = allocator.allocate(pages) catch _ {
      if is_counted { refused += 1 }
      continue
    }

    spans.push(span)
  }

  percent = 100.0 * F64(refused) / F64(oversized)
  Console.print(
    "{huge_pages.with_commas().pad_start(5)} huge pages, {used_percent}% used: "
      + "{refused} of {oversized} oversized runs refused, or {percent.to_fixed(1)}%"
  )
}

fn main() {
  for huge_pages in [256, 4096] {
    for used_percent in [50, 65, 80] { measure(huge_pages, used_percent) }
  }
}
