// Times the allocator on regions of growing size. If no choice scans the huge pages, then a call's
// time grows only as the region outgrows the processor's caches.

import hugepages { Allocator, Layout, Span }
import random

const rounds = 2_000_000

// Most runs are a few pages, some are a good part of a huge page, and one in a thousand is
// oversized.
fn run_size(edit rng: random.Rng) -> Int {
  1 + match rng.below(1000) {
    0 => 512 + rng.below(1024)
    1..=50 => rng.below(256)
    else => rng.below(16)
  }
}

fn nanoseconds_each(start: MonotonicTime, calls: Int) -> Int {
  (Clock.monotonic() - start).micros() * 1000 / calls
}

fn measure(huge_pages: Int) {
  var allocator = Allocator(Layout { huge_pages, bytes_per_page: 1 })
  var rng = random.new(1), spans = List<Span>()
  while allocator.counts.used < allocator.counts.total / 2 {
    spans.push(allocator.allocate(run_size(edit rng)))
  }

  var start = Clock.monotonic(), refused = 0
  for _ in 0..rounds {
    allocator.free(spans.swap_remove(rng.below(spans.size)))
    loop {
      span = allocator.allocate(run_size(edit rng)) catch _ {
        refused += 1
        continue
      }

      spans.push(span)
      break
    }
  }

  churn = nanoseconds_each(start, 2 * rounds + refused)

  for _ in 0..spans.size / 2 { allocator.free(spans.swap_remove(rng.below(spans.size))) }
  start = Clock.monotonic()
  var releases = 1
  while allocator.release(1).pages > 0 { releases += 1 }
  release = nanoseconds_each(start, releases)

  Console.print(
    "{huge_pages.with_commas().pad_start(7)} huge pages: {churn} ns to allocate or free, "
      + "{release} ns to release one, {refused} refused"
  )
}

fn main() {
  for huge_pages in [256, 4096, 65_536, 524_288] { measure(huge_pages) }
}
