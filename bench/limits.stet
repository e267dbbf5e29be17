// Measures what a memory limit costs in intact huge pages. Use swings between 30% of the region and
// 70%, and runs are freed at random. Only the limit releases anything.

import hugepages { Allocator, Layout, Limit, OverLimit, Span }
import random
import ./load { run_size }

const layout = Layout { huge_pages: 4096, bytes_per_page: 1 }
const peak_use = layout.huge_pages * layout.pages_per_huge_page * 7 / 10
const requests = 20_000_000
const swings = 4

fn wanted_pages(request: Int) -> Int {
  phase = request * swings * 2000 / requests % 2000
  peak_use * (700 - (phase - 1000).abs() * 2 / 5) / 700
}

fn percent(part: Int, all: Int) -> Text { "{(100.0 * F64(part) / F64(all)).to_fixed(1)}%" }

fn measure(name: Str, limit: Limit?) {
  var allocator = Allocator(layout), rng = random.new(1), spans = List<Span>()
  if limit is some(wanted) { _ = allocator.set_limit(wanted.pages, wanted.may_break) }

  var peak_backed = 0, used = 0, used_in_intact = 0, worst_per_1000 = 1000
  var over_limit = 0, no_room = 0
  for request in 0..requests {
    pages = run_size(edit rng)
    while allocator.counts.used + pages > wanted_pages(request) {
      allocator.free(spans.swap_remove(rng.below(spans.size)))
    }

    spans.push(allocator.allocate(pages)) catch e {
      if e is OverLimit(_) { over_limit += 1 } else { no_room += 1 }
    }

    peak_backed = max(peak_backed, allocator.counts.backed())
    used += allocator.counts.used
    in_intact = allocator.summary().used_in_intact
    used_in_intact += in_intact
    worst_per_1000 = min(worst_per_1000, in_intact * 1000 / allocator.counts.used)
  }

  Console.print(
    "{name}: peak memory is {percent(peak_backed, peak_use)} of peak use, "
      + "{percent(used_in_intact, used)} of used pages are in intact huge pages, "
      + "{percent(worst_per_1000, 1000)} at worst, "
      + "{allocator.totals.broken} broken up, {over_limit} refused for the limit, {no_room} for room"
  )
}

fn main() {
  measure("No limit", none)
  for may_break in [true, false] {
    for headroom in [20, 10, 5, 1] {
      limit = Limit { pages: peak_use * (100 + headroom) / 100, may_break }
      measure(
        "{headroom}% over peak use, {if may_break { "breaking" } else { "no breaking" }}",
        limit,
      )
    }
  }
}
