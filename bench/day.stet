// A large server's heap through a busy day. It prints a digest of every answer, which a faster
// allocator has to leave the same, and logs the time.
//
// The optional arguments are the number of calls, the pages in a huge page, and the percentage of
// runs that live long.

import hugepages { Allocator, Layout, Span }
import random
import ./load { run_size }

const region_pages = 16_384 * 512
const swings = 4
const calls_between_releases = 10_000

// Each new brief run replaces one of this many, so it lasts for about twice as many calls.
const brief_runs = 1024

data Corrupted { first_page: Int }

type Server {
  allocator: Allocator,
  rng: random.Rng = random.new(1),
  brief: List<Span> = [],
  lasting: List<Span> = [],
  calls: Int = 0,
  refused: Int = 0,
  digest: u64 = 0,
}

// The pages that should be in use, which rise from 30% of the region to 70% and fall again.
fn wanted_pages(calls: Int, all_calls: Int) -> Int {
  phase = calls * swings * 2000 / all_calls % 2000
  region_pages * (700 - (phase - 1000).abs() * 2 / 5) / 1000
}

fn Server.note(edit self, answer: Int) { @digest = @digest *% 1_000_003 +% u64(answer) }

fn Server.allocate(edit self) -> Span? {
  @calls += 1
  span = @allocator.allocate(run_size(edit @rng)) catch _ {
    @refused += 1
    return none
  }

  @allocator.bytes(span).store_le64(0, u64(span.first_page))
  @note(span.first_page)
  span
}

fn Server.free(edit self, take span: Span) {
  @calls += 1
  if @allocator.bytes(span).load_le64(0) != u64(span.first_page) {
    fail Corrupted { first_page: span.first_page }
  }

  @allocator.free(span)
}

fn Server.serve(edit self, wanted: Int, lasting_percent: Int) {
  span = @allocate() else return
  if @rng.below(100) < lasting_percent {
    @lasting.push(span)
    for _ in 0..2 {
      if @allocator.counts.used <= wanted or @lasting.is_empty() { break }
      @free(@lasting.swap_remove(@rng.below(@lasting.size)))
    }
  } else if @brief.size < brief_runs {
    @brief.push(span)
  } else {
    @free(replace(edit @brief[@rng.below(brief_runs)], span))
  }
}

fn Server.trim(edit self, is_gentle: Bool) {
  counts = @allocator.counts
  pages = @rng.between(1900, 2100)
  released = if is_gentle { @allocator.release(pages, 1) } else { @allocator.release(pages) }
  for answer in [counts.used, counts.free, released.pages, released.whole, released.broken] {
    @note(answer)
  }
}

fn main() {
  numbers = Env.args().map(arg => arg.to_int() else panic("each argument is a number"))
  all_calls = numbers.get(0) else 50_000_000
  size = numbers.get(1) else 512
  lasting_percent = numbers.get(2) else 10

  start = Clock.monotonic()
  layout = Layout { huge_pages: region_pages / size, pages_per_huge_page: size }
  var server = Server { allocator: Allocator(layout) }, rounds = 0
  while server.calls < all_calls {
    wanted = wanted_pages(server.calls, all_calls)
    rounds += 1
    until = min(rounds * calls_between_releases, all_calls)
    while server.calls < until { server.serve(wanted, lasting_percent) }
    server.trim(is_gentle: rounds % 2 == 0)
  }

  Console.print("{server.calls} calls, {server.refused} refused, digest {server.digest.hex(16)}")
  Log.line("{Clock.monotonic() - start}")
}
