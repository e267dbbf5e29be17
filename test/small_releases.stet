// Times a million releases that each give back one page that a run has had, among many that none
// has. Only the quickest batch of rounds counts.

import hugepages { Allocator, Layout, Released, Totals }
import ./checks { Wrong, check }
import ./timing { Stopwatch }

const layout = Layout { huge_pages: 8, pages_per_huge_page: 512, bytes_per_page: 4096 }
const zeros = List.filled(layout.bytes_per_page, u8(0))
const batches = 1000
const rounds_per_batch = 1000

fn counts(allocator: Allocator) -> (Int, Int, Int) {
  (allocator.counts.used, allocator.counts.free, allocator.counts.released)
}

fn nanos_per_round(round: fn() fails Wrong) -> Int {
  var stopwatch = Stopwatch(), quickest = 0
  for _ in 0..batches {
    stopwatch.begin_round()
    stopwatch.start()
    for _ in 0..rounds_per_batch { round() }
    quickest = stopwatch.stop()
  }

  quickest / rounds_per_batch
}

fn use_one_page(edit allocator: Allocator, at: Int) {
  span = allocator.allocate(1) catch e { fail Wrong { what: "{e}" } }
  check(span.first_page == at, "the run's place")
  check(allocator.bytes(span) == zeros, "the run starts with zeros")
  allocator.bytes(span)[0] = 7
  allocator.free(span)
}

// Under the limit, each request opens a huge page and breaks it up, and each `free` drains it.
fn time_requests_near_a_limit() -> Int {
  var allocator = Allocator(layout)
  check(allocator.allocate(512).first_page == 0, "the first run's place")
  _ = allocator.set_limit(1000)
  nanos = nanos_per_round(() => use_one_page(edit allocator, at: 512))
  check(counts(allocator) == (512, 0, 3584), "the counts")
  check(allocator.totals == Totals { pages: 511_000_000, broken: 1_000_000 }, "the totals")
  nanos
}

// Times the use and release of one page, in a huge page that has this many others in use, and the
// rest released.
fn time_releasing_beside(used: Int) -> Int {
  var allocator = Allocator(layout)
  check(allocator.allocate(used).first_page == 0, "the first run's place")
  _ = allocator.release(511)
  nanos = nanos_per_round(() => {
    use_one_page(edit allocator, at: used)
    check(allocator.release(1) == Released { pages: 1 }, "a release gives one page, with no break")
  })

  check(counts(allocator) == (used, 0, 4096 - used), "the counts")
  nanos
}

fn main() {
  usual = time_releasing_beside(510)
  alone = time_releasing_beside(1)
  check(alone <= 2 * usual, "among released pages, a round takes {alone} ns, against {usual}")

  // Such a round opens a huge page, and releases twice.
  limited = time_requests_near_a_limit()
  check(limited <= 4 * usual, "near a limit, a round takes {limited} ns, against {usual}")
}
