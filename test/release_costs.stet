// Makes random calls of every kind, and allows each only the time to read the pages that it
// releases and that a run has had since they were last released. The pages are so large that
// reading one takes far longer than all the rest of a call.
//
// The same calls are made again while any seems too slow.

import hugepages { Allocator, Layout, Span }
import random
import ./timing { Stopwatch }

const bytes_per_page = 1 << 19
const steps = 1200
const max_rounds = 20

data TooSlow { size: Int, seed: Int, call: Call, nanos_per_page: Int }

type Kind = allocate | grow | free | release | set_limit

// `pages` is how many it may read.
data Call { kind: Kind, pages: Int, nanos: Int }

// A call that may read nothing gets the time for half a page.
fn Call.is_too_slow(self, nanos_per_page: Int) -> Bool {
  @nanos > 2 * @pages * nanos_per_page + nanos_per_page / 2
}

type Trial {
  allocator: Allocator,
  had: List<Bool>,  // Whether a run has had each page since it was last released.
  spans: List<Span> = [],
  calls: List<Call> = [],
  stopwatch: Stopwatch = Stopwatch(),
}

fn Trial.stop_clock(edit self, kind: Kind) {
  nanos = @stopwatch.stop()
  var pages = 0
  for page in 0..@had.size {
    match @allocator.page_state(page) {
      :used => @had[page] = true
      :free => {}
      :released => pages += Int(replace(edit @had[page], false))
    }
  }

  @calls.push(Call { kind, pages, nanos })
}

fn Trial.allocate(edit self, pages: Int) {
  @stopwatch.start()
  placed = some(@allocator.allocate(pages)) catch _ { none }
  @stop_clock(:allocate)
  if take placed is some(span) { @spans.push(span) }
}

fn Trial.grow(edit self, pick: Int, pages: Int) {
  @stopwatch.start()
  @allocator.grow(edit @spans[pick], pages) catch _ {}
  @stop_clock(:grow)
}

fn Trial.free(edit self, pick: Int) {
  @stopwatch.start()
  @allocator.free(@spans.swap_remove(pick))
  @stop_clock(:free)
}

fn Trial.release(edit self, pages: Int) {
  @stopwatch.start()
  _ = @allocator.release(pages)
  @stop_clock(:release)
}

fn Trial.set_limit(edit self, pages: Int, may_break: Bool) {
  @stopwatch.start()
  _ = @allocator.set_limit(pages, may_break) catch _ {}
  @stop_clock(:set_limit)
}

// Fills the region and thins it out, several times. This begins and ends with every page released.
fn Trial.run_round(edit self, seed: Int) {
  size = @allocator.layout.pages_per_huge_page
  var rng = random.new(seed)
  has_limits = seed % 2 == 0
  @stopwatch.begin_round()
  @calls.clear()

  // Random calls seldom leave many gaps in a huge page that runs haven't yet filled.
  for _ in 0..rng.between(1, size) { @allocate(1) }
  for pair in reverse 0..@spans.size / 2 { @free(2 * pair) }
  @release(1)

  for step in 0..steps {
    is_filling = step / 100 % 2 == 0
    roll = rng.below(100)
    if roll < 3 {
      @release(1 + rng.below(size))
    } else if roll < 6 and has_limits {
      @set_limit(@allocator.counts.used + rng.below(2 * size), may_break: rng.below(4) > 0)
    } else if roll < 14 and not @spans.is_empty() {
      @grow(rng.below(@spans.size), 1 + rng.below(3))
    } else if roll < (if is_filling { 30 } else { 85 }) and not @spans.is_empty() {
      @free(rng.below(@spans.size))
    } else {
      @allocate(1 + rng.below(if rng.below(32) == 0 { 2 * size } else { 2 }))
    }
  }

  while not @spans.is_empty() { @free(0) }
  @release(@allocator.counts.total)
  @allocator.remove_limit()
}

// How long it takes to release a page that a run has had.
fn time_a_page() -> Int {
  size = 16
  var allocator = Allocator(Layout { huge_pages: 1, pages_per_huge_page: size, bytes_per_page })
  var stopwatch = Stopwatch(), quickest = 0
  for _ in 0..max_rounds {
    stopwatch.begin_round()
    allocator.free(allocator.allocate(size))
    stopwatch.start()
    _ = allocator.release(size)
    quickest = stopwatch.stop()
  }

  quickest / size
}

fn judge_calls(size: Int, seed: Int) {
  allocator = Allocator(Layout { huge_pages: 4, pages_per_huge_page: size, bytes_per_page })
  var trial = Trial { had: List.filled(allocator.counts.total, false), allocator }
  for round in 1..=max_rounds {
    trial.run_round(seed)
    nanos_per_page = time_a_page()
    call = trial.calls.first_where(timed => timed.is_too_slow(nanos_per_page)) else return
    if round == max_rounds { fail TooSlow { size, seed, call, nanos_per_page } }
  }
}

fn main() {
  for size in [3, 8, 64, 150] {
    for seed in 1..=4 { judge_calls(size, seed) }
  }
}
