// Times each call by itself, since a scan that's only made now and then is lost in a total. It also
// compares small regions with large ones, since a scan of 64 huge pages at a step is too quick for
// a deadline to catch.

import hugepages { Allocator, Layout, Span }
import ./checks { Wrong }
import ./timing { Stopwatch }

const size = 8
const rounds = 4

// No call may take as long as a look at this many huge pages.
const scanned = 4096

// How many times slower a kind of call may be in a large region, which outgrows the caches.
const max_slowdown = 10

type Kind =
  | open_released
  | open_empty_backed
  | fill
  | oversized
  | borrow
  | refusal
  | free
  | release
  | limited
  | over_limit
  | lower_limit
  | refused_limit
  | figures
  | grow
  | limited_growth
  | refused_growth

type Call { kind: Kind, nanos: Int }

type Trial { allocator: Allocator, stopwatch: Stopwatch = Stopwatch(), calls: List<Call> = [] }

fn Trial.stop_clock(edit self, kind: Kind) { @calls.push(Call { kind, nanos: @stopwatch.stop() }) }

fn Trial.allocate(edit self, kind: Kind, pages: Int, times: Int) -> List<Span> {
  var spans = List<Span>()
  for _ in 0..times {
    @stopwatch.start()
    placed = some(@allocator.allocate(pages)) catch _ { none }
    @stop_clock(kind)
    is_refusal = kind is :refusal | :over_limit
    if (placed is none) != is_refusal { fail Wrong { what: "a wrong answer to {kind}" } }
    if take placed is some(span) { spans.push(span) }
  }

  spans
}

fn Trial.grow(edit self, kind: Kind, edit spans: [Span], pages: Int) {
  for edit span in spans {
    wanted = span.pages + if kind == :refused_growth { 0 } else { pages }
    @stopwatch.start()
    @allocator.grow(edit span, pages) catch _ {}
    @stop_clock(kind)
    if span.pages != wanted { fail Wrong { what: "a wrong answer to {kind}" } }
  }
}

fn Trial.free(edit self, take spans: List<Span>) {
  for span in take spans {
    @stopwatch.start()
    @allocator.free(span)
    @stop_clock(:free)
  }
}

fn Trial.release_one_by_one(edit self) {
  while @allocator.counts.free > 0 {
    @stopwatch.start()
    _ = @allocator.release(1)
    @stop_clock(:release)
  }
}

fn Trial.set_limit(edit self, kind: Kind, pages: Int, may_break: Bool) {
  @stopwatch.start()
  released = some(@allocator.set_limit(pages, may_break)) catch _ { none }
  @stop_clock(kind)
  if (released is none) != (kind == :refused_limit) {
    fail Wrong { what: "a wrong answer to {kind}" }
  }
}

// Asks for a little more than releasing could make up for, and reads the figures.
fn Trial.ask_too_much(edit self, limit: Int, may_break: Bool) {
  (used, summary, totals) = (@allocator.counts.used, @allocator.summary(), @allocator.totals)
  for _ in 0..256 {
    _ = @allocate(:over_limit, limit - used + 1, 1)
    @set_limit(:refused_limit, used - 1, may_break)

    @stopwatch.start()
    is_same = @allocator.summary() == summary and @allocator.totals == totals
    @stop_clock(:figures)
    if not is_same { fail Wrong { what: "a refusal changed the figures" } }
  }
}

// The upper half of the region stays empty, so no request here lacks room.
fn Trial.run_under_limits(edit self) {
  half = @allocator.layout.huge_pages / 2

  // Nearly half of the region could be released, first by breaking and then without.
  kept = @allocate(:open_released, size - 3, half)
  _ = @allocator.set_limit(half * size)
  @ask_too_much(half * size, may_break: true)
  @free(kept)
  last = @allocate(:open_empty_backed, size, 1)
  _ = @allocator.set_limit(half * size, may_break: false)
  @ask_too_much(half * size, may_break: false)
  @free(last)
  for left in reverse 0..half { @set_limit(:lower_limit, left * size, may_break: false) }

  // Once the limit is reached, each run breaks up a few huge pages.
  _ = @allocator.set_limit(half * (size - 3))
  @free(@allocate(:limited, size - 3, half))
  @allocator.remove_limit()
}

// Oversized runs grow through their tails, which are backed at first and then released.
fn Trial.run_growth(edit self) {
  quarter = @allocator.layout.huge_pages / 4
  var owners = @allocate(:oversized, size + 1, quarter)
  @grow(:grow, edit owners, 2)
  @grow(:refused_growth, edit owners, size)
  @release_one_by_one()

  // The limit is reached, so growing has to release empty huge pages, and is refused without them.
  spare = @allocate(:open_released, size, quarter)
  _ = @allocator.set_limit(@allocator.counts.used)
  @grow(:refused_growth, edit owners, 1)
  @free(spare)
  @grow(:limited_growth, edit owners, size - 3)
  @allocator.remove_limit()
  @free(owners)
  @release_one_by_one()
}

// This begins and ends with every page released.
fn Trial.run_round(edit self) {
  all = @allocator.layout.huge_pages
  @stopwatch.begin_round()
  @calls.clear()

  // Every huge page changes before the first release. Each is broken, and then gives a second time.
  kept = @allocate(:open_released, size - 3, all)
  brief = @allocate(:fill, 2, all)
  _ = @allocate(:refusal, 2, all)
  @release_one_by_one()
  @free(brief)
  @release_one_by_one()
  @free(kept)

  // Empty huge pages are taken with and without their memory, and then released whole.
  @free(@allocate(:oversized, size + 1, all / 2))
  owners = @allocate(:oversized, size + 1, all / 2)
  tenants = @allocate(:borrow, 4, all / 2)  // Each leaves a tail that's too short for the next.
  @free(owners)
  @free(tenants)
  @free(@allocate(:open_empty_backed, size, all))
  @release_one_by_one()
  @run_growth()
  @run_under_limits()
}

fn time_calls(huge_pages: Int) -> List<Call> {
  layout = Layout { huge_pages, pages_per_huge_page: size, bytes_per_page: 1 }
  var trial = Trial { allocator: Allocator(layout) }
  for _ in 0..rounds { trial.run_round() }
  trial.calls
}

fn time_a_scan() -> Int {
  allocator = Allocator(Layout { huge_pages: scanned, pages_per_huge_page: size })
  var stopwatch = Stopwatch()
  stopwatch.start()
  for index in 0..scanned {
    if not allocator.huge_page(index).is_empty() { fail Wrong { what: "a new region is in use" } }
  }

  stopwatch.stop()
}

fn mean_nanos(calls: [Call], kind: Kind) -> Int {
  of_kind = calls.filter(call => call.kind == kind)
  of_kind.sum(call => call.nanos) / of_kind.size
}

fn main() {
  limit = time_a_scan()
  among_few = time_calls(256)
  for huge_pages in [1 << 14, 1 << 20] {
    calls = time_calls(huge_pages)
    slowest = calls.max_by(call => call.nanos) else panic("a round makes calls")
    if slowest.nanos >= limit {
      fail Wrong { what: "{slowest.kind}: {slowest.nanos} ns, over {limit}, among {huge_pages}" }
    }

    for kind in Kind.all {
      (mean, usual) = (mean_nanos(calls, kind), mean_nanos(among_few, kind))
      if mean > max_slowdown * usual {
        fail Wrong { what: "{kind}: {mean} ns among {huge_pages}, and {usual} among few" }
      }
    }
  }
}
