// A span allocator that packs small runs into huge pages that are already busy, so that others
// drain completely and can be returned intact.

pub module

import ./bitmap { Bitmap }
import ./gaps { Gaps }
import ./indexes { Indexes }
import ./layout as layouts
import ./policy { Pages, State }
import ./runs { Runs }

pub type Layout = layouts.Layout
pub type Positive = layouts.Positive
pub type TooLarge = layouts.TooLarge
pub type Counts = layouts.Counts
pub type PageState = layouts.PageState
pub type HugePage = policy.HugePage

// How many bytes `wipe` reads before it decides whether to write them.
const wipe_step = 256

// A run of consecutive pages. It can't be copied, so it can't be freed twice or used afterward.
// Nothing ties it to one allocator, so use it only with the one that it came from.
pub unique type Span { pub readonly first_page: Size, pub readonly pages: Size }

// No place in the region fits a run of this many pages.
pub data NoRoom { pages: Int }

NoRoom is Shown {
  fn text(self) -> Text {
    "the region has no room for a run of {@pages.with_noun("page", "pages")}"
  }
}

// What one call of `release` gave back.
pub data Released {
  pages: Size = 0,
  whole: Size = 0,   // Empty huge pages that were returned intact.
  broken: Size = 0,  // Intact huge pages that were broken up.
}

pub unique type Allocator {
  pub readonly layout: Layout,
  pub readonly counts: Counts,
  region: List<u8>,
  size: Pages,  // Of a huge page.
  by_size: layouts.Divisor,
  states: List<State>,
  runs: Runs,
  indexes: Indexes,

  // These have a bit for each page, but few huge pages need theirs, so they take little memory.
  used: Bitmap,      // It's only kept up for huge pages whose gaps aren't listed.
  released: Bitmap,  // It's clear for all but broken huge pages.
}
  claim @counts.total == @layout.huge_pages * @layout.pages_per_huge_page

// Every page starts out released, as in address space that's been reserved but never touched.
pub fn Allocator.new(layout: Layout) -> Allocator fails TooLarge {
  total = layout.total_pages()
  size = layout.pages_per_huge_page

  states = List.filled(layout.huge_pages, State { unused: size, released: size, longest_run: size })
  indexes = Indexes(states, size)

  Allocator {
    layout,
    counts: Counts.all_released(total),
    region: List.filled(total * layout.bytes_per_page, u8(0)),
    size,
    by_size: layouts.Divisor(size),
    runs: Runs(total),
    states,
    indexes,
    used: Bitmap(total),
    released: Bitmap(total),
  }
}

// Places a run in the partly used huge page whose longest free run is the shortest that fits, or
// else in an empty one. An oversized run takes adjacent empty ones, and lends what's left of the
// last to small runs. A failure changes nothing.
pub fn Allocator.allocate(edit self, pages: Positive) -> Span fails NoRoom {
  claim if succeeds {
    result.pages == pages and @counts.used == old @counts.used + pages
  }

  claim if fails {
    identical(self, Allocator { ..old self, indexes: @indexes })
      and @indexes.differs_only_in_hints(old @indexes)
  }

  claim before Allocator.open(_, _) { last Indexes.best_partly_used(_, _) returned none }
  claim never allocates

  first_page = if @indexes.best_partly_used(pages) is some(index) {
    @fill(index, pages)
  } else {
    @open(pages)
  }

  @runs.add(first_page, pages)
  Span { first_page, pages }
}

// Makes a run's pages free. They keep their memory until they're released, unless this drains a
// broken huge page, which is then released at once. Any small runs in an oversized run's tail stay
// where they are.
pub fn Allocator.free(edit self, take span: Span) {
  claim @counts.used == old @counts.used - old span.pages
  claim never allocates

  @check_holds(span)
  @runs.remove(span.first_page)
  @counts.vacate(span.pages)
  index = @by_size.divide(span.first_page)
  if span.pages <= @size {
    @vacate(index, span.first_page, span.pages)
  } else {
    @vacate_oversized(index, span.pages)
  }
}

// Gives back the memory of at least this many free pages, or as many as it can without breaking up
// more than `max_broken` huge pages. Empty huge pages go first, then the free pages of those that
// are broken already, and last those of the intact ones that have the most.
//
// Each huge page that's chosen gives all of its free pages, so the result may be over what was
// asked for, by less than one huge page.
pub fn Allocator.release(edit self, pages: Size, max_broken: Size = Size.largest()) -> Released {
  claim @counts.used == old @counts.used
  claim @counts.released == old @counts.released + result.pages
  claim result.broken <= max_broken
  claim result.pages >= pages or @indexes.last_cached() is none
  claim before Allocator.release_around_runs(allocator, _) {
    allocator.indexes.last_cached() is none
  }

  claim never allocates

  var released = Released {}

  // The highest goes first, since a small run opens the lowest.
  while released.pages < pages and @indexes.last_cached() is some(index) {
    released.pages += @release_whole(index)
    released.whole += 1
    @indexes.file_released(index)
  }

  while released.pages < pages and @indexes.best_releasable(@states) is some(index) {
    invariant released.pages >= pages or @indexes.last_cached() is none

    if @states[index].released == 0 {
      if released.broken == max_broken { break }
      released.broken += 1
    }

    released.pages += @release_around_runs(index)
  }

  released
}

// Returns a run's bytes, to read or to change in place. Pages that were free when the run took them
// hold whatever was last written there, and pages that were released hold zeros.
pub fn Allocator.bytes(self, span: Span) -> edit [u8] {
  @check_holds(span)
  start = span.first_page * @layout.bytes_per_page
  @region[start..start + span.pages * @layout.bytes_per_page]
}

// Whether this allocator has a run exactly where the span is.
pub fn Allocator.holds(self, span: Span) -> Bool { @runs.has(span.first_page, span.pages) }

pub fn Allocator.huge_page(self, index: Int) -> HugePage {
  require 0 <= index < @layout.huge_pages

  @states[index].to_huge_page(@size)
}

pub fn Allocator.page_state(self, page: Int) -> PageState {
  require 0 <= page < @counts.total

  index = @by_size.divide(page)
  state = @states[index]
  if state.released == @size or @released.has(page) { return :released }
  is_used = if state.is_listed {
    not state.gaps.covers(page - index * @size)
  } else {
    @used.has(page)
  }

  if is_used { :used } else { :free }
}

inline fn Allocator.check_holds(self, span: Span) {
  if not @holds(span) { panic("the span is from another allocator") }
}

// Puts a run in the tightest gap of a partly used huge page, and returns its first page.
inline fn Allocator.fill(edit self, index: Int, pages: Size) -> Size {
  edit state = @states[index]
  first_page = if state.is_listed {
    (start, longest) = state.gaps.take_tightest(pages)
    page = index * @size + start

    // The rest of a gap that's been split is probably the next run, and its bytes are cold.
    if state.longest_run != pages { @region.prefetch((page + pages) * @layout.bytes_per_page) }
    state.longest_run = longest
    page
  } else {
    @take_unlisted(index, pages)
  }

  if @states[index].released > 0 { @back(index, first_page, pages) }
  @states[index].unused -= pages
  @counts.occupy(pages)
  @indexes.file(index, @states)
  first_page
}

// Does what `Gaps.take_tightest` does for a huge page whose gaps aren't listed, and lists them if
// there are now few enough.
simd fn Allocator.take_unlisted(edit self, index: Size, pages: Size) -> Size {
  (from, to) = @bounds(index)
  gap = @used.tightest_gap(from, to, pages) else panic("a huge page is chosen only if the run fits")
  @used.set_range(gap.start, gap.start + pages)
  edit state = @states[index]
  if gap.size < state.longest_run { return gap.start }

  var longest: Size = 0, count = 0
  @used.each_gap(from, to, other => {
    longest = max(longest, other.size)
    count += 1
  })

  state.longest_run = longest
  if count < gaps.capacity and @size <= gaps.max_pages {
    (state.gaps, state.is_listed) = (Gaps(), true)
    @used.each_gap(from, to, other => { _ = state.gaps.add(other.start - from, other.size) })
  }

  gap.start
}

// Puts a run at the start of as many adjacent empty huge pages as it needs, and returns its first
// page.
simd fn Allocator.open(edit self, pages: Positive) -> Size fails NoRoom {
  needed = pages.ceil_div(@size)
  first = @indexes.best_empty(needed) else fail NoRoom { pages }

  for position in 0..needed {
    index = first + position

    // All of it is backed at once, or it wouldn't be a huge page.
    @counts.back(@states[index].released)

    taken = min(@size, pages - position * @size)
    rest = @size - taken
    is_listed = @size <= gaps.max_pages
    if not is_listed { @used.set_range(index * @size, index * @size + taken) }
    @states[index] = State {
      gaps: if is_listed { Gaps.only(taken, rest) } else { Gaps() },
      is_listed,
      is_lent: position > 0 and rest > 0,
      unused: rest,
      released: 0,
      longest_run: rest,
    }

    @indexes.file_opened(index, @states)
  }

  @counts.occupy(pages)
  first * @size
}

// Gives memory to any released pages in a range within one huge page.
fn Allocator.back(edit self, index: Size, first_page: Size, pages: Size) {
  backed = @released.clear_range(first_page, first_page + pages)
  @states[index].released -= backed
  @counts.back(backed)
}

// Marks used pages within one huge page as free.
inline fn Allocator.vacate(edit self, index: Int, first_page: Size, pages: Size) {
  edit state = @states[index]
  state.unused += pages
  if state.is_listed and not state.gaps.is_full() {
    joined = state.gaps.add(first_page - index * @size, pages)
    state.longest_run = max(state.longest_run, joined)
  } else {
    @vacate_unlisted(index, first_page, pages)
  }

  if @states[index].unused == @size { @retire(index) } else { @indexes.file(index, @states) }
}

// Does what `Gaps.add` does for a huge page that has no room to list another gap.
fn Allocator.vacate_unlisted(edit self, index: Size, first_page: Size, pages: Size) {
  (from, to) = @bounds(index)
  edit state = @states[index]
  if state.is_listed {
    state.is_listed = false
    @used.set_range(from, to)
    state.gaps.each((start, size) => { _ = @used.clear_range(from + start, from + start + size) })
  }

  _ = @used.clear_range(first_page, first_page + pages)
  joined = @used.next_set(first_page + pages, to) - @used.after_last_set(from, first_page)
  state.longest_run = max(state.longest_run, joined)
}

simd fn Allocator.vacate_oversized(edit self, first: Size, pages: Size) {
  for position in 0..pages.ceil_div(@size) {
    index = first + position
    @states[index].is_lent = false
    @vacate(index, index * @size, min(@size, pages - position * @size))
  }
}

// Puts a huge page that has just drained among the empty ones. If it was broken, the rest of it is
// released too, so that it's whole when it's next opened.
fn Allocator.retire(edit self, index: Size) {
  if @states[index].released > 0 {
    (from, to) = @bounds(index)
    _ = @released.clear_range(from, to)
    _ = @release_whole(index)
  }

  @indexes.file_drained(index, @states)
}

// Gives back the free pages of an empty huge page, and returns how many there were. Their bytes are
// lost, as they would be to an operating system.
fn Allocator.release_whole(edit self, index: Size) -> Size {
  (from, to) = @bounds(index)
  wipe(edit @region[from * @layout.bytes_per_page..to * @layout.bytes_per_page])
  @count_as_released(index)
}

// Does the same for a partly used huge page, which is then broken.
fn Allocator.release_around_runs(edit self, index: Size) -> Size {
  (from, to) = @bounds(index)
  state = @states[index]
  if state.is_listed {
    state.gaps.each((start, size) => @release_gap(from + start, from + start + size))
  } else {
    var at = from
    while @used.next_gap(at, to) is some(gap) {
      at = gap.start + gap.size
      @release_gap(gap.start, at)
    }
  }

  pages = @count_as_released(index)
  @indexes.file(index, @states)
  pages
}

fn Allocator.release_gap(edit self, from: Size, to: Size) {
  @released.set_range(from, to)
  wipe(edit @region[from * @layout.bytes_per_page..to * @layout.bytes_per_page])
}

fn Allocator.count_as_released(edit self, index: Size) -> Size {
  pages = @states[index].free()
  @states[index].released += pages
  @counts.release(pages)
  pages
}

// Zeroes some bytes. Those that are zeros already aren't written, since the operating system gives
// the region real memory only where it's been written.
simd fn wipe(edit bytes: [u8]) {
  for at in 0..bytes.size by wipe_step {
    edit part = bytes[at..min(at + wipe_step, bytes.size)]
    var bits: u8 = 0
    for byte in part { bits |= byte }
    if bits != 0 { part.fill(0) }
  }
}

// Returns a huge page's first page, and the page after its last.
fn Allocator.bounds(self, index: Size) -> (Size, Size) { (index * @size, (index + 1) * @size) }
