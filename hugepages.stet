// A span allocator that packs small runs into huge pages that are already busy, so that others
// drain completely and can be returned intact.

pub module

import ./indexes { Indexes }
import ./layout as layouts
import ./policy
import ./region { Region }
import ./runs { Runs }

pub type Layout = layouts.Layout
pub type Positive = layouts.Positive
pub type TooLarge = layouts.TooLarge
pub type Counts = layouts.Counts
pub type PageState = layouts.PageState
pub type HugePage = policy.HugePage

// A run of consecutive pages. It can't be copied, so it can't be freed twice or used afterward.
// Nothing ties it to one allocator, so use it only with the one that it came from.
pub unique type Span { pub readonly first_page: Size, pub readonly pages: Size }

// No place in the region fits a run of this many pages.
pub data NoRoom { pages: Int }

NoRoom is Shown {
  fn text(self) -> Text {
    "the region has no room for a run of {@pages.with_noun("page", "pages")}"
  }
}

// What one call of `release` gave back.
pub data Released {
  pages: Size = 0,
  whole: Size = 0,   // Empty huge pages that were returned intact.
  broken: Size = 0,  // Intact huge pages that were broken up.
}

pub unique type Allocator {
  pub readonly layout: Layout,
  pub readonly counts: Counts,
  region: Region,
  runs: Runs,
  indexes: Indexes,
}
  claim @counts.total == @layout.huge_pages * @layout.pages_per_huge_page

// Every page starts out released, as in address space that's been reserved but never touched.
pub fn Allocator.new(layout: Layout) -> Allocator fails TooLarge {
  total = layout.total_pages()
  region = Region(layout, total)
  indexes = Indexes(region.states, region.size)
  Allocator { layout, counts: Counts.all_released(total), region, runs: Runs(total), indexes }
}

// Places a run in the partly used huge page whose longest free run is the shortest that fits, or
// else in an empty one. An oversized run takes adjacent empty ones, and lends what's left of the
// last to small runs. A failure changes nothing.
pub fn Allocator.allocate(edit self, pages: Positive) -> Span fails NoRoom {
  claim if succeeds {
    result.pages == pages and @counts.used == old @counts.used + pages
  }

  claim if fails {
    identical(self, Allocator { ..old self, indexes: @indexes })
      and @indexes.differs_only_in_hints(old @indexes)
  }

  claim before Allocator.open(_, _) { last Indexes.best_partly_used(_, _) returned none }
  claim never allocates

  first_page = if @indexes.best_partly_used(pages) is some(index) {
    @fill(index, pages)
  } else {
    @open(pages)
  }

  Span { first_page, pages }
}

// Makes a run's pages free. They keep their memory until they're released, unless this drains a
// broken huge page, which is then released at once. Any small runs in an oversized run's tail stay
// where they are.
pub fn Allocator.free(edit self, take span: Span) {
  claim @counts.used == old @counts.used - old span.pages
  claim never allocates

  @check_holds(span)
  if span.pages > @region.size { return @free_oversized(span.first_page, span.pages) }
  @runs.remove(span.first_page)
  index = @region.index_of(span.first_page)
  vacate(edit @region, edit @indexes, edit @counts, index, span.first_page, span.pages)
}

// Gives back the memory of at least this many free pages, or as many as it can without breaking up
// more than `max_broken` huge pages. Empty huge pages go first, then the free pages of those that
// are broken already, and last those of the intact ones that have the most.
//
// Each huge page that's chosen gives all of its free pages, so the result may be over what was
// asked for, by less than one huge page.
pub fn Allocator.release(edit self, pages: Size, max_broken: Size = Size.largest()) -> Released {
  claim @counts.used == old @counts.used
  claim @counts.released == old @counts.released + result.pages
  claim result.broken <= max_broken
  claim result.pages >= pages or @indexes.last_cached() is none
  claim before Allocator.release_around_runs(allocator, _) {
    allocator.indexes.last_cached() is none
  }

  claim never allocates

  var released = Released {}

  // The highest goes first, since a small run opens the lowest.
  while released.pages < pages and @indexes.last_cached() is some(index) {
    released.pages += @release_whole(index)
    released.whole += 1
  }

  while released.pages < pages and @indexes.best_releasable(@region.states) is some(index) {
    invariant released.pages >= pages or @indexes.last_cached() is none

    if @region.states[index].released == 0 {
      if released.broken == max_broken { break }
      released.broken += 1
    }

    released.pages += @release_around_runs(index)
  }

  released
}

// Returns a run's bytes, to read or to change in place. Pages that were free when the run took them
// hold whatever was last written there, and pages that were released hold zeros.
pub fn Allocator.bytes(self, span: Span) -> edit [u8] {
  @check_holds(span)
  @region.bytes_of(span.first_page, span.pages)
}

// Whether this allocator has a run exactly where the span is.
pub fn Allocator.holds(self, span: Span) -> Bool { @runs.has(span.first_page, span.pages) }

pub fn Allocator.huge_page(self, index: Int) -> HugePage {
  require 0 <= index < @layout.huge_pages

  @region.states[index].to_huge_page(@region.size)
}

pub fn Allocator.page_state(self, page: Int) -> PageState {
  require 0 <= page < @counts.total

  @region.page_state(page)
}

inline fn Allocator.check_holds(self, span: Span) {
  if not @holds(span) { panic("the span is from another allocator") }
}

// Puts a run in the tightest gap of a partly used huge page, and returns its first page.
inline fn Allocator.fill(edit self, index: Int, pages: Size) -> Size {
  first_page = @region.fill(index, pages, edit @counts)
  @indexes.file(index, @region.states)
  @runs.add(first_page, pages)
  first_page
}

// Puts a run at the start of as many adjacent empty huge pages as it needs, and returns its first
// page.
simd fn Allocator.open(edit self, pages: Positive) -> Size fails NoRoom {
  size = @region.size
  needed = pages.ceil_div(size)
  first = @indexes.best_empty(needed) else fail NoRoom { pages }

  for position in 0..needed {
    taken = min(size, pages - position * size)
    @region.open(first + position, taken, is_lent: position > 0 and taken < size, edit @counts)
    @indexes.file_opened(first + position, @region.states)
  }

  @runs.add(first * size, pages)
  first * size
}

simd fn Allocator.free_oversized(edit self, first_page: Size, pages: Size) {
  size = @region.size
  first = @region.index_of(first_page)
  @runs.remove(first_page)
  for position in 0..pages.ceil_div(size) {
    index = first + position
    @region.stop_lending(index)
    vacate(
      edit @region,
      edit @indexes,
      edit @counts,
      index,
      index * size,
      min(size, pages - position * size),
    )
  }
}

// Frees used pages within one huge page. If that drains a broken one, the rest of it is released
// too, so that it's whole when it's next opened.
inline fn vacate(
  edit region: Region,
  edit indexes: Indexes,
  edit counts: Counts,
  index: Int,
  first_page: Size,
  pages: Size,
) {
  region.vacate(index, first_page, pages, edit counts)
  if region.states[index].unused != region.size { return indexes.file(index, region.states) }
  if region.states[index].released > 0 { _ = region.release_whole(index, edit counts) }
  indexes.file_drained(index, region.states)
}

// These two give back the free pages of one huge page, and return how many there were.
fn Allocator.release_whole(edit self, index: Size) -> Size {
  pages = @region.release_whole(index, edit @counts)
  @indexes.file_released(index, @region.states)
  pages
}

fn Allocator.release_around_runs(edit self, index: Size) -> Size {
  pages = @region.release_around_runs(index, edit @counts)
  @indexes.file(index, @region.states)
  pages
}
