// A span allocator that packs small runs into huge pages that are already busy, so that others
// drain completely and can be returned intact.

pub module

part laws, limit, promises, steps, proofs/hugepages, proofs/release

import ./indexes { Indexes }
import ./layout as layouts
import ./memory { page_of }
import ./page_list { are_idle, count, has_room }
import ./policy { State }
import ./region {
  Region, a_state_is_true, filling_pins_as_foreseen, the_pinned_pages_add_up,
  the_pinned_pages_follow,
}
import ./rules { Measure }
import ./runs { Runs }
import ./summary as summaries

pub type Layout = layouts.Layout
pub type Positive = layouts.Positive
pub type TooLarge = layouts.TooLarge
pub type Counts = layouts.Counts
pub type PageState = layouts.PageState
pub type HugePage = policy.HugePage
pub type Summary = summaries.Summary

// A run of consecutive pages. It can't be copied, so it can't be freed twice or used afterward.
pub unique type Span {
  pub readonly first_page: Size,
  pub readonly pages: Size,
  pub readonly allocator_id: Int,  // Only an allocator with this id accepts it.
}
  claim @pages >= 1

// No place in the region fits a run of this many pages.
pub data NoRoom { pages: Int }

NoRoom is Shown {
  fn text(self) -> Text {
    "the region has no room for a run of {@pages.with_noun("page", "pages")}"
  }
}

// Fewer than this many pages are idle just after a run, in the huge page where it ends.
pub data NoRoomToGrow { pages: Int }

NoRoomToGrow is Shown {
  fn text(self) -> Text {
    "the run has no room to grow by {@pages.with_noun("page", "pages")}"
  }
}

// What one call of `release` gave back.
pub data Released {
  pages: Size = 0,
  whole: Size = 0,   // Empty huge pages that were returned intact.
  broken: Size = 0,  // Intact huge pages that were broken up.
}

pub unique type Allocator {
  pub readonly id: Int,
  pub readonly layout: Layout,
  pub readonly counts: Counts,
  pub readonly limit: Limit? = none,
  pub readonly totals: Totals = Totals {},
  region: Region,
  runs: Runs,
  indexes: Indexes,
}
  claim @counts.total == @layout.huge_pages * @layout.pages_per_huge_page
  // The counts are those of the pages themselves, lent tails included.
  claim @region.has_counts(@counts)
  // A page is used just when it's in a run.
  claim @runs.limit() == @region.pages.size
  claim every page, state in @region.pages { (state == :used) == @runs.covers(page) }
  claim every first in 0..@runs.limit() {
    @run_at(first) == 0 or is_placed(first, @run_at(first), @region.size)
  }
  claim rules.lends_just_tails(@region.states, @region.size, @runs)
  // No change is missing from the indexes.
  claim @indexes.filed == @region.states and @indexes.size == @region.size
  claim @region.states.size == @layout.huge_pages and @region.size == @layout.pages_per_huge_page
  claim @region.memory.bytes_per_page == @layout.bytes_per_page
  claim every pub method except [bytes] { @id == old @id }
  // Only a release breaks up a huge page, so no other call gets around its rules. One for the limit
  // shows in the totals.
  claim every pub method except [release, bytes] {
    rules.breaks_none(old @region.states, @region.states, @region.size)
      or @totals.broken > old @totals.broken
  }
  // A new allocator knows its dirty pages too, so after every call the released ones hold zeros.
  claim every method except [bytes] {
    if (old @region).knows_dirty_pages() { @region.knows_dirty_pages() }
  }
  // A new allocator has no limit, so after every call no more pages are backed than the limit.
  claim every pub method except [bytes] {
    if (old self).is_within_limit() { @is_within_limit() }
  }
  claim every pub method except [bytes] { @ends_with_any_excess_released(old self) }
  claim every pub method except [bytes] {
    if @limit is some(limit) and not limit.may_break { @totals.broken == old @totals.broken }
  }
  claim every pub method except [set_limit, remove_limit, bytes] { @limit == old @limit }
  claim every pub method except [allocate, grow, set_limit, bytes] { @totals == old @totals }

// Every page starts out released, as in address space that's been reserved but never touched.
//
// Give each of several allocators its own id, or one may take another's span for a run of its own.
// That goes for one that replaces another too, since a span can outlive its allocator.
pub fn Allocator.new(layout: Layout, id: Int = 0) -> Allocator fails TooLarge {
  spec bytes = layout.huge_pages * layout.pages_per_huge_page * layout.bytes_per_page
  claim fails == (layout.huge_pages >= 1 << 32 or bytes > 1 << 48)
  claim if succeeds {
    result.id == id and result.layout == layout and result.counts.released == result.counts.total
  }

  claim if succeeds { result.limit is none and result.totals == Totals {} }
  claim if succeeds { result.region.knows_dirty_pages() }

  total = layout.total_pages()
  region = Region(layout, total)
  indexes = Indexes(region.states, region.size)
  proof {
    page_list.all_or_none(region.pages, 0, total, :used)
    page_list.all_or_none(region.pages, 0, total, :released)
  }

  Allocator { id, layout, counts: Counts.all_released(total), region, runs: Runs(total), indexes }
}

// Places a run in the partly used huge page whose longest free run is the shortest that fits, or
// else in an empty one. An oversized run takes adjacent empty ones, and lends what's left of the
// last to small runs that fit in no other partly used huge page.
//
// If that leaves more pages backed than the limit, it releases the excess, as `release` would.
// Where that wouldn't be enough, it fails without trying another place. A failure changes nothing.
pub fn Allocator.allocate(edit self, pages: Positive) -> Span fails NoRoom | OverLimit {
  spec was = old self

  claim if succeeds { result.pages == pages and result.allocator_id == @id }
  claim if succeeds { @has_new_run(was, result.first_page, pages) }
  claim if succeeds { @has_placed_by_the_rules(was, result.first_page, pages) }
  claim @keeps_bytes_of(was)

  // A request is refused for lack of room just when nothing fits, and only a limit refuses others.
  claim (fails NoRoom) == not was.has_fit(pages)
  claim if was.has_fit(pages) { was.is_limits_answer(pages, is_allowed: succeeds) }
  claim if was.limit is none { succeeds == was.has_fit(pages) and @totals == was.totals }

  // A refusal only drops hints of lists that have no items, which no later answer depends on.
  claim if fails {
    identical(self, Allocator { ..old self, indexes: @indexes })
      and @indexes.differs_only_in_hints(old @indexes)
  }

  // The huge page that it asks the limit about is the one that it fills.
  claim before Allocator.fill(_, index, _) {
    every Region.pinned_by_filling(_, foreseen, _) returned _ { foreseen == index }
  }

  claim before Allocator.open(_, _) { last Indexes.best_partly_used(_, _, _) returned none }
  claim never allocates
  claim terminates
  claim never panics except [Totals.add]

  proof fitting_is_having_room(self, pages)
  proof fitting_in_empty_is_being_empty(self, pages)

  first_page = if @indexes.best_partly_used(pages, @region.states) is some(index) {
    if not @may_take(pages, () => @region.pinned_by_filling(index, pages)) {
      fail OverLimit { pages }
    }

    @fill(index, pages)
  } else {
    @open(pages)
  }

  if @limit is some(limit) { _ = @release_excess(limit) }
  Span { first_page, pages, allocator_id: @id }
}

// Adds this many pages to a run, and to its span. They're the ones just after it, which have to be
// idle, and in the huge page where it ends. So the run keeps its place and its bytes.
//
// It keeps a limit as `allocate` does. A failure changes nothing, and leaves the span as it was.
pub inline fn Allocator.grow(edit self, edit span: Span, pages: Positive)
    fails NoRoomToGrow | OverLimit {
  spec was = old self
  spec from = old span.first_page + old span.pages
  spec last_index = (from - 1) / was.region.size
  spec has_room_after = was.region.is_idle_from(last_index, from, pages)

  // It only returns if the span is one of its runs, and that keeps its place.
  claim old span.allocator_id == @id and was.run_at(old span.first_page) == old span.pages
  claim span.first_page == old span.first_page and span.allocator_id == @id
  claim if succeeds {
    span.pages == old span.pages + pages and @counts.used == was.counts.used + pages
  }

  // The span is still its run's, no other run changes, and no huge page is opened.
  claim @run_at(span.first_page) == span.pages and @has_runs_of(was, except_at: span.first_page)
  claim @keeps_bytes_of(was) and @keeps_other_pages_of(was, from, pages)

  // It's refused just when there's no room, or a release would have to leave too many pages backed.
  claim (fails NoRoomToGrow) == not has_room_after
  claim if has_room_after {
    succeeds == was.has_limit_for(pages, was.region.pinned_by_run(last_index, from, pages))
  }

  claim if fails { identical(self, was) and identical(span, old span) }
  claim never allocates
  claim terminates
  claim never panics except [Allocator.check_holds, Totals.add]

  @check_holds(span)
  end = span.first_page + span.pages
  index = @region.index_of(end - 1)
  if not @region.has_room_to_grow(index, end, pages) { fail NoRoomToGrow { pages } }
  proof a_state_is_true(@region, index)
  if not @may_take(pages, () => @region.pinned_by_taking(index, end, pages)) {
    fail OverLimit { pages: span.pages + pages }
  }

  @grow_run(index, span.first_page, end, pages)
  span.pages += pages
  if @limit is some(limit) { _ = @release_excess(limit) }
}

// Makes a run's pages free. They keep their memory until they're released, unless this drains a
// broken huge page, which is then released at once. Any small runs in an oversized run's tail stay
// where they are.
pub fn Allocator.free(edit self, take span: Span) {
  claim @counts.used == old @counts.used - old span.pages
  claim @counts.released >= old @counts.released

  // It only returns if the span is one of its runs. That run is gone, and the others keep their
  // bytes.
  claim old span.allocator_id == @id
  claim (old self).run_at(old span.first_page) == old span.pages
    and @run_at(old span.first_page) == 0
  claim @has_runs_of(old self, except_at: old span.first_page)
  claim @region.keeps_backed_bytes(old @region) and @layout == old @layout
  claim never allocates
  claim terminates
  claim never panics except [Allocator.check_holds]

  @check_holds(span)
  if span.pages > @region.size { return @free_oversized(span.first_page, span.pages) }
  @runs.remove(span.first_page)
  index = @region.index_of(span.first_page)
  proof {
    placed_in(index, span.first_page, span.pages, @region.size)
    a_small_run_has_no_tail(index, span.first_page, span.pages, @region.size)
  }

  proof used_pages_are_counted(@region, span.first_page, span.pages)
  @counts.vacate(span.pages)
  has_drained = vacate_and_file(edit @region, edit @indexes, index, span.first_page, span.pages)
  if has_drained { retire(edit @region, edit @indexes, edit @counts, index) }
}

// Gives back the memory of at least this many free pages, or as many as it can without breaking up
// more than `max_broken` huge pages. Empty huge pages go first, then the free pages of those that
// are broken already, and last those of the intact ones that have the most.
//
// Each huge page that's chosen gives all of its free pages, so the result may be over what was
// asked for, by less than one huge page.
pub fn Allocator.release(edit self, pages: Size, max_broken: Size = Size.largest()) -> Released {
  spec was = old @region
  spec size = was.size

  claim @counts.used == old @counts.used
  claim @counts.released == old @counts.released + result.pages
  claim result.broken <= max_broken

  // It only turns free pages into released ones, and every run keeps its place and its bytes.
  claim @region.has_only_released(was) and identical(@runs, old @runs) and @layout == old @layout

  // It did just what it reports.
  claim result.is_true(was.states, @region.states, size)

  // It doesn't touch a partly used huge page while an empty one still has its memory.
  claim before Allocator.release_from(allocator, index) {
    rules.are_empty(allocator.region.states, size, index, index + 1)
      or rules.none_is_empty_backed(allocator.region.states, size)
  }

  claim rules.none_is_empty_backed(@region.states, size)
    or rules.spares_partly_used(was.states, @region.states, size)

  // No other release could give what was asked for, or as much as this one, with fewer breaks.
  claim rules.needs_breaking(was.states, size, min(pages, result.pages), result.broken)

  // It falls short only if no release could give one more page within the limit.
  claim result.pages >= pages
    or (rules.none_is_empty_backed(@region.states, size)
      and rules.needs_breaking(was.states, size, result.pages + 1, max_broken + 1))
  claim result.pages < pages + size

  // It keeps the room that runs have, and it takes a break to give a pinned page.
  claim rules.keeps_room(was.states, @region.states)
  claim if result.broken == 0 {
    @counts.backed() >= was.pinned() and rules.breaks_none(was.states, @region.states, size)
  }

  claim if result.pages < pages and max_broken == 0 { @counts.backed() == was.pinned() }
  claim if result.pages < pages and max_broken > @counts.total { @counts.free == 0 }
  claim never allocates
  claim terminates
  claim never panics

  var released = Released {}
  spec var price: Int = size
  proof a_release_starts(was.states, size)

  while released.pages < pages and @indexes.last_empty_backed() is some(index) {
    invariant @region.has_only_released(was)
      and released.is_underway(was.states, @region.states, size, price)
    invariant @counts.used == old @counts.used
      and @counts.released == old @counts.released + released.pages
    invariant released.whole <= released.pages

    spec (before, earlier) = (@region.states, released)
    released.pages += @release_from(index)
    released.whole += 1
    proof a_release_goes_on(
      was.states, before, @region.states, size, price, index, earlier, released,
    )
  }

  while released.pages < pages and @indexes.best_releasable() is some(index) {
    invariant @counts.used == old @counts.used
      and @counts.released == old @counts.released + released.pages
    invariant released.broken <= released.pages
    invariant released.broken > 0 or @region.pinned() == was.pinned()
    invariant rules.none_is_empty_backed(@region.states, size)
      or (released.pages >= pages and rules.spares_partly_used(was.states, @region.states, size))

    spec (before, earlier) = (@region.states, released)
    if @region.states[index].released == 0 {
      if released.broken == max_broken { break }
      released.broken += 1
    }

    released.pages += @release_from(index)
    proof a_release_goes_on(
      was.states, before, @region.states, size, price, index, earlier, released,
    )
    spec price = price_after(before[index], size, price)
  }

  proof a_release_ends(was.states, @region.states, size, price, released, pages, max_broken)
  proof the_pinned_pages_add_up(@region, @counts)
  released
}

// Returns a run's bytes, to read or to change in place. Pages that were free when the run took them
// hold whatever was last written there, and pages that were released hold zeros.
pub fn Allocator.bytes(self, span: Span) -> edit [u8] {
  @check_holds(span)
  @region.bytes_of(span.first_page, span.pages)
}

// Whether this allocator has the span's id, and a run exactly where the span is.
pub fn Allocator.holds(self, span: Span) -> Bool {
  claim result == (span.allocator_id == @id and @run_at(span.first_page) == span.pages)
  claim never panics

  span.allocator_id == @id and @runs.has(span.first_page, span.pages)
}

// How many huge pages are of each kind, and how many used pages lie in the intact ones.
pub fn Allocator.summary(self) -> Summary {
  claim result.is_true(@region.states, @region.size)
  claim result.intact + result.broken + result.empty_backed + result.released == @layout.huge_pages
  claim never panics

  proof summaries.it_adds_up(@region.summary, @region.states, @region.size)
  @region.summary
}

pub fn Allocator.huge_page(self, index: Int) -> HugePage {
  require 0 <= index < @layout.huge_pages
  spec pages = @region.pages
  spec from = @region.start(index)
  spec to = from + @region.size
  claim result.counts.used == count(pages, from, to, :used)
  claim result.counts.free == count(pages, from, to, :free)
  claim result.counts.released == count(pages, from, to, :released)
  claim has_room(pages, from, to, result.longest_run)
    and not has_room(pages, from, to, result.longest_run + 1)
  claim result.is_lent == @region.states[index].is_lent
  claim result.is_broken() == rules.is_broken(@region.states[index], @region.size)
  claim never panics

  proof a_state_is_true(@region, index)

  @region.states[index].to_huge_page(@region.size)
}

pub fn Allocator.page_state(self, page: Int) -> PageState {
  require 0 <= page < @counts.total
  claim result == @region.pages[page]
  claim never panics

  @region.page_state(page)
}
