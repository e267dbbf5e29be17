// The state of each of the region's pages. This carries out what's been chosen, one huge page at a
// time. All but `open` leave the counts to their caller, since passing those in and out is slower.

part proofs/pinned, proofs/region

import ./bitmap { Bitmap }
import ./gaps { Gaps }
import ./layout { Counts, Divisor, Layout, Positive, PageState, max_bytes }
import ./memory as memories { Memory, page_of }
import ./page_list { are_idle, count, has_room, with_range, with_release }
import ./policy { Pages, State }
import ./rules
import ./summary as summaries { Summary }
import ./unlisted

internal type Region {
  internal readonly memory: Memory,
  internal readonly size: Pages,  // Of a huge page.
  by_size: Divisor,
  internal readonly states: List<State>,
  internal readonly summary: Summary,

  // This is only kept up for the few huge pages whose gaps aren't listed, so it takes little
  // memory.
  used: Bitmap,

  internal readonly pages: ProofOnly<List<PageState>>,
}
  claim @by_size.by == @size
    and @pages.size == @states.size * @size
    and @memory.reach.size == @states.size
  claim @memory.bytes.size == @pages.size * @memory.bytes_per_page and @pages.size <= max_bytes
  claim every index in 0..@states.size {
    @marks().bear_out(@states[index], @start(index), @start(index) + @size)
  }
  claim @summary.is_true(@states, @size)
  claim every index, state in @states { state.released < @size or @memory.reach[index] == 0 }
  claim every method except [bytes_of] {
    if (old self).knows_dirty_pages() { @knows_dirty_pages() }
  }
  // Only a run makes a page dirty, so one has had each dirty page since it was last released.
  claim every method except [bytes_of] {
    if (old self).knows_dirty_pages() {
      every page, state in @pages {
        if @is_dirty(page) { state == :used or (old self).is_dirty(page) }
      }
    }
  }

spec fn Region.marks(self) -> Marks {
  Marks { pages: @pages, used: @used, released: @memory.released }
}

// A huge page's first page.
internal spec fn Region.start(self, index: Int) -> Int { index * @size }

internal spec fn Region.count_of(self, state: PageState) -> Int {
  count(@pages, 0, @pages.size, state)
}

internal spec fn Region.has_counts(self, counts: Counts) -> Bool {
  counts.total == @pages.size
    and counts.used == @count_of(:used)
    and counts.released == @count_of(:released)
}

// The pages that stay backed through any release that breaks up no huge page.
internal spec fn Region.pinned(self) -> Int {
  opaque
  @states.sum(state => rules.pinned_in(state, @size))
}

// How many more pages a run would pin, if it began at this page of a partly used huge page.
internal spec fn Region.pinned_by_run(self, index: Int, start: Int, pages: Int) -> Int {
  require 0 <= index < @states.size

  stays_broken = any page in @start(index)..@start(index) + @size {
    @pages.get(page) == :released and not start <= page < start + pages
  }

  if @states[index].released == 0 { 0 } else if stays_broken { pages } else { @states[index].idle }
}

// Whether the page before this one is a used page of this huge page.
internal spec fn Region.follows_a_run(self, index: Int, page: Int) -> Bool {
  0 <= index < @states.size
    and @start(index) < page <= @start(index) + @size
    and @pages.get(page - 1) == :used
}

// Whether this many pages from `start` are idle, and end within this huge page.
internal spec fn Region.is_idle_from(self, index: Int, start: Int, pages: Int) -> Bool {
  start + pages <= @start(index) + @size and are_idle(@pages, start, start + pages)
}

internal spec fn Region.has_shape_of(self, other: Region) -> Bool {
  @size == other.size
    and @memory.bytes_per_page == other.memory.bytes_per_page
    and @pages.size == other.pages.size
    and @states.size == other.states.size
}

// Whether the two have the same states but for this huge page's.
internal spec fn Region.differs_only_at(self, other: Region, index: Int) -> Bool {
  @has_shape_of(other)
    and 0 <= index < @states.size
    and @states == other.states.with_item_at(index, @states[index])
    and @states[index].is_sound(@size)
}

// Whether each page that is used or free has the same bytes as it had then.
internal spec fn Region.keeps_backed_bytes(self, then: Region) -> Bool {
  @memory.bytes.size == then.memory.bytes.size and every at in 0..@memory.bytes.size {
    if @pages.get(page_of(at, @memory.bytes_per_page)) != :released {
      @memory.bytes[at] == then.memory.bytes[at]
    }
  }
}

// Whether a page is backed and below its huge page's reach, so that a release would wipe it.
internal spec fn Region.is_dirty(self, page: Int) -> Bool {
  @pages.get(page) != :released and page < (@memory.reach.get(huge_page_of(page, @size)) else 0)
}

// Whether every page that a run has is dirty, and every page that isn't dirty holds zeros. It isn't
// a claim of the type, or whoever wrote to a run's bytes would have to prove it.
internal spec fn Region.knows_dirty_pages(self) -> Bool {
  opaque
  (every page, state in @pages { state != :used or @is_dirty(page) })
    and every at, byte in @memory.bytes {
      byte == 0 or @is_dirty(page_of(at, @memory.bytes_per_page))
    }
}

// Whether free pages have been released since then, and no page has changed in any other way.
internal spec fn Region.has_only_released(self, then: Region) -> Bool {
  @has_shape_of(then) and @keeps_backed_bytes(then) and every page, state in @pages {
    state == then.pages[page] or (state == :released and then.pages[page] == :free)
  }
}

// The numbers that every choice goes by are true of a huge page's pages.
internal proof fn a_state_is_true(region: Region, index: Int) {
  require 0 <= index < region.states.size

  spec state = region.states[index]
  spec from = region.start(index)
  spec to = from + region.size
  claim 0 <= from < to <= region.pages.size and state.is_sound(region.size)
  claim region.size - state.idle == count(region.pages, from, to, :used)
  claim state.released == count(region.pages, from, to, :released)
  claim state.idle - state.released == count(region.pages, from, to, :free)
  claim (state.idle == region.size) == are_idle(region.pages, from, to)
  claim has_room(region.pages, from, to, state.longest_run)
    and not has_room(region.pages, from, to, state.longest_run + 1)

  before_a_change(region, index)
  the_longest_run_is_true(region.marks(), state, from, to)
  page_list.counts_add_up(region.pages, from, to)
}

// Every page starts out released.
internal fn Region.new(layout: Layout, total: Size) -> Region {
  proved require total == layout.huge_pages * layout.pages_per_huge_page,
    total * layout.bytes_per_page <= max_bytes
  claim result.size == layout.pages_per_huge_page
    and result.memory.bytes_per_page == layout.bytes_per_page
  claim result.states.size == layout.huge_pages and result.pages.size == total
  claim every page in result.pages { page == :released }
  claim result.knows_dirty_pages()
  claim every state in result.states {
    state.is_sound(result.size) and state.released == result.size
  }

  size = layout.pages_per_huge_page
  state = State { idle: size, released: size, longest_run: size }
  region = Region {
    memory: Memory(layout, total),
    size,
    by_size: Divisor(size),
    states: List.filled(layout.huge_pages, state),
    summary: Summary { released: layout.huge_pages },
    used: Bitmap(total),
    pages: proof_only(range_list(0, total).map(_ => PageState.released)),
  }

  prove every index in 0..layout.huge_pages {
    region.marks().bear_out(state, index * size, index * size + size)
  } by {
    a_new_state_is_true(region.marks(), state, index * size, index * size + size)
  }

  region
}

// Returns the huge page that a page is in.
internal inline fn Region.index_of(self, page: Int) -> Int {
  proved require 0 <= page < @pages.size
  claim result == page / @size and 0 <= result < @states.size and 0 <= page - @start(result) < @size

  @by_size.divide(page)
}

internal fn Region.bytes_of(self, first_page: Size, pages: Size) -> edit [u8] {
  @memory.bytes_of(first_page, pages)
}

internal fn Region.page_state(self, page: Int) -> PageState {
  proved require 0 <= page < @pages.size
  claim result == @pages[page]

  index = @index_of(page)
  proof {
    page_list.all_or_none(@pages, @start(index), @start(index) + @size, :released)
  }

  state = @states[index]
  if state.released == @size or @memory.released.has(page) { return :released }
  is_used = if state.is_listed {
    not state.gaps.covers(page - index * @size)
  } else {
    @used.has(page)
  }

  if is_used { :used } else { :free }
}

// Returns the first page that `fill` would give a new run.
internal fn Region.place_for(self, index: Int, pages: Size) -> Size {
  proved require 0 <= index < @states.size
  proved require 1 <= pages <= @states[index].longest_run, @states[index].idle < @size
  claim @start(index) <= result <= @start(index) + @size - pages
  claim never panics
  claim terminates

  proof before_a_change(self, index)

  from = index * @size
  state = @states[index]
  if state.is_listed { return from + state.gaps.tightest(pages) }
  unlisted.tightest(@used, from, from + @size, pages).start
}

// Whether a run that ends at `start`, in this huge page, has room to grow by this many pages.
internal fn Region.has_room_to_grow(self, index: Int, start: Size, pages: Positive) -> Bool {
  proved require @follows_a_run(index, start)
  claim result == @is_idle_from(index, start, pages)
  claim never panics

  proof before_a_change(self, index)

  from = index * @size
  if pages > from + @size - start { return false }
  state = @states[index]
  if state.is_listed { return state.gaps.size_from(start - from) >= pages }
  @used.next_set(start, start + pages) == start + pages
}

// How many more pages could only be released by a break, or not at all, if `fill` placed a new run
// here.
internal simd fn Region.pinned_by_filling(self, index: Int, pages: Size) -> Size {
  proved require 0 <= index < @states.size
  proved require 1 <= pages <= @states[index].longest_run, @states[index].idle < @size
  claim result == @pinned_by_run(index, @place_for(index, pages), pages)
  claim never panics

  if @states[index].released == 0 { return 0 }
  @pinned_by_taking(index, @place_for(index, pages), pages)
}

// The same, for the pages from `start`. Taking a broken huge page's last released pages makes it
// intact, and so pins all of it.
internal inline fn Region.pinned_by_taking(self, index: Int, start: Size, pages: Size) -> Size {
  proved require 0 <= index < @states.size, @states[index].idle < @size
  proved require @start(index) <= start <= @start(index) + @size - pages
  claim result == @pinned_by_run(index, start, pages)
  claim never panics

  proof before_a_change(self, index)

  state = @states[index]
  if state.released == 0 { return 0 }
  (from, to) = (index * @size, index * @size + @size)
  stays_broken = @memory.released.next_set(from, start) < start
    or @memory.released.next_set(start + pages, to) < to
  if stays_broken { pages } else { state.idle }
}

// Where in a huge page a run takes its pages. A new run has the tightest gap, and one that grows
// has the page at its end.
internal type Place = tightest_gap | after_run(Size)

// Takes pages of a partly used huge page for a run. Returns the first, and how many released pages
// it had to back. It's inline, so each caller gets only the code for its own kind of place.
internal inline fn Region.fill(edit self, index: Int, place: Place, pages: Size) -> (Size, Size) {
  proved require 0 <= index < @states.size, @states[index].idle < @size, pages >= 1
  proved require match place {
    :tightest_gap => pages <= @states[index].longest_run
    :after_run(start) => @follows_a_run(index, start) and @is_idle_from(index, start, pages)
  }

  claim never panics
  claim @differs_only_at(old self, index)
  claim match place {
    :tightest_gap => result.0 == (old self).place_for(index, pages)
    :after_run(start) => result.0 == start
  }

  claim @start(index) <= result.0 <= @start(index) + @size - pages
    and are_idle(old @pages, result.0, result.0 + pages)
  claim result.0 == @start(index) or (old self).follows_a_run(index, result.0)
  claim @pages == with_range(old @pages, result.0, result.0 + pages, :used)
    and @memory.bytes == old @memory.bytes
  claim @states[index].idle == (old @states)[index].idle - pages
  claim @states[index].released <= (old @states)[index].released
  claim @states[index].is_lent == (old @states)[index].is_lent
  claim @count_of(:used) == (old self).count_of(:used) + pages
  claim @count_of(:released) == (old self).count_of(:released) - result.1

  proof before_a_change(self, index)

  from = index * @size
  edit state = @states[index]
  first_page = match place {
    :tightest_gap if state.is_listed => {
      (start, longest) = state.gaps.take_tightest(pages)
      page = from + start

      // The rest of a gap that's been split is probably the next run, and its bytes are cold.
      if state.longest_run != pages {
        @memory.bytes.prefetch((page + pages) * @memory.bytes_per_page)
      }

      state.longest_run = longest
      page
    }
    :tightest_gap => unlisted.take_tightest(edit state, edit @used, from, from + @size, pages)
    :after_run(start) if state.is_listed => {
      state.gaps.take_at(start - from, pages)
      state.longest_run = state.gaps.longest()
      start
    }
    :after_run(start) => {
      unlisted.take_at(edit state, edit @used, from, from + @size, start, pages)
      start
    }
  }

  spec end = first_page + pages
  proof backing_is_enough(
    (old self).marks(),
    (old @states)[index],
    from,
    first_page,
    end,
    from + @size,
  )

  backed = count_as_used(edit state, @size, edit @memory, edit @summary, first_page, pages)
  @memory.mark_dirty(index, first_page + pages)
  proof the_pages_of(index, @size)
  @pages = proof_only(with_range(@pages, first_page, end, :used))
  proof {
    a_run_is_placed(
      (old self).marks(),
      @marks(),
      (old @states)[index],
      @states[index],
      from,
      first_page,
      end,
      from + @size,
    )
    after_a_change(old self, index, @states[index], @marks(), @summary)
  }

  (first_page, backed)
}

// Counts pages that have just been taken from a gap, and returns how many had to be backed.
inline fn count_as_used(
  edit state: State,
  size: Pages,
  edit memory: Memory,
  edit summary: Summary,
  first_page: Size,
  pages: Size,
) -> Size {
  var backed: Size = 0
  if state.released > 0 {
    backed = memory.back(first_page, pages)
    state.released -= backed
    if state.released == 0 { summary.mend(used: size - state.idle) }
  }

  state.idle -= pages
  summary.occupy(state, pages)
  backed
}

// Takes the first pages of an empty huge page.
internal inline fn Region.open(
  edit self,
  index: Size,
  taken: Size,
  is_lent: Bool,
  edit counts: Counts,
) {
  proved require 0 <= index < @states.size, @has_counts(counts)
  proved require 1 <= taken <= @size, @states[index].idle == @size
  proved require @states[index].released == 0 or @states[index].released == @size
  claim never panics
  claim @has_counts(counts) and @differs_only_at(old self, index)
  claim @pages == with_range(
    with_range(old @pages, @start(index), @start(index) + @size, :free),
    @start(index),
    @start(index) + taken,
    :used,
  )
  claim @memory.bytes == old @memory.bytes
  claim @states[index].idle == @size - taken and counts.used == old counts.used + taken
  claim @states[index].released == 0 and @states[index].is_lent == is_lent

  proof {
    the_counts_include_it(self, index, counts)
    before_a_change(self, index)
    page_list.all_or_none(@pages, @start(index), @start(index) + @size, :used)
  }

  from = index * @size

  // All of it is backed at once, or it wouldn't be a huge page.
  counts.back(@states[index].released)
  counts.occupy(taken)
  @memory.mark_dirty(index, from + taken)
  proof the_pages_of(index, @size)

  rest = @size - taken
  is_listed = @size <= gaps.max_pages
  if not is_listed { @used.set_range(from, from + taken) }
  @summary.remove(@states[index], @size)
  @states[index] = State {
    gaps: if is_listed { Gaps.only(taken, rest) } else { Gaps() },
    is_listed,
    is_lent,
    idle: rest,
    released: 0,
    longest_run: rest,
  }

  @summary.add(@states[index], @size)
  spec backed = with_range(@pages, from, from + @size, :free)
  @pages = proof_only(with_range(backed, from, from + taken, :used))
  proof {
    counts_with_range(old @pages, from, from, from + @size, from + @size, :free)
    counts_with_range(backed, from, from, from + taken, from + @size, :used)
    page_list.all_or_none(old @pages, from, from + @size, :released)
    page_list.all_or_none(backed, from, from + taken, :used)
    prove is_listed or @used.is_clear(from + taken, from + @size)
    prove is_listed or every start in from..from + taken {
      @used.is_set(start) and not @used.is_clear(start, start + rest + 1)
    }

    after_a_change(old self, index, @states[index], @marks(), @summary)
  }
}

internal fn Region.stop_lending(edit self, index: Size) {
  proved require index < @states.size
  claim @differs_only_at(old self, index)
    and @pages == old @pages
    and @memory.bytes == old @memory.bytes
  claim @states[index].idle == (old @states)[index].idle
  claim @states[index].released == (old @states)[index].released
  claim not @states[index].is_lent

  proof before_a_change(self, index)

  @states[index].is_lent = false
  proof summaries.a_change_is_counted(
    old @summary,
    @summary,
    old @states,
    @size,
    index,
    @states[index],
  )
}

// Marks used pages within one huge page as free.
internal inline fn Region.vacate(edit self, index: Int, first_page: Size, pages: Size) {
  proved require 0 <= index < @states.size
  proved require pages >= 1, @start(index) <= first_page
  proved require first_page + pages <= min(@start(index) + @size, @pages.size)
  proved require every page in first_page..first_page + pages { @pages[page] == :used }
  claim never panics
  claim @differs_only_at(old self, index)
  claim @pages == with_range(old @pages, first_page, first_page + pages, :free)
    and @memory.bytes == old @memory.bytes
  claim @states[index].idle == (old @states)[index].idle + pages
  claim @states[index].released == (old @states)[index].released
  claim @states[index].is_lent == (old @states)[index].is_lent
  claim @count_of(:used) == (old self).count_of(:used) - pages
  claim @count_of(:released) == (old self).count_of(:released)

  proof {
    before_a_change(self, index)
    page_list.all_or_none(@pages, first_page, first_page + pages, :used)
    counts_with_range(
      @pages,
      @start(index),
      first_page,
      first_page + pages,
      @start(index) + @size,
      :free,
    )
  }

  edit state = @states[index]
  if state.is_listed and not state.gaps.is_full() {
    joined = state.gaps.add(first_page - index * @size, pages)
    state.longest_run = max(state.longest_run, joined)
  } else {
    from = index * @size
    unlisted.add(edit state, edit @used, from, from + @size, first_page, pages)
  }

  state.idle += pages
  @summary.vacate(state, @size, pages)
  @pages = proof_only(with_range(@pages, first_page, first_page + pages, :free))
  proof after_a_change(old self, index, @states[index], @marks(), @summary)
}

// Gives back a huge page's free pages, and returns how many there were. Their bytes are lost, as
// they would be to an operating system.
internal inline fn Region.release(edit self, index: Size) -> Size {
  proved require 0 <= index < @states.size
  claim never panics
  claim before memories.wipe_pages(_, _, start, end) {
    every page in start..end { (old self).is_dirty(page) }
  }

  claim @differs_only_at(old self, index)
  claim @pages == with_release(old @pages, @start(index), @start(index) + @size)
    and @keeps_backed_bytes(old self)
  claim @states[index].idle == (old @states)[index].idle
    and @states[index].released == @states[index].idle
  claim @states[index].is_lent == (old @states)[index].is_lent
  claim @states[index].longest_run == (old @states)[index].longest_run
  claim result == @states[index].released - (old @states)[index].released
  claim @count_of(:used) == (old self).count_of(:used)
  claim @count_of(:released) == (old self).count_of(:released) + result

  proof {
    before_a_change(self, index)
    page_list.all_or_none(@pages, @start(index), @start(index) + @size, :used)
    page_list.all_or_none(@pages, @start(index), @start(index) + @size, :released)
  }

  from = index * @size
  if @states[index].idle == @size {
    @memory.release_whole(index, @size, is_broken: @states[index].released > 0)
  } else {
    prove every page in from..from + @size {
      @memory.released.is_set(page) == (@pages[page] == :released)
    }

    @memory.release_gaps(index, @size, @states[index], @used)
  }

  pages = count_as_released(edit @states[index], @size, edit @summary)
  proof counts_with_release(@pages, from, from + @size)
  @pages = proof_only(with_release(@pages, from, from + @size))
  proof after_a_change(old self, index, @states[index], @marks(), @summary)

  pages
}

inline fn count_as_released(edit state: State, size: Pages, edit summary: Summary) -> Size {
  pages = state.free()
  summary.remove(state, size)
  state.released += pages
  summary.add(state, size)
  pages
}
