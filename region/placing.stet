// Takes idle pages for a run, whether it's new or growing.

part of region

// Where in a huge page a run takes its pages. A new run has the tightest gap, and one that grows
// has the page at its end.
internal type Place = tightest_gap | after_run(Size)

// Whether the page before this one is a used page of this huge page.
internal spec fn Region.follows_a_run(self, index: Int, page: Int) -> Bool {
  0 <= index < @states.size
    and @start(index) < page <= @start(index) + @size
    and @pages.get(page - 1) == :used
}

// Whether this many pages from `start` are idle, and end within this huge page.
internal spec fn Region.is_idle_from(self, index: Int, start: Int, pages: Int) -> Bool {
  start + pages <= @start(index) + @size and are_idle(@pages, start, start + pages)
}

// Returns the first page that `fill` would give a new run.
internal fn Region.place_for(self, index: Int, pages: Size) -> Size {
  proved require 0 <= index < @states.size
  proved require 1 <= pages <= @states[index].longest_run, @states[index].idle < @size
  claim @start(index) <= result <= @start(index) + @size - pages
  claim never panics
  claim terminates

  proof before_a_change(self, index)

  from = index * @size
  state = @states[index]
  if state.is_listed { return from + state.gaps.tightest(pages) }
  unlisted.tightest(@used, from, from + @size, pages).start
}

// Whether a run that ends at `start`, in this huge page, has room to grow by this many pages.
internal fn Region.has_room_to_grow(self, index: Int, start: Size, pages: Positive) -> Bool {
  proved require @follows_a_run(index, start)
  claim result == @is_idle_from(index, start, pages)
  claim never panics

  proof before_a_change(self, index)

  from = index * @size
  if pages > from + @size - start { return false }
  state = @states[index]
  if state.is_listed { return state.gaps.size_from(start - from) >= pages }
  @used.next_set(start, start + pages) == start + pages
}

// Takes pages of a partly used huge page for a run. Returns the first, and how many released pages
// it had to back. It's inline, so each caller gets only the code for its own kind of place.
internal inline fn Region.fill(edit self, index: Int, place: Place, pages: Size) -> (Size, Size) {
  proved require 0 <= index < @states.size, @states[index].idle < @size, pages >= 1
  proved require match place {
    :tightest_gap => pages <= @states[index].longest_run
    :after_run(start) => @follows_a_run(index, start) and @is_idle_from(index, start, pages)
  }

  claim never panics
  claim @differs_only_at(old self, index)
  claim match place {
    :tightest_gap => result.0 == (old self).place_for(index, pages)
    :after_run(start) => result.0 == start
  }

  claim @start(index) <= result.0 <= @start(index) + @size - pages
    and are_idle(old @pages, result.0, result.0 + pages)
  claim result.0 == @start(index) or (old self).follows_a_run(index, result.0)
  claim @pages == with_range(old @pages, result.0, result.0 + pages, :used)
    and @memory.bytes == old @memory.bytes
  claim @states[index].idle == (old @states)[index].idle - pages
  claim @states[index].released <= (old @states)[index].released
  claim @states[index].is_lent == (old @states)[index].is_lent
  claim @count_of(:used) == (old self).count_of(:used) + pages
  claim @count_of(:released) == (old self).count_of(:released) - result.1

  proof before_a_change(self, index)

  from = index * @size
  edit state = @states[index]
  first_page = match place {
    :tightest_gap if state.is_listed => {
      (start, longest) = state.gaps.take_tightest(pages)
      page = from + start

      // The rest of a gap that's been split is probably the next run, and its bytes are cold.
      if state.longest_run != pages {
        @memory.bytes.prefetch((page + pages) * @memory.bytes_per_page)
      }

      state.longest_run = longest
      page
    }
    :tightest_gap => unlisted.take_tightest(edit state, edit @used, from, from + @size, pages)
    :after_run(start) if state.is_listed => {
      state.gaps.take_at(start - from, pages)
      state.longest_run = state.gaps.longest()
      start
    }
    :after_run(start) => {
      unlisted.take_at(edit state, edit @used, from, from + @size, start, pages)
      start
    }
  }

  spec end = first_page + pages
  proof backing_is_enough(
    (old self).marks(),
    (old @states)[index],
    from,
    first_page,
    end,
    from + @size,
  )

  backed = count_as_used(edit state, @size, edit @memory, edit @summary, first_page, pages)
  @memory.mark_dirty(index, first_page + pages)
  proof the_pages_of(index, @size)

  // The run starts at the start of a gap, so the reach passes over no page that's still clean.
  prove if (old self).knows_dirty_pages() and first_page > from {
    (old self).is_dirty(first_page - 1) and first_page <= (old @memory).reach[index]
  }

  @pages = proof_only(with_range(@pages, first_page, end, :used))
  proof {
    a_run_is_placed(
      (old self).marks(),
      @marks(),
      (old @states)[index],
      @states[index],
      from,
      first_page,
      end,
      from + @size,
    )
    after_a_change(old self, index, @states[index], @marks(), @summary)
  }

  (first_page, backed)
}

// Counts pages that have just been taken from a gap, and returns how many had to be backed.
inline fn count_as_used(
  edit state: State,
  size: Pages,
  edit memory: Memory,
  edit summary: Summary,
  first_page: Size,
  pages: Size,
) -> Size {
  var backed: Size = 0
  if state.released > 0 {
    backed = memory.back(first_page, pages)
    state.released -= backed
    if state.released == 0 { summary.mend(used: size - state.idle) }
  }

  state.idle -= pages
  summary.occupy(state, pages)
  backed
}

// Takes the first pages of an empty huge page.
internal inline fn Region.open(
  edit self,
  index: Size,
  taken: Size,
  is_lent: Bool,
  edit counts: Counts,
) {
  proved require 0 <= index < @states.size, @has_counts(counts)
  proved require 1 <= taken <= @size, @states[index].idle == @size
  proved require @states[index].released == 0 or @states[index].released == @size
  claim never panics
  claim @has_counts(counts) and @differs_only_at(old self, index)
  claim @pages == with_range(
    with_range(old @pages, @start(index), @start(index) + @size, :free),
    @start(index),
    @start(index) + taken,
    :used,
  )
  claim @memory.bytes == old @memory.bytes
  claim @states[index].idle == @size - taken and counts.used == old counts.used + taken
  claim @states[index].released == 0 and @states[index].is_lent == is_lent

  proof {
    the_counts_include_it(self, index, counts)
    before_a_change(self, index)
    page_list.all_or_none(@pages, @start(index), @start(index) + @size, :used)
  }

  from = index * @size

  // All of it is backed at once, or it wouldn't be a huge page.
  counts.back(@states[index].released)
  counts.occupy(taken)
  @memory.mark_dirty(index, from + taken)
  proof the_pages_of(index, @size)

  rest = @size - taken
  is_listed = @size <= gaps.max_pages
  if not is_listed { @used.set_range(from, from + taken) }
  @summary.remove(@states[index], @size)
  @states[index] = State {
    gaps: if is_listed { Gaps.only(taken, rest) } else { Gaps() },
    is_listed,
    is_lent,
    idle: rest,
    released: 0,
    longest_run: rest,
  }

  @summary.add(@states[index], @size)
  spec backed = with_range(@pages, from, from + @size, :free)
  @pages = proof_only(with_range(backed, from, from + taken, :used))
  proof {
    counts_with_range(old @pages, from, from, from + @size, from + @size, :free)
    counts_with_range(backed, from, from, from + taken, from + @size, :used)
    page_list.all_or_none(old @pages, from, from + @size, :released)
    page_list.all_or_none(backed, from, from + taken, :used)
    prove is_listed or @used.is_clear(from + taken, from + @size)
    prove is_listed or every start in from..from + taken {
      @used.is_set(start) and not @used.is_clear(start, start + rest + 1)
    }

    after_a_change(old self, index, @states[index], @marks(), @summary)
  }
}
