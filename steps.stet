// The private steps of the public calls. They keep the region, the counts, the indexes and the runs
// in agreement.

part of hugepages

inline fn Allocator.check_holds(self, span: Span) {
  if not @holds(span) { panic("the span is from another allocator") }
}

spec fn Allocator.has_only_placed(self, was: Allocator, first_page: Int, pages: Int) -> Bool {
  @has_new_run(was, first_page, pages)
    and @region.memory.bytes == was.region.memory.bytes
    and rules.breaks_none(was.region.states, @region.states, @region.size)
}

// Puts a run in the tightest gap of a partly used huge page, and returns its first page.
inline fn Allocator.fill(edit self, index: Int, pages: Size) -> Size {
  proved require pages >= 1,
    0 <= index < @region.states.size,
    rules.fits(@region.states[index], @region.size, pages)
  claim @has_only_placed(old self, result, pages)
  claim result / @region.size == index and result + pages <= @region.start(index) + @region.size
  claim page_list.differ_only_in(@region.pages, old @region.pages, result, result + pages)
  claim @region.pinned() == (old @region).pinned() + (old @region).pinned_by_filling(index, pages)

  (first_page, backed) = @region.fill(index, :tightest_gap, pages)
  proof page_list.counts_add_up(@region.pages, 0, @counts.total)
  proof filling_pins_as_foreseen(old @region, @region, index, first_page, pages)
  if backed > 0 { @counts.back(backed) }
  @counts.occupy(pages)
  @indexes.file(index, @region.states)
  proof a_small_run_has_no_tail(index, first_page, pages, @region.size)
  @runs.add(first_page, pages)
  first_page
}

// Adds idle pages to the run in first_page..end, which ends in this huge page.
fn Allocator.grow_run(edit self, index: Size, first_page: Size, end: Size, pages: Size) {
  spec was = old self
  proved require first_page < end, @run_at(first_page) == end - first_page, pages >= 1
  proved require @region.follows_a_run(index, end), @region.is_idle_from(index, end, pages)
  claim @run_at(first_page) == end + pages - first_page and @has_runs_of(was, except_at: first_page)
  claim @counts.used == was.counts.used + pages and @region.memory.bytes == was.region.memory.bytes
  claim page_list.differ_only_in(@region.pages, was.region.pages, end, end + pages)
  claim rules.breaks_none(was.region.states, @region.states, @region.size)
  claim @region.pinned() == was.region.pinned() + was.region.pinned_by_run(index, end, pages)
  claim never panics

  size = @region.size
  proof a_state_is_true(@region, index)
  proof growing_keeps_its_place(index, first_page, end, pages, size)
  (_, backed) = @region.fill(index, :after_run(end), pages)
  proof page_list.counts_add_up(@region.pages, 0, @counts.total)
  @counts.back(backed)
  @counts.occupy(pages)

  // Only the tail's owner ends the loan by reaching the top, and not a run that has borrowed.
  if end - first_page > size and end + pages == index * size + size { @region.stop_lending(index) }
  proof filling_pins_as_foreseen(was.region, @region, index, end, pages)
  @indexes.file(index, @region.states)
  @runs.remove(first_page)
  @runs.add(first_page, end + pages - first_page)
}

// Puts a run at the start of as many adjacent empty huge pages as it needs, and returns its first
// page. `simd` keeps it out of line, since few requests need it and `allocate` should stay small.
simd fn Allocator.open(edit self, pages: Positive) -> Size fails NoRoom | OverLimit {
  spec was = old @region
  claim if succeeds { @has_only_placed(old self, result, pages) } else { identical(self, old self) }
  claim (not fails NoRoom) == any index in 0..was.states.size {
    rules.are_empty(was.states, was.size, index, index + pages.ceil_div(was.size))
  }

  claim fails NoRoom
    or succeeds == (old self).has_limit_for(pages, pages.ceil_div(was.size) * was.size)
  claim if succeeds {
    @region.pinned() == was.pinned() + pages.ceil_div(was.size) * was.size
  }

  claim if succeeds and pages > was.size {
    (old self).fits_in_empty(result / was.size, pages)
      and rules.fills_or_lends_empty(was.states, @region.states, was.size, with_release: false)
  }

  size = @region.size
  needed = pages.ceil_div(size)
  first = @indexes.best_empty(needed) else fail NoRoom { pages }
  if not @may_take(pages, () => needed * size) { fail OverLimit { pages } }
  proof being_empty_is_being_idle(@region, first, first + needed)
  proof a_tail_is_last(first, needed, pages, size)

  prove every index in first..first + needed { not was.states[index].is_lent } by {
    an_empty_one_is_not_lent(self, index)
  }

  for position in 0..needed {
    spec done = min(position * size, pages)

    invariant @region.has_counts(@counts) and @counts.used == old @counts.used + done
    invariant @region.pinned() == was.pinned() + position * size
    invariant rules.are_empty(@region.states, size, first + position, first + needed)
    invariant every index, state in @region.states {
      state.is_lent
        == if first <= index < first + position {
          rules.is_tail_of(index, size, first * size, pages)
        } else {
          was.states[index].is_lent
        }
    }

    invariant every page, state in @region.pages {
      (state == :used) == (was.pages[page] == :used or first * size <= page < first * size + done)
    }

    proof scaling_keeps_order(position, needed, size)
    taken = min(size, pages - position * size)
    @region.open(first + position, taken, is_lent: position > 0 and taken < size, edit @counts)
    @indexes.file_opened(first + position, @region.states)
  }

  @runs.add(first * size, pages)
  first * size
}

// `simd` keeps it out of line, since few runs are oversized and `free` should stay small.
simd fn Allocator.free_oversized(edit self, first_page: Size, pages: Size) {
  spec was = old @region
  proved require pages > @region.size, @run_at(first_page) == pages
  claim @counts.used == old @counts.used - pages and @region.keeps_backed_bytes(was)
  claim @counts.released >= old @counts.released
  claim @run_at(first_page) == 0 and @has_runs_of(old self, except_at: first_page)
  claim rules.breaks_none(was.states, @region.states, @region.size)

  size = @region.size
  first = @region.index_of(first_page)
  spanned = pages.ceil_div(size)
  proof placed_in(first, first_page, pages, size)
  prove every page in first_page..first_page + pages {
    @runs.covers(page) and was.pages[page] == :used
  }

  proof a_tail_is_last(first, spanned, pages, size)

  @runs.remove(first_page)

  // It had the first page of each of its huge pages, so no other run has its tail in one.
  prove every index in first..first + spanned {
    every other in 0..@runs.limit() {
      not rules.is_tail_of(index, size, other, @runs.size_at(other))
    }
  } by {
    prove first_page <= index * size < first_page + pages
    prove not @runs.covers(index * size)  // The run has just been removed.
  }

  for position in 0..spanned {
    spec done = min(position * size, pages)

    invariant @region.has_counts(@counts) and @counts.used == old @counts.used - done
    invariant @indexes.filed == @region.states and @indexes.size == size
    invariant every other, state in @region.states {
      state.is_lent == (was.states[other].is_lent and not first <= other < first + position)
    }

    invariant every page, state in @region.pages {
      (state == :used) == (was.pages[page] == :used and not first_page <= page < first_page + done)
    }

    proof {
      scaling_keeps_order(position, spanned, size)
      scaling_keeps_order(first + position, was.states.size, size)
    }

    index = first + position
    @region.stop_lending(index)
    taken = min(size, pages - position * size)
    proof used_pages_are_counted(@region, index * size, taken)
    @counts.vacate(taken)
    has_drained = vacate_and_file(edit @region, edit @indexes, index, index * size, taken)
    if has_drained { retire(edit @region, edit @indexes, edit @counts, index) }
  }
}

// Frees the pages that a run had in one huge page. It files the huge page if that's still in use,
// and otherwise returns true, for the caller to retire it.
//
// Each caller changes the counts and calls `retire` itself, since doing that here makes every
// `free` slower.
inline fn vacate_and_file(
  edit region: Region,
  edit indexes: Indexes,
  index: Int,
  first_page: Size,
  pages: Size,
) -> Bool {
  region.vacate(index, first_page, pages)
  if region.states[index].idle == region.size { return true }
  indexes.file(index, region.states)
  false
}

// Puts a huge page that has just drained among the empty ones. If it was broken, the rest of it is
// released too, so that it's whole when it's next opened.
fn retire(edit region: Region, edit indexes: Indexes, edit counts: Counts, index: Size) {
  proved require region.has_counts(counts),
    indexes.size == region.size,
    indexes.lacks_only(index, region.states)
  proved require indexes.filed[index].idle < region.size, region.states[index].idle == region.size
  claim region.has_only_released(old region)
  claim if (old region).knows_dirty_pages() { region.knows_dirty_pages() }
  claim region.has_counts(counts) and counts.used == old counts.used
  claim counts.released >= old counts.released
  claim indexes.filed == region.states and indexes.size == region.size
  claim rules.breaks_none(old region.states, region.states, region.size)
  claim every other, state in region.states { state.is_lent == (old region).states[other].is_lent }

  if region.states[index].released > 0 {
    pages = region.release(index)
    proof page_list.counts_add_up(region.pages, 0, counts.total)
    counts.release(pages)
  }

  indexes.file_drained(index, region.states)
}

spec fn Allocator.has_released(self, was: Allocator, index: Int, pages: Int) -> Bool {
  from = was.region.start(index)
  @region.differs_only_at(was.region, index)
    and rules.gave_all(was.region.states[index], @region.states[index])
    and pages == rules.free_in(was.region.states[index])
    and (rules.is_intact(was.region.states[index], was.region.size)
      or @region.pinned() == was.region.pinned())
    and @counts.used == was.counts.used
    and @counts.released == was.counts.released + pages
    and @region.pages == page_list.with_release(was.region.pages, from, from + was.region.size)
    and @region.keeps_backed_bytes(was.region)
}

// Gives back the free pages of one huge page, and returns how many there were.
fn Allocator.release_from(edit self, index: Size) -> Size {
  proved require index < @region.states.size
  claim @has_released(old self, index, result)

  pages = @region.release(index)
  proof page_list.counts_add_up(@region.pages, 0, @counts.total)
  proof the_pinned_pages_follow(old @region, @region, index)  // Only this huge page's have changed.
  @counts.release(pages)
  if @region.states[index].idle == @region.size {
    @indexes.file_released(index, @region.states)
  } else {
    @indexes.file(index, @region.states)
  }

  pages
}
