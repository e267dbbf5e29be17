// Carries what's known of each huge page's state over to its pages.

part of hugepages

// A run lies within one huge page, or else begins where one does.
spec fn is_placed(first_page: Int, pages: Int, size: Int) -> Bool {
  opaque
  size > 0 and (first_page % size == 0 or first_page % size + pages <= size)
}

proof fn placed_in(index: Int, first_page: Int, pages: Int, size: Int) {
  require index >= 0, index * size <= first_page < index * size + size
  claim first_page / size == index
  claim is_placed(first_page, pages, size)
    == (first_page == index * size or first_page + pages <= index * size + size)
}

proof fn a_small_run_has_no_tail(index: Int, first_page: Int, pages: Int, size: Int) {
  require size > 0, index * size <= first_page, first_page + pages <= index * size + size
  claim every other: Int { not rules.is_tail_of(other, size, first_page, pages) }
}

proof fn a_tail_is_last(first: Int, spanned: Int, pages: Int, size: Int) {
  require size > 0, (spanned - 1) * size < pages <= spanned * size
  claim every index: Int {
    rules.is_tail_of(index, size, first * size, pages)
      == (index == first + spanned - 1 and spanned > 1 and pages < spanned * size)
  }
}

// A run that grows within its last huge page has a tail there or nowhere, before and after.
proof fn growing_keeps_its_place(index: Int, first_page: Int, end: Int, more: Int, size: Int) {
  spec pages = end - first_page
  spec top = index * size + size

  require 0 <= first_page < end, is_placed(first_page, pages, size)
  require index >= 0, index * size < end < end + more <= top

  claim is_placed(first_page, pages + more, size)
  claim (pages > size) == (first_page < index * size)
  claim every other: Int {
    rules.is_tail_of(other, size, first_page, pages) == (other == index and pages > size)
  }

  claim every other: Int {
    rules.is_tail_of(other, size, first_page, pages + more)
      == (other == index and pages > size and end + more < top)
  }
}

proof fn used_pages_are_counted(region: Region, first_page: Int, pages: Int) {
  require 0 <= first_page <= first_page + pages <= region.pages.size
  require every page in first_page..first_page + pages { region.pages[page] == :used }
  claim region.count_of(:used) >= pages

  page_list.all_or_none(region.pages, first_page, first_page + pages, :used)
}

proof fn an_empty_one_is_not_lent(allocator: Allocator, index: Int) {
  spec region = allocator.region

  require 0 <= index < region.states.size, rules.is_empty(region.states[index], region.size)

  claim not region.states[index].is_lent

  a_state_is_true(region, index)
}

proof fn fitting_is_having_room(allocator: Allocator, pages: Int) {
  spec region = allocator.region
  claim every index, state in region.states {
    allocator.fits_among_runs(index, pages) == rules.fits(state, region.size, pages)
  } by {
    a_state_is_true(region, index)

    // Any run up to the longest fits, and if one page more doesn't, then no longer run does.
    from = region.start(index)
    if pages <= state.longest_run {
      page_list.less_fits_too(region.pages, from, from + region.size, state.longest_run, pages)
    } else {
      page_list.less_fits_too(region.pages, from, from + region.size, pages, state.longest_run + 1)
    }
  }
}

proof fn fitting_in_empty_is_being_empty(allocator: Allocator, pages: Int) {
  spec region = allocator.region
  spec needed = pages.ceil_div(region.size)

  require pages >= 1

  claim every index in 0..region.states.size {
    allocator.fits_in_empty(index, pages)
      == rules.are_empty(region.states, region.size, index, index + needed)
  } by {
    being_empty_is_being_idle(region, index, index + needed)
  }
}

proof fn being_empty_is_being_idle(region: Region, first: Int, end: Int) {
  require 0 <= first <= end
  decreases end - first
  claim rules.are_empty(region.states, region.size, first, end)
    == are_idle(region.pages, region.start(first), region.start(end))

  if first < end <= region.states.size {
    being_empty_is_being_idle(region, first, end - 1)
    a_state_is_true(region, end - 1)
  }
}

proof fn an_ordinary_fit_remains(was: [State], now: Allocator, pages: Int) {
  spec size = now.region.size

  require pages >= 1, any state in was { not state.is_lent and rules.fits(state, size, pages) }
  require rules.fills_or_lends_empty(was, now.region.states, size, with_release: true)

  claim any index in 0..now.layout.huge_pages { now.fits_among_runs(index, pages) }

  fitting_is_having_room(now, pages)
}

proof fn a_new_tail_is_passed_over(was: [State], now: [State], size: Int, pages: Int, index: Int) {
  require pages >= 1, any state in was { not state.is_lent and rules.fits(state, size, pages) }
  require rules.fills_or_lends_empty(was, now, size, with_release: true),
    rules.is_best_fit(now, size, pages, index)
  claim not rules.is_empty(was[index], size)
}

// If the only new run is in a huge page that was partly used, those that were empty still are.
proof fn a_run_elsewhere_leaves_room(
  was: Allocator,
  now: Allocator,
  run: Span,
  first: Int,
  end: Int,
) {
  spec region = was.region
  spec index = run.first_page / region.size
  spec from = region.start(first)
  spec to = region.start(end)

  require now.layout == was.layout, now.has_runs_of(was, except_at: run.first_page)
  require now.run_at(run.first_page) == run.pages,
    run.first_page + run.pages <= region.start(index) + region.size
  require 0 <= index < region.states.size, not rules.is_empty(region.states[index], region.size)
  require 0 <= first <= end, are_idle(region.pages, from, to)

  claim are_idle(now.region.pages, from, to)

  being_empty_is_being_idle(region, first, end)

  // The new run lies to one side of them.
  prove run.first_page + run.pages <= from or to <= run.first_page
  prove every page in from..to { not was.runs.covers(page) }
  prove every page in from..to { not now.runs.covers(page) }
}

proof fn a_byte_is_in_its_run(allocator: Allocator, span: Span, at: Int) {
  spec bytes_per_page = allocator.layout.bytes_per_page
  spec page = page_of(span.first_page * bytes_per_page + at, bytes_per_page)

  require allocator.run_at(span.first_page) == span.pages, 0 <= at < span.pages * bytes_per_page

  claim span.first_page <= page < span.first_page + span.pages
  claim allocator.region.pages.get(page) == :used
}
