// The words in which the public calls make their claims. `was` is the allocator before the call.
// Those for the limit are in limit.stet.

part of hugepages

// The size of the run that begins at a page, or 0 if none does.
spec fn Allocator.run_at(self, first_page: Int) -> Int { @runs.size_at(first_page) }

spec fn Allocator.has_runs_of(self, other: Allocator, except_at: Int) -> Bool {
  every first in 0..@counts.total { first == except_at or @run_at(first) == other.run_at(first) }
}

// Whether a huge page has a used page, and also this many in a row that aren't.
spec fn Allocator.fits_among_runs(self, index: Int, pages: Int) -> Bool {
  (from, to) = (@region.start(index), @region.start(index) + @region.size)
  not are_idle(@region.pages, from, to) and has_room(@region.pages, from, to, pages)
}

// Whether enough huge pages for the run, from this one up, have no used page.
spec fn Allocator.fits_in_empty(self, index: Int, pages: Int) -> Bool {
  end = index + pages.ceil_div(@layout.pages_per_huge_page)
  are_idle(@region.pages, @region.start(index), @region.start(end))
}

spec fn Allocator.has_partly_used_fit(self, pages: Int) -> Bool {
  any index in 0..@layout.huge_pages { @fits_among_runs(index, pages) }
}

spec fn Allocator.has_fit(self, pages: Int) -> Bool {
  @has_partly_used_fit(pages) or any index in 0..@layout.huge_pages { @fits_in_empty(index, pages) }
}

// Whether there's a new run here, which has no page of any other, and no other run has changed.
spec fn Allocator.has_new_run(self, was: Allocator, first_page: Int, pages: Int) -> Bool {
  first_page + pages <= @counts.total
    and are_idle(was.region.pages, first_page, first_page + pages)
    and was.run_at(first_page) == 0
    and @run_at(first_page) == pages
    and @has_runs_of(was, except_at: first_page)
    and @counts.used == was.counts.used + pages
}

spec fn Allocator.has_placed_by_the_rules(
  self,
  was: Allocator,
  first_page: Int,
  pages: Int,
) -> Bool {
  (size, index) = (was.region.size, first_page / was.region.size)

  // If a partly used huge page fits, the run lies in the one whose longest free run is the
  // shortest, except that lent tails come last. And then no empty one is opened.
  fills_best_fit = rules.is_best_fit(was.region.states, size, pages, index)
    and first_page + pages <= was.region.start(index) + size
    and @keeps_other_pages_of(was, first_page, pages)

  // An oversized run takes only empty huge pages, and any room that it leaves in them is lent.
  takes_only_empty = was.fits_in_empty(index, pages)
    and rules.fills_or_lends_empty(was.region.states, @region.states, size, @totals != was.totals)

  (fills_best_fit or not was.has_partly_used_fit(pages)) and (takes_only_empty or pages <= size)
}

// Whether no page but these has changed its state, unless the limit has released it.
spec fn Allocator.keeps_other_pages_of(self, was: Allocator, from: Int, pages: Int) -> Bool {
  @region.pages.size == was.region.pages.size and every page, state in @region.pages {
    from <= page < from + pages
      or state == was.region.pages[page]
      or (state == :released and @totals != was.totals)
  }
}

// Whether no byte has changed or moved, but for those of pages that the limit has released.
spec fn Allocator.keeps_bytes_of(self, was: Allocator) -> Bool {
  @region.keeps_backed_bytes(was.region)
    and @layout == was.layout
    and (@totals != was.totals or @region.memory.bytes == was.region.memory.bytes)
}

// Whether it's a true report of how the huge pages' states changed.
spec fn Released.is_true(self, was: [State], now: [State], size: Int) -> Bool {
  @pages == rules.total(:pages_given, was, now, size)
    and @whole == rules.total(:given_whole, was, now, size)
    and @broken == rules.total(:broken_up, was, now, size)
}
