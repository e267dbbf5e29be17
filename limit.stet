// A limit on the backed pages, which are the used ones and the free ones.
//
// A release that may break up huge pages can give back all but the used pages. One that may not has
// to leave the *pinned* pages, which are those and the free pages of intact huge pages. Both come
// from running counts, so a refusal is decided at once, before anything changes.

part of hugepages

pub type NonNegative = Int where it >= 0

pub data Limit {
  pages: NonNegative,
  may_break: Bool = true,  // Whether intact huge pages may be broken up to keep it.
}

// What limits have released since the allocator was made. These could outgrow a Size.
pub data Totals { pages: NonNegative = 0, whole: NonNegative = 0, broken: NonNegative = 0 }

// The region has room for a run of this many pages, but the limit couldn't be kept with it there.
// For a growth, that's the size that the run would have had.
pub data OverLimit { pages: Int }

OverLimit is Shown {
  fn text(self) -> Text {
    "a run of {@pages.with_noun("page", "pages")} would go over the memory limit"
  }
}

// Too little could be released to keep a new limit. `lowest` is the least that could be kept now.
pub data LimitTooLow { lowest: Size }

LimitTooLow is Shown {
  fn text(self) -> Text {
    "the memory limit can't be below {@lowest.with_noun("page", "pages")}"
  }
}

spec fn Allocator.is_within_limit(self) -> Bool {
  limit = @limit else return true
  @counts.used + @counts.free <= limit.pages
}

// Whether the limit has room for this many more used pages, and pinned ones.
spec fn Allocator.has_limit_for(self, used: Int, pinned: Int) -> Bool {
  limit = @limit else return true
  limit.pages >= if limit.may_break { @counts.used + used } else { @region.pinned() + pinned }
}

// Whether it's the limit's answer to a new run that has room. That's a refusal just when a release
// would have to leave too many pages backed, with the run in its chosen place.
spec fn Allocator.is_limits_answer(self, pages: Int, is_allowed: Bool) -> Bool {
  size = @region.size
  if @limit is some(limit) and not limit.may_break and @has_partly_used_fit(pages) {
    any Region.pinned_by_filling(_, index, asked) returned more {
      asked == pages
        and rules.is_best_fit(@region.states, size, pages, index)
        and is_allowed == @has_limit_for(pages, more)
    }
  } else {
    is_allowed == @has_limit_for(pages, pages.ceil_div(size) * size)
  }
}

// How a call keeps the limit. It releases the excess once at most, after its other changes, so with
// the run placed or grown. Nothing else changes the totals.
spec fn Allocator.ends_with_any_excess_released(self, was: Allocator) -> Bool {
  Allocator.release_excess.calls.size <= 1
    and (Allocator.release_excess called or @totals == was.totals)
    and every Allocator.release_excess(afterward, limit) returned released {
      identical(afterward, self) and @limit == limit and @totals.is_sum_of(was.totals, released)
    }
}

spec fn Totals.is_sum_of(self, earlier: Totals, released: Released) -> Bool {
  @pages == earlier.pages + released.pages
    and @whole == earlier.whole + released.whole
    and @broken == earlier.broken + released.broken
}

// Limits the backed pages from now on, in place of any earlier limit, and releases any excess at
// once. A failure changes nothing.
pub fn Allocator.set_limit(edit self, pages: NonNegative, may_break: Bool = true) -> Released
    fails LimitTooLow {
  spec was = old self

  claim fails == (pages < if may_break { was.counts.used } else { was.region.pinned() })
  claim if fails { identical(self, was) }
  claim if succeeds {
    @limit == Limit { pages, may_break }
      and @is_within_limit()
      and result.is_true(was.region.states, @region.states, @region.size)
      and @totals.is_sum_of(was.totals, result)
      and (may_break or result.broken == 0)
  }

  claim @region.has_only_released(was.region)
    and identical(@runs, was.runs)
    and @layout == was.layout
  claim never allocates
  claim terminates
  claim never panics except [Totals.add]

  lowest = @lowest_limit(may_break, more_used: 0, more_pinned: () => 0)
  if pages < lowest { fail LimitTooLow { lowest } }
  limit = Limit { pages, may_break }
  @limit = limit
  @release_excess(limit)
}

pub fn Allocator.remove_limit(edit self) {
  claim identical(self, Allocator { ..old self, limit: none })

  @limit = none
}

fn Allocator.pinned(self) -> Size {
  claim result == @region.pinned()

  proof the_pinned_pages_add_up(@region, @counts)
  summary = @region.summary
  summary.intact * @region.size + @counts.used - summary.used_in_intact
}

// The lowest limit that could be kept, with this many more pages used and `more_pinned` more
// pinned. That's only worked out if it matters, since it may search a huge page.
inline fn Allocator.lowest_limit(
  self,
  may_break: Bool,
  more_used: Size,
  more_pinned: fn() -> Size,
) -> Int {
  if may_break { @counts.used + more_used } else { @pinned() + more_pinned() }
}

// Whether any limit could be kept if a run took this many more pages.
inline fn Allocator.may_take(self, pages: Size, more_pinned: fn() -> Size) -> Bool {
  limit = @limit else return true
  @lowest_limit(limit.may_break, pages, more_pinned) <= limit.pages
}

// `simd` keeps it out of line, so that `allocate` and `grow` don't each hold a whole release, which
// slows them even with no limit.
simd fn Allocator.release_excess(edit self, limit: Limit) -> Released {
  spec was = old self
  spec excess = was.counts.used + was.counts.free - limit.pages

  proved require limit.pages >= if limit.may_break { @counts.used } else { @region.pinned() }

  // It's one release of just the excess, and with no excess it changes nothing.
  claim before Allocator.release(allocator, pages, _) {
    pages == excess and identical(allocator, was)
  }

  claim if excess <= 0 { identical(self, was) } else { result.pages >= excess }
  claim limit.may_break or result.broken == 0
  claim result.broken > 0 or rules.breaks_none(was.region.states, @region.states, @region.size)

  claim @counts.used == was.counts.used and @counts.released == was.counts.released + result.pages
  claim result.is_true(was.region.states, @region.states, @region.size)
  claim @totals.is_sum_of(was.totals, result)
  claim @region.has_only_released(was.region)
    and rules.keeps_room(was.region.states, @region.states)
  claim identical(@runs, was.runs) and @layout == was.layout

  proof a_release_starts(@region.states, @region.size)
  if @counts.backed() <= limit.pages { return Released {} }
  max_broken = if limit.may_break { Size.largest() } else { 0 }
  released = @release(@counts.backed() - limit.pages, max_broken)
  @totals.add(released)
  released
}

// This panics after 2^63 pages, which would take years of nothing but releasing.
fn Totals.add(edit self, released: Released) {
  @pages += released.pages
  @whole += released.whole
  @broken += released.broken
}
