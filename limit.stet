// A limit on the backed pages, which are the used ones and the free ones.
//
// A page is *pinned* if a release for the limit couldn't give it back. A release can cover an
// excess just when the pinned pages are within the limit, so a refusal is decided from a few
// running counts, before anything changes.

part of hugepages

pub type NonNegative = Int where it >= 0

pub data Limit { pages: NonNegative }

// What limits have released since the allocator was made. These could outgrow a Size.
pub data Totals { pages: NonNegative = 0, whole: NonNegative = 0, broken: NonNegative = 0 }

// The region has room for a run of this many pages, but the limit couldn't be kept with it there.
pub data OverLimit { pages: Int }

OverLimit is Shown {
  fn text(self) -> Text {
    "a run of {@pages.with_noun("page", "pages")} would go over the memory limit"
  }
}

// Too little could be released to keep a new limit. `lowest` is the least that could be kept now.
pub data LimitTooLow { lowest: Size }

LimitTooLow is Shown {
  fn text(self) -> Text {
    "the memory limit can't be below {@lowest.with_noun("page", "pages")}"
  }
}

// Limits the backed pages from now on, in place of any earlier limit, and releases any excess at
// once. A failure changes nothing.
pub fn Allocator.set_limit(edit self, pages: NonNegative) -> Released fails LimitTooLow {
  lowest = @counts.used
  if pages < lowest { fail LimitTooLow { lowest } }
  limit = Limit { pages }
  @limit = limit
  @release_excess(limit)
}

pub fn Allocator.remove_limit(edit self) { @limit = none }

// Whether the limit could be kept with a new run.
inline fn Allocator.may_place(self, pages: Size) -> Bool {
  limit = @limit else return true
  @counts.used + pages <= limit.pages
}

simd fn Allocator.release_excess(edit self, limit: Limit) -> Released {
  if @counts.backed() <= limit.pages { return Released {} }
  released = @release(@counts.backed() - limit.pages)
  @totals.add(released)
  released
}

fn Totals.add(edit self, released: Released) {
  @pages += released.pages
  @whole += released.whole
  @broken += released.broken
}
