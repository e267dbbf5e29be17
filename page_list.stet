// The words in which claims describe pages. They read a plain list that has the state of every page
// in the region. Only proofs keep that list, and `page_state` is proved to agree with it.

import ./layout { PageState }

// How many of the pages in a range are in one state.
pub spec fn count(pages: [PageState], from: Int, to: Int, state: PageState) -> Int {
  decreases to - from
  claim 0 <= result <= max(to - from, 0)

  if to <= from {
    0
  } else {
    count(pages, from, to - 1, state) + Int(0 < to <= pages.size and pages[to - 1] == state)
  }
}

// Whether the pages in a range are all free or released.
pub spec fn are_idle(pages: [PageState], from: Int, to: Int) -> Bool {
  0 <= from and to <= pages.size and every page in from..to { pages[page] != :used }
}

// Whether a run of this size fits somewhere in a range.
pub spec fn has_room(pages: [PageState], from: Int, to: Int, size: Int) -> Bool {
  any start in from..to - size + 1 { are_idle(pages, start, start + size) }
}

// The same pages, with a range of them put in one state.
pub spec fn with_range(
  pages: [PageState],
  from: Int,
  to: Int,
  state: PageState,
) -> List<PageState> {
  opaque

  claim result.size == pages.size
  claim every page in 0..pages.size {
    result[page] == if from <= page < to { state } else { pages[page] }
  }

  range_list(0, pages.size).map(page => if from <= page < to { state } else { pages[page] })
}

// The same pages, with the free ones in a range released.
pub spec fn with_release(pages: [PageState], from: Int, to: Int) -> List<PageState> {
  opaque

  claim result.size == pages.size
  claim every page in 0..pages.size {
    result[page] == if from <= page < to and pages[page] == :free { :released } else { pages[page] }
  }

  range_list(0, pages.size).map(page => if from <= page < to and pages[page] == :free {
    PageState.released
  } else {
    pages[page]
  })
}

pub spec fn differ_only_in(a: [PageState], b: [PageState], from: Int, to: Int) -> Bool {
  a.size == b.size and every page in 0..a.size { from <= page < to or a[page] == b[page] }
}

internal proof fn counts_add_up(pages: [PageState], from: Int, to: Int) {
  require 0 <= from <= to <= pages.size
  decreases to - from
  claim count(pages, from, to, :used)
      + count(pages, from, to, :free)
      + count(pages, from, to, :released)
    == to - from

  if from < to { counts_add_up(pages, from, to - 1) }
}

internal proof fn count_splits(
  pages: [PageState],
  from: Int,
  middle: Int,
  to: Int,
  state: PageState,
) {
  require from <= middle <= to
  decreases to - middle
  claim count(pages, from, to, state)
    == count(pages, from, middle, state) + count(pages, middle, to, state)

  if middle < to { count_splits(pages, from, middle, to - 1, state) }
}

internal proof fn a_part_has_no_more(pages: [PageState], from: Int, start: Int, end: Int, to: Int) {
  require from <= start <= end <= to
  claim every state: PageState {
    count(pages, start, end, state) <= count(pages, from, to, state)
  }
}

internal proof fn all_or_none(pages: [PageState], from: Int, to: Int, state: PageState) {
  require 0 <= from <= to <= pages.size
  decreases to - from
  claim (count(pages, from, to, state) == 0) == every page in from..to { pages[page] != state }
  claim (count(pages, from, to, state) == to - from)
    == every page in from..to { pages[page] == state }

  if from < to { all_or_none(pages, from, to - 1, state) }
}

internal proof fn same_count(a: [PageState], b: [PageState], from: Int, to: Int, state: PageState) {
  require 0 <= from <= to <= a.size, a.size == b.size
  require every page in from..to { (a[page] == state) == (b[page] == state) }
  decreases to - from
  claim count(a, from, to, state) == count(b, from, to, state)

  if from < to { same_count(a, b, from, to - 1, state) }
}

// A change to start..end changes the count of any range around it by just as much.
internal proof fn count_follows(
  a: [PageState],
  b: [PageState],
  from: Int,
  start: Int,
  end: Int,
  to: Int,
  state: PageState,
) {
  require 0 <= from <= start <= end <= to <= a.size, differ_only_in(a, b, start, end)
  claim count(b, from, to, state) - count(a, from, to, state)
    == count(b, start, end, state) - count(a, start, end, state)

  count_splits(a, start, end, to, state)
}

internal proof fn less_fits_too(pages: [PageState], from: Int, to: Int, more: Int, less: Int) {
  require less <= more
  claim if has_room(pages, from, to, more) { has_room(pages, from, to, less) }
}

internal proof fn room_is_idle(pages: [PageState], from: Int, to: Int, size: Int) {
  require size >= 0, has_room(pages, from, to, size)
  claim count(pages, from, to, :used) + size <= to - from
}
