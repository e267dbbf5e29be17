// What `Gaps` does, for a huge page that has too many gaps to list. Its pages are from..to, and a
// bitmap says which of them are used.

import ./bitmap { Bitmap }
import ./gaps { Gaps }
import ./policy { State }

// Takes pages from the tightest gap, and returns the first. It lists the gaps again if there are
// now few enough.
internal simd fn take_tightest(
  edit state: State,
  edit used: Bitmap,
  from: Size,
  to: Size,
  pages: Size,
) -> Size {
  gap = used.tightest_gap(from, to, pages) else panic("a huge page is chosen only if the run fits")
  used.set_range(gap.start, gap.start + pages)
  if gap.size < state.longest_run { return gap.start }

  (longest, count) = measure_gaps(used, from, to)
  state.longest_run = longest
  if count < gaps.capacity and to - from <= gaps.max_pages {
    (state.gaps, state.is_listed) = (list_gaps(used, from, to), true)
  }

  gap.start
}

// Adds a gap. If the others were listed, they no longer are.
internal fn add(
  edit state: State,
  edit used: Bitmap,
  from: Size,
  to: Size,
  first_page: Size,
  pages: Size,
) {
  if state.is_listed {
    state.is_listed = false
    mark_gaps(edit used, state.gaps, from, to)
  }

  _ = used.clear_range(first_page, first_page + pages)
  joined = used.next_set(first_page + pages, to) - used.after_last_set(from, first_page)
  state.longest_run = max(state.longest_run, joined)
}

// Returns the size of the longest gap, and how many there are.
inline fn measure_gaps(used: Bitmap, from: Size, to: Size) -> (Size, Int) {
  var longest: Size = 0, count = 0
  used.each_gap(from, to, gap => {
    longest = max(longest, gap.size)
    count += 1
  })

  (longest, count)
}

inline fn list_gaps(used: Bitmap, from: Size, to: Size) -> Gaps {
  var listed = Gaps()
  used.each_gap(from, to, gap => { _ = listed.add(gap.start - from, gap.size) })
  listed
}

fn mark_gaps(edit used: Bitmap, listed: Gaps, from: Size, to: Size) {
  used.set_range(from, to)
  listed.each((start, size) => { _ = used.clear_range(from + start, from + start + size) })
}
