// What `Gaps` does, for a huge page that has too many gaps to list. Its pages are from..to, and a
// bitmap says which of them are used.

part proofs/unlisted

import ./bitmap { Bitmap, Gap }
import ./gaps { Gaps }
import ./policy { State }

// Returns the tightest gap that fits, which has to exist.
internal inline fn tightest(used: Bitmap, from: Size, to: Size, pages: Size) -> Gap {
  proved require from <= to <= used.size(), pages >= 1, used.has_room(from, to, pages)

  used.tightest_gap(from, to, pages) else panic("a huge page is chosen only if the run fits")
}

// Takes pages from the tightest gap, and returns the first.
internal simd fn take_tightest(
  edit state: State,
  edit used: Bitmap,
  from: Size,
  to: Size,
  pages: Size,
) -> Size {
  proved require from < to <= used.size(), not state.is_listed, state.knows_gaps(used, from, to)
  proved require 1 <= pages <= state.longest_run
  claim result == tightest(old used, from, to, pages).start
  claim from <= result <= to - pages and (old used).is_clear(result, result + pages)
  claim state.knows_gaps(used, from, to)
  claim every page in from..to {
    state.has_in_gap(used, from, page)
      == (not (old used).is_set(page) and not result <= page < result + pages)
  }

  claim used.differs_only_in(old used, from, to)
  claim state.idle == old state.idle and state.released == old state.released

  gap = tightest(used, from, to, pages)
  take_from(edit state, edit used, from, to, gap, pages)
  gap.start
}

// Takes pages from the gap that starts at a page, which has to have enough.
internal simd fn take_at(
  edit state: State,
  edit used: Bitmap,
  from: Size,
  to: Size,
  start: Size,
  pages: Size,
) {
  proved require from < to <= used.size(), not state.is_listed, state.knows_gaps(used, from, to)
  proved require from < start < start + pages <= to
  proved require used.is_set(start - 1), used.is_clear(start, start + pages)
  claim state.knows_gaps(used, from, to)
  claim every page in from..to {
    state.has_in_gap(used, from, page)
      == (not (old used).is_set(page) and not start <= page < start + pages)
  }

  claim used.differs_only_in(old used, from, to)
  claim state.idle == old state.idle and state.released == old state.released
  claim state.is_lent == old state.is_lent

  gap = Gap { start, size: used.next_set(start, to) - start }
  take_from(edit state, edit used, from, to, gap, pages)
}

// Takes pages from the start of a gap. It lists the gaps again if there are now few enough.
inline fn take_from(
  edit state: State,
  edit used: Bitmap,
  from: Size,
  to: Size,
  gap: Gap,
  pages: Size,
) {
  proved require from < to <= used.size(), not state.is_listed, state.knows_gaps(used, from, to)
  proved require is_gap(used, from, to, gap.start, gap.start + gap.size), 1 <= pages <= gap.size
  claim state.knows_gaps(used, from, to)
  claim every page in from..to {
    state.has_in_gap(used, from, page)
      == (not (old used).is_set(page) and not gap.start <= page < gap.start + pages)
  }

  claim used.differs_only_in(old used, from, to)
  claim state.idle == old state.idle and state.released == old state.released
  claim state.is_lent == old state.is_lent

  used.set_range(gap.start, gap.start + pages)

  if gap.size < state.longest_run { return }

  (longest, count) = measure_gaps(used, from, to)
  state.longest_run = longest
  if count < gaps.capacity and to - from <= gaps.max_pages {
    (state.gaps, state.is_listed) = (list_gaps(used, from, to), true)
    proof the_longest_is_the_same(used, state.gaps, from, to)
  }
}

// Adds a gap. If the others were listed, they no longer are.
internal fn add(
  edit state: State,
  edit used: Bitmap,
  from: Size,
  to: Size,
  first_page: Size,
  pages: Size,
) {
  proved require from <= first_page < first_page + pages <= to <= used.size(),
    state.knows_gaps(used, from, to)
  claim state.knows_gaps(used, from, to)
  claim every page in from..to {
    state.has_in_gap(used, from, page)
      == ((old state).has_in_gap(old used, from, page) or first_page <= page < first_page + pages)
  }

  claim used.differs_only_in(old used, from, to)
  claim state.idle == old state.idle and state.released == old state.released

  if state.is_listed {
    state.is_listed = false
    mark_gaps(edit used, state.gaps, from, to)
    proof the_longest_is_the_same(used, state.gaps, from, to)
  }

  spec before = used
  _ = used.clear_range(first_page, first_page + pages)
  (start, end) = (used.after_last_set(from, first_page), used.next_set(first_page + pages, to))
  proof only_one_gap_grew(before, used, from, to, start, end, state.longest_run)
  state.longest_run = max(state.longest_run, end - start)
}

// Returns the size of the longest gap, and how many there are.
inline fn measure_gaps(used: Bitmap, from: Size, to: Size) -> (Size, Int) {
  proved require from <= to <= used.size()
  claim used.has_room(from, to, result.0) and not used.has_room(from, to, result.0 + 1)
  claim result.1 == used.gap_count(from, to)

  var longest: Size = 0, count = 0
  spec var done = from
  spec var longest_at = from
  used.each_gap(from, to, gap => {
    invariant from <= done <= to and (done == from or done == to or used.is_set(done))
    invariant from <= longest_at <= to - longest and used.is_clear(longest_at, longest_at + longest)
    invariant every start in from..done {
      any page in start..start + longest + 1 { page == to or used.is_set(page) }
    }

    invariant count + used.gap_count(done, to) == used.gap_count(from, to)

    proof passing_a_gap(used, done, gap.start, gap.start + gap.size, to)
    spec longest_at = if gap.size > longest { gap.start } else { longest_at }
    spec done = gap.start + gap.size
    longest = max(longest, gap.size)
    count += 1
  })

  (longest, count)
}

inline fn list_gaps(used: Bitmap, from: Size, to: Size) -> Gaps {
  proved require from <= to <= used.size(),
    to - from <= gaps.max_pages,
    used.gap_count(from, to) < gaps.capacity
  claim result.end_by(to - from)
  claim every page in from..to { result.has(page - from) != used.is_set(page) }

  var listed = Gaps()
  spec var done = from
  used.each_gap(from, to, gap => {
    invariant from <= done <= to and listed.end_by(done - from)
    invariant every page in from..done { listed.has(page - from) != used.is_set(page) }
    invariant listed.count() + used.gap_count(done, to) <= used.gap_count(from, to)

    proof passing_a_gap(used, done, gap.start, gap.start + gap.size, to)
    spec done = gap.start + gap.size
    _ = listed.add(gap.start - from, gap.size)
  })

  listed
}

fn mark_gaps(edit used: Bitmap, listed: Gaps, from: Size, to: Size) {
  proved require from < to <= used.size(), listed.end_by(to - from)
  claim every page in from..to { listed.has(page - from) != used.is_set(page) }
  claim used.differs_only_in(old used, from, to)

  used.set_range(from, to)
  spec var done = 0
  listed.each((start, size) => {
    prove listed.has(start + size - 1)
    spec done += 1
    _ = used.clear_range(from + start, from + start + size)
  })
}
