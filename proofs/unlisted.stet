// How a change to a bitmap changes its longest gap.

part of unlisted

proof fn less_fits_too(used: Bitmap, from: Int, to: Int, more: Int, less: Int) {
  require used.has_room(from, to, more), less <= more
  claim used.has_room(from, to, less)

  prove every start in from..to - more + 1 {
    if used.is_clear(start, start + more) { used.is_clear(start, start + less) }
  }
}

internal proof fn room_carries_over(a: Bitmap, b: Bitmap, from: Int, to: Int, size: Int) {
  require every page in from..to {
    if b.is_set(page) { a.is_set(page) }
  }

  claim if a.has_room(from, to, size) { b.has_room(from, to, size) }

  prove every start in from..to - size + 1 {
    if a.is_clear(start, start + size) { b.is_clear(start, start + size) }
  }
}

// Whether start..end is a whole gap of the range.
spec fn is_gap(used: Bitmap, from: Int, to: Int, start: Int, end: Int) -> Bool {
  from <= start < end <= to
    and used.is_clear(start, end)
    and (start == from or used.is_set(start - 1))
    and (end == to or used.is_set(end))
}

// A run that's longer than a gap lies apart from it, so it's still there whatever is done to that
// gap.
proof fn a_longer_gap_is_spared(
  a: Bitmap,
  b: Bitmap,
  from: Int,
  to: Int,
  start: Int,
  end: Int,
  size: Int,
) {
  require is_gap(a, from, to, start, end), end - start < size, b.differs_only_in(a, start, end)
  claim if a.has_room(from, to, size) { b.has_room(from, to, size) }

  prove every other in from..to - size + 1 {
    if a.is_clear(other, other + size) { b.is_clear(other, other + size) }
  } by {
    prove other + size <= start or end <= other
  }
}

proof fn only_one_gap_grew(
  before: Bitmap,
  after: Bitmap,
  from: Int,
  to: Int,
  start: Int,
  end: Int,
  longest: Int,
) {
  require before.has_room(from, to, longest), not before.has_room(from, to, longest + 1)
  require is_gap(after, from, to, start, end), before.differs_only_in(after, start, end)

  spec now = max(longest, end - start)
  claim after.has_room(from, to, now) and not after.has_room(from, to, now + 1)

  room_carries_over(before, after, from, to, longest)
  a_longer_gap_is_spared(after, before, from, to, start, end, now + 1)
  if before.has_room(from, to, now + 1) { less_fits_too(before, from, to, now + 1, longest + 1) }
}

proof fn the_longest_is_the_same(used: Bitmap, listed: Gaps, from: Int, to: Int) {
  require from <= to, listed.end_by(to - from)
  require every page in from..to { listed.has(page - from) != used.is_set(page) }

  spec longest = listed.longest()
  claim used.has_room(from, to, longest) and not used.has_room(from, to, longest + 1)

  gaps.the_longest_is_a_gap(listed)
  first = from + if longest == 0 { 0 } else { listed.start_at(0) }
  prove longest == 0 or listed.has(first - from + longest - 1)
  prove first + longest <= to and used.is_clear(first, first + longest)
  prove every start in from..to - longest { not used.is_clear(start, start + longest + 1) } by {
    prove every page in start - from..start - from + longest + 1 { listed.has(page) } by {
      prove not used.is_set(from + page)
    }

    gaps.none_is_longer(listed, start - from, start - from + longest + 1)
  }
}

// From `at` there are set bits, and then a gap, which is empty only at the end of the range.
proof fn passing_a_gap(used: Bitmap, at: Int, start: Int, end: Int, to: Int) {
  require at <= start <= end <= to, used.is_clear(start, end), end == to or used.is_set(end)
  require every page in at..start { used.is_set(page) }
  decreases end - at
  claim used.gap_count(at, to) == Int(start < end) + used.gap_count(end, to)

  if at < end { passing_a_gap(used, at + 1, max(start, at + 1), end, to) }
}
