// How a change to a bitmap changes its longest gap.

part of unlisted

internal proof fn room_carries_over(a: Bitmap, b: Bitmap, from: Int, to: Int, size: Int) {
  require every page in from..to {
    if b.is_set(page) { a.is_set(page) }
  }

  claim if a.has_room(from, to, size) { b.has_room(from, to, size) }
}

// Whether start..end is a whole gap of the range.
spec fn is_gap(used: Bitmap, from: Int, to: Int, start: Int, end: Int) -> Bool {
  from <= start < end <= to
    and used.is_clear(start, end)
    and (start == from or used.is_set(start - 1))
    and (end == to or used.is_set(end))
}

proof fn only_one_gap_grew(
  before: Bitmap,
  after: Bitmap,
  from: Int,
  to: Int,
  start: Int,
  end: Int,
  longest: Int,
) {
  require before.has_room(from, to, longest), not before.has_room(from, to, longest + 1)
  require is_gap(after, from, to, start, end), before.differs_only_in(after, start, end)

  spec now = max(longest, end - start)
  claim after.has_room(from, to, now) and not after.has_room(from, to, now + 1)
}

proof fn the_longest_is_the_same(used: Bitmap, listed: Gaps, from: Int, to: Int) {
  require from <= to, listed.end_by(to - from)
  require every page in from..to { listed.has(page - from) != used.is_set(page) }

  spec longest = listed.longest()
  claim used.has_room(from, to, longest) and not used.has_room(from, to, longest + 1)

  first = from + if longest == 0 { 0 } else { listed.start_at(0) }
  prove first + longest <= to and used.is_clear(first, first + longest)
  prove every start in from..to - longest { not used.is_clear(start, start + longest + 1) } by {
    gaps.none_is_longer(listed, start - from, start - from + longest + 1)
  }
}

// From `at` there are set bits, and then a gap, which is empty only at the end of the range.
proof fn passing_a_gap(used: Bitmap, at: Int, start: Int, end: Int, to: Int) {
  require at <= start <= end <= to, used.is_clear(start, end), end == to or used.is_set(end)
  require every page in at..start { used.is_set(page) }
  decreases end - at
  claim used.gap_count(at, to) == Int(start < end) + used.gap_count(end, to)

  if at < end { passing_a_gap(used, at + 1, max(start, at + 1), end, to) }
}
