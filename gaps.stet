// The gaps of one huge page, in a row that's searched and changed as one vector. Filling the
// shortest run that fits leaves most huge pages with very few gaps, so the row is short. The
// allocator reads its bitmap for a huge page that has more.

part proofs/gaps

pub const capacity = 8

// A gap's start and size have 16 bits each, so a larger huge page can't have its gaps listed.
pub const max_pages = 0xffff
pub type GapPages = Int where 0 <= it <= max_pages

// The entries go from the highest down, and zeros follow them.
pub type Gaps { entries: [u32; capacity] = [0; capacity] }
  claim is_in_order(@entries)
  claim are_gaps(@entries)

// An entry has a gap's size and then its place, which counts down from the top. So of two gaps of
// one size, the first has the higher entry. A zero reads as an empty gap at the very top, and
// joining that changes nothing.
fn place_of(page: GapPages) -> u16 { u16(max_pages - page) }

fn entry_for(start: GapPages, size: GapPages) -> u32 {
  claim result == size * 0x1_0000 + max_pages - start
  claim start_of(result) == start and size_of(result) == size

  u32(size << 16) | place_of(start)
}

fn size_of(entry: u32) -> GapPages { entry >> 16 }
fn start_of(entry: u32) -> GapPages { max_pages - (entry & 0xffff) }

// Whether a page is in one of the gaps.
pub spec fn Gaps.has(self, page: Int) -> Bool {
  any entry in @entries { start_of(entry) <= page < end_of(entry) }
}

pub spec fn Gaps.end_by(self, end: Int) -> Bool {
  every page in end..max_pages { not @has(page) }
}

// The same as `has`, for the gaps that `each` has visited so far.
pub spec fn Gaps.has_in_first(self, count: Int, page: Int) -> Bool {
  any k in 0..min(count, capacity) { start_of(@entries[k]) <= page < end_of(@entries[k]) }
}

pub spec fn Gaps.count(self) -> Int { length(@entries) }

// The gaps are numbered from the longest down.
pub spec fn Gaps.start_at(self, k: Int) -> Int { start_of(@entries.get(k) else 0) }

// No run of pages in the gaps is longer than `longest`, since no two gaps touch.
pub proof fn none_is_longer(gaps: Gaps, start: Int, end: Int) {
  require every page in start..end { gaps.has(page) }
  claim end - start <= gaps.longest()

  if start < end {
    if gaps.entries.first_where(entry => start_of(entry) <= start < end_of(entry)) is some(entry) {
      prove not gaps.has(end_of(entry))
    }
  }
}

pub fn Gaps.new() -> Gaps {
  claim result.count() == 0 and result.longest() == 0
  claim every page: Int { not result.has(page) }

  Gaps {}
}

// Returns a list of one gap, or of none if it has no pages.
pub fn Gaps.only(start: GapPages, size: GapPages) -> Gaps {
  proved require start + size <= max_pages
  claim result.longest() == size
  claim every page: Int { result.has(page) == (start <= page < start + size) }

  var gaps = Gaps()
  if size > 0 { gaps.entries[0] = entry_for(start, size) }
  gaps
}

pub fn Gaps.longest(self) -> GapPages { size_of(@entries[0]) }

pub fn Gaps.is_full(self) -> Bool {
  claim result == (@count() >= capacity)

  @entries[capacity - 1] != 0
}

// Visits each gap's start and size, from the longest down.
pub inline fn Gaps.each(self, visit: fn(GapPages, GapPages)) {
  for entry in @entries {
    if entry == 0 { return }
    visit(start_of(entry), size_of(entry))
  }
}

pub fn Gaps.covers(self, page: Int) -> Bool {
  claim result == @has(page)

  @entries.any(entry => 0 <= page - start_of(entry) < size_of(entry))
}

// Returns where `take_tightest` would take these pages from.
pub fn Gaps.tightest(self, pages: GapPages) -> GapPages {
  proved require 1 <= pages <= @longest()
  claim @has(result + pages - 1)

  start_of(@tightest_entry(pages).0)
}

// Takes pages from the start of the tightest gap that fits, which has to exist, and the first if
// several do. Returns where they start, and the size of the longest gap that's left.
pub inline fn Gaps.take_tightest(edit self, pages: GapPages) -> (GapPages, GapPages) {
  proved require 1 <= pages <= @longest()
  claim every page in result.0..result.0 + pages { (old self).has(page) }
  claim not (old self).has(result.0 - 1)
  claim every page: Int {
    @has(page) == ((old self).has(page) and not result.0 <= page < result.0 + pages)
  }

  claim result.1 == @longest()
  claim result.0 == (old self).tightest(pages)

  (first, second) = (@entries[0], @entries[1])
  if size_of(first) == pages {
    @entries = without_first(@entries)
    return (start_of(first), size_of(second))
  }

  (entry, size) = @tightest_entry(pages)
  @take_from(entry, size, pages)
  (start_of(entry), @longest())
}

// Returns the size of the gap that starts at a page, or 0 if none does.
pub fn Gaps.size_from(self, start: GapPages) -> GapPages {
  claim every page in start..start + result { @has(page) }
  claim if not @has(start - 1) { not @has(start + result) }

  size_of(starting_at(@entries, place_of(start)))
}

// Takes pages from the gap that starts at a page, which has to have enough.
pub fn Gaps.take_at(edit self, start: GapPages, pages: GapPages) {
  proved require 1 <= pages <= @size_from(start)
  claim every page: Int {
    @has(page) == ((old self).has(page) and not start <= page < start + pages)
  }

  entry = starting_at(@entries, place_of(start))
  @take_from(entry, size_of(entry), pages)
}

// Takes pages from the start of an entry's gap, which has this size.
inline fn Gaps.take_from(edit self, entry: u32, size: GapPages, pages: GapPages) {
  proved require lists(@entries, entry), size == size_of(entry), 1 <= pages <= size
  claim every page: Int {
    @has(page) == ((old self).has(page) and not start_of(entry) <= page < start_of(entry) + pages)
  }

  rest = entry_for(start_of(entry) + pages, size - pages)
  @entries = with_entry(without(@entries, entry), if size == pages { 0 } else { rest })
  prove every other in @entries {
    other == 0
      or (size > pages and other == rest)
      or (other != entry and lists(old @entries, other))
  }

  prove every other in old @entries { other == 0 or other == entry or lists(@entries, other) }
  prove size == pages or lists(@entries, rest)
  prove are_gaps(@entries)
}

// Returns the entry of the tightest gap that fits, and its size.
inline fn Gaps.tightest_entry(self, pages: GapPages) -> (u32, GapPages) {
  size = size_of(@entries[@count_from(u32(pages << 16)) - 1])
  (@entries[@count_above(u32(size << 16) | 0xffff)], size)
}

inline fn Gaps.count_from(self, lowest: u32) -> Int {
  claim 0 <= result <= capacity
  claim every k in 0..capacity { (k < result) == (@entries[k] >= lowest) }

  var count = 0
  for k in 0..capacity { count += Int(@entries[k] >= lowest) }
  count
}

inline fn Gaps.count_above(self, limit: u32) -> Int {
  claim 0 <= result <= capacity
  claim every k in 0..capacity { (k < result) == (@entries[k] > limit) }

  var count = 0
  for k in 0..capacity { count += Int(@entries[k] > limit) }
  count
}

// Adds a gap, joins it to any that it touches, and returns its size then. The row mustn't be full.
pub inline fn Gaps.add(edit self, start: GapPages, size: GapPages) -> GapPages {
  proved require @count() < capacity, size >= 1, start + size <= max_pages
  proved require every page in start..start + size { not @has(page) }
  claim every page: Int {
    @has(page) == ((old self).has(page) or start <= page < start + size)
  }

  claim @longest() == max((old self).longest(), result)
  claim @count() <= (old self).count() + 1

  prove every entry in @entries {
    entry == 0 or end_of(entry) <= start or start + size <= start_of(entry)
  } by {
    prove entry == 0 or @has(start_of(entry))
    prove not @has(start)
  }

  entries = @entries
  (low, high) = (place_of(start), place_of(start + size))
  if not touches(entries, low, high) {
    @entries = with_entry(entries, entry_for(start, size))
    prove every other in old @entries { other == 0 or lists(@entries, other) }
    prove every other in @entries {
      other == 0 or other == entry_for(start, size) or lists(old @entries, other)
    }

    prove lists(@entries, entry_for(start, size))
    prove are_gaps(@entries)
    return size
  }

  (below, above) = (ending_at(entries, low), starting_at(entries, high))
  joined = size_of(below) + size + size_of(above)
  others = without(without(entries, below), above)
  @entries = with_entry(others, entry_for(start - size_of(below), joined))
  spec whole = entry_for(start - size_of(below), joined)
  prove every other in old @entries {
    other == 0 or other == below or other == above or lists(@entries, other)
  }

  prove every other in @entries {
    other == 0
      or other == whole
      or (other != below and other != above and lists(old @entries, other))
  }

  prove lists(@entries, whole)
  prove every other in old @entries {
    other == 0
      or other == below
      or other == above
      or end_of(other) < start_of(whole)
      or end_of(whole) < start_of(other)
  }

  prove are_gaps(@entries)
  joined
}

inline fn touches(entries: [u32; capacity], low: u16, high: u16) -> Bool {
  claim result or every entry in entries { not ends_at(entry, low) and not starts_at(entry, high) }

  var touching: u32 = 0
  for k in 0..capacity {
    is_touching = ends_at(entries[k], low) | starts_at(entries[k], high)
    touching |= if is_touching { u32(1) << k } else { 0 }
  }

  touching != 0
}

// These two return the one gap that does, or else zero.
inline fn ending_at(entries: [u32; capacity], place: u16) -> u32 {
  proved require are_gaps(entries)
  claim result == 0 or (lists(entries, result) and ends_at(result, place))
  claim every entry in entries { entry == 0 or entry == result or not ends_at(entry, place) }

  var found: u32 = 0
  for k in 0..capacity {
    invariant found == 0 or (lists(entries, found) and ends_at(found, place))
    invariant every j in 0..k {
      entries[j] == 0 or entries[j] == found or not ends_at(entries[j], place)
    }

    prove found == 0 or entries[k] == 0 or found == entries[k] or not ends_at(entries[k], place)
    found |= if ends_at(entries[k], place) { entries[k] } else { 0 }
  }

  found
}

inline fn starting_at(entries: [u32; capacity], place: u16) -> u32 {
  proved require are_gaps(entries)
  claim result == 0 or (lists(entries, result) and starts_at(result, place))
  claim every entry in entries { entry == 0 or entry == result or not starts_at(entry, place) }

  var found: u32 = 0
  for k in 0..capacity {
    invariant found == 0 or (lists(entries, found) and starts_at(found, place))
    invariant every j in 0..k {
      entries[j] == 0 or entries[j] == found or not starts_at(entries[j], place)
    }

    prove found == 0 or entries[k] == 0 or found == entries[k] or not starts_at(entries[k], place)
    found |= if starts_at(entries[k], place) { entries[k] } else { 0 }
  }

  found
}

fn starts_at(entry: u32, place: u16) -> Bool {
  claim result == (start_of(entry) == max_pages - place)

  entry & 0xffff == place
}

fn ends_at(entry: u32, place: u16) -> Bool {
  claim result == (end_of(entry) == max_pages - place)

  entry & 0xffff == (entry >> 16) + place
}

// Adding or removing a zero changes nothing.
inline fn with_entry(entries: [u32; capacity], entry: u32) -> [u32; capacity] {
  proved require is_in_order(entries), length(entries) < capacity, not lists(entries, entry)
  claim is_in_order(result) and length(result) <= length(entries) + 1
  claim every other: u32 {
    lists(result, other) == (lists(entries, other) or (other != 0 and other == entry))
  }

  claim result[0] == max(entries[0], entry)

  var earlier = [u32(0); capacity], result = [u32(0); capacity]
  for k in 0..capacity {
    earlier[k] = if k == 0 { 0xffff_ffff } else { entries[k - 1] }
  }

  for k in 0..capacity { result[k] = max(entries[k], min(earlier[k], entry)) }
  result
}

inline fn without(entries: [u32; capacity], entry: u32) -> [u32; capacity] {
  proved require is_in_order(entries), entry == 0 or lists(entries, entry)
  claim is_in_order(result) and length(result) == length(entries) - Int(entry != 0)
  claim every other: u32 {
    lists(result, other) == (lists(entries, other) and other != entry)
  }

  claim result[0] <= entries[0] and (entry == entries[0] or result[0] == entries[0])

  var result = without_first(entries)
  for k in 0..capacity {
    result[k] = if entries[k] > entry { entries[k] } else { result[k] }
  }

  result
}

inline fn without_first(entries: [u32; capacity]) -> [u32; capacity] {
  claim every k in 0..capacity - 1 { result[k] == entries[k + 1] }
  claim result[capacity - 1] == 0

  var result = [u32(0); capacity]
  for k in 0..capacity {
    result[k] = if k == capacity - 1 { 0 } else { entries[k + 1] }
  }

  result
}
