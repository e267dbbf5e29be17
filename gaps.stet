// The gaps of one huge page, in a row that's searched and changed as one vector. Filling the
// shortest run that fits leaves most huge pages with very few gaps, so the row is short. The
// allocator reads its bitmap for a huge page that has more.

pub const capacity = 8

// A gap's start and size have 16 bits each, so a larger huge page can't have its gaps listed.
pub const max_pages = 0xffff
pub type Pages = Int where 0 <= it <= max_pages

// The entries go from the highest down, and zeros follow them.
pub type Gaps { entries: [u32; capacity] = [0; capacity] }

// An entry has a gap's size and then its place, which counts down from the top. So of two gaps of
// one size, the first has the higher entry. A zero reads as an empty gap at the very top, and
// joining that changes nothing.
fn place_of(page: Pages) -> u16 { u16(max_pages - page) }
fn entry_for(start: Pages, size: Pages) -> u32 { u32(size << 16) | place_of(start) }
fn size_of(entry: u32) -> Pages { entry >> 16 }
fn start_of(entry: u32) -> Pages { max_pages - (entry & 0xffff) }

pub fn Gaps.new() -> Gaps { Gaps {} }

// Returns a list of one gap, or of none if it has no pages.
pub fn Gaps.only(start: Pages, size: Pages) -> Gaps {
  var gaps = Gaps()
  if size > 0 { gaps.entries[0] = entry_for(start, size) }
  gaps
}

pub fn Gaps.longest(self) -> Pages { size_of(@entries[0]) }

pub fn Gaps.is_full(self) -> Bool { @entries[capacity - 1] != 0 }

// Visits each gap's start and size, from the longest down.
pub inline fn Gaps.each(self, visit: fn(Pages, Pages)) {
  for entry in @entries {
    if entry == 0 { return }
    visit(start_of(entry), size_of(entry))
  }
}

pub fn Gaps.covers(self, page: Int) -> Bool {
  @entries.any(entry => 0 <= page - start_of(entry) < size_of(entry))
}

// Takes pages from the start of the tightest gap that fits, which has to exist, and the first if
// several do. Returns where they start, and the size of the longest gap that's left.
pub inline fn Gaps.take_tightest(edit self, pages: Pages) -> (Pages, Pages) {
  (first, second) = (@entries[0], @entries[1])
  if size_of(first) == pages {
    @entries = without_first(@entries)
    return (start_of(first), size_of(second))
  }

  size = size_of(@entries[@count_from(u32(pages << 16)) - 1])
  entry = @entries[@count_above(u32(size << 16) | 0xffff)]
  start = start_of(entry)
  rest = entry_for(start + pages, size - pages)
  @entries = with_entry(without(@entries, entry), if size == pages { 0 } else { rest })
  (start, @longest())
}

inline fn Gaps.count_from(self, lowest: u32) -> Int {
  var count = 0
  for k in 0..capacity { count += Int(@entries[k] >= lowest) }
  count
}

inline fn Gaps.count_above(self, limit: u32) -> Int {
  var count = 0
  for k in 0..capacity { count += Int(@entries[k] > limit) }
  count
}

// Adds a gap, joins it to any that it touches, and returns its size then. The row mustn't be full.
pub inline fn Gaps.add(edit self, start: Pages, size: Pages) -> Pages {
  entries = @entries
  (low, high) = (place_of(start), place_of(start + size))
  var touching: u32 = 0
  for k in 0..capacity {
    is_touching = ends_at(entries[k], low) | starts_at(entries[k], high)
    touching |= if is_touching { u32(1) << k } else { 0 }
  }

  if touching == 0 {
    @entries = with_entry(entries, entry_for(start, size))
    return size
  }

  var below: u32 = 0, above: u32 = 0
  for k in 0..capacity {
    below |= if ends_at(entries[k], low) { entries[k] } else { 0 }
  }

  for k in 0..capacity {
    above |= if starts_at(entries[k], high) { entries[k] } else { 0 }
  }

  joined = size_of(below) + size + size_of(above)
  others = without(without(entries, below), above)
  @entries = with_entry(others, entry_for(start - size_of(below), joined))
  joined
}

fn starts_at(entry: u32, place: u16) -> Bool { entry & 0xffff == place }
fn ends_at(entry: u32, place: u16) -> Bool { entry & 0xffff == (entry >> 16) + place }

// Adding or removing a zero changes nothing.
inline fn with_entry(entries: [u32; capacity], entry: u32) -> [u32; capacity] {
  var earlier = [u32(0); capacity], result = [u32(0); capacity]
  for k in 0..capacity {
    earlier[k] = if k == 0 { 0xffff_ffff } else { entries[k - 1] }
  }

  for k in 0..capacity { result[k] = max(entries[k], min(earlier[k], entry)) }
  result
}

inline fn without(entries: [u32; capacity], entry: u32) -> [u32; capacity] {
  var result = without_first(entries)
  for k in 0..capacity {
    result[k] = if entries[k] > entry { entries[k] } else { result[k] }
  }

  result
}

inline fn without_first(entries: [u32; capacity]) -> [u32; capacity] {
  var result = [u32(0); capacity]
  for k in 0..capacity {
    result[k] = if k == capacity - 1 { 0 } else { entries[k + 1] }
  }

  result
}
