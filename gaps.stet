// The gaps of one huge page, in a row that's searched and changed as one vector. Filling the
// shortest run that fits leaves most huge pages with very few gaps, so the row is short. The
// allocator reads its bitmap for a huge page that has more.

pub const capacity = 8

// A gap's start and size have 16 bits each, so a larger huge page can't have its gaps listed.
pub const max_pages = 0xffff
pub type Pages = Int where 0 <= it <= max_pages

// The entries go from the highest down, and zeros follow them.
pub type Gaps { entries: [u32; capacity] = [0; capacity] }

// Of the entries that are large enough, the lowest is the tightest gap, and the first of a tie. The
// start counts from 1, so that no gap seems to be next to a zero.
fn entry_for(start: Pages, size: Pages) -> u32 { u32((size << 16) + start + 1) }
fn size_of(entry: u32) -> Pages { entry >> 16 }
fn start_of(entry: u32) -> Int { Int(entry & 0xffff) - 1 }

pub fn Gaps.new() -> Gaps { Gaps {} }

// Returns a list of one gap, or of none if it has no pages.
pub fn Gaps.only(start: Pages, size: Pages) -> Gaps {
  var gaps = Gaps()
  if size > 0 { gaps.entries[0] = entry_for(start, size) }
  gaps
}

pub fn Gaps.longest(self) -> Pages { size_of(@entries[0]) }

pub fn Gaps.is_full(self) -> Bool { @entries[capacity - 1] != 0 }

// Takes pages from the start of the tightest gap that fits, which has to exist, and returns where.
pub inline fn Gaps.take_tightest(edit self, pages: Pages) -> Int {
  var fitting = 0
  for k in 0..capacity { fitting += Int(@entries[k] >= u32(pages << 16)) }
  entry = @entries[fitting - 1]
  rest = entry - u32(pages << 16) + u32(pages)
  @entries = with_entry(without(@entries, entry), if size_of(entry) == pages { 0 } else { rest })
  start_of(entry)
}

// Adds a gap, and joins it to any that it touches. The row mustn't be full.
pub inline fn Gaps.add(edit self, start: Pages, size: Pages) {
  var entry = entry_for(start, size), entries = @entries
  (low, high) = (u32(start + 1), u32(start + size + 1))
  var touching: u32 = 0
  for k in 0..capacity {
    is_touching = ends_at(entries[k], low) | starts_at(entries[k], high)
    touching |= if is_touching { u32(1) << k } else { 0 }
  }

  if touching != 0 {
    var below: u32 = 0, above: u32 = 0
    for k in 0..capacity {
      below |= if ends_at(entries[k], low) { entries[k] } else { 0 }
    }

    for k in 0..capacity {
      above |= if starts_at(entries[k], high) { entries[k] } else { 0 }
    }

    entries = without(without(entries, below), above)
    entry = entry_for(start - size_of(below), size_of(below) + size + size_of(above))
  }

  @entries = with_entry(entries, entry)
}

fn starts_at(entry: u32, place: u32) -> Bool { entry & 0xffff == place }
fn ends_at(entry: u32, place: u32) -> Bool { (entry & 0xffff) + (entry >> 16) == place }

// Adding or removing a zero changes nothing.
inline fn with_entry(entries: [u32; capacity], entry: u32) -> [u32; capacity] {
  var earlier = [u32(0); capacity], result = [u32(0); capacity]
  for k in 0..capacity {
    earlier[k] = if k == 0 { 0xffff_ffff } else { entries[k - 1] }
  }

  for k in 0..capacity { result[k] = max(entries[k], min(earlier[k], entry)) }
  result
}

inline fn without(entries: [u32; capacity], entry: u32) -> [u32; capacity] {
  var later = [u32(0); capacity], result = [u32(0); capacity]
  for k in 0..capacity {
    later[k] = if k == capacity - 1 { 0 } else { entries[k + 1] }
  }

  for k in 0..capacity {
    result[k] = if entries[k] > entry { entries[k] } else { later[k] }
  }

  result
}
