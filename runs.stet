// The size of each run, by its first page. Every span that's passed in is checked against this, so
// it spends a byte on each page to make that one load. Two bits a page took 7% more time.

// This stands for any size that's at least as large, and then `long_sizes` has the size.
const long = 255

// At most one long run can begin in a block of this many pages.
const block = 128

pub type Runs { sizes: List<u8>, long_sizes: List<Size> }
  claim @long_sizes.size * block >= @sizes.size
  claim every first in 0..@sizes.size {
    if @sizes[first] == long { @size_at(first) >= long }
  }
  claim every first in 0..@limit() { first + @size_at(first) <= @limit() }
  // No two runs overlap.
  claim every first in 0..@limit() {
    every other in first + 1..@limit() { @size_at(other) == 0 or first + @size_at(first) <= other }
  }

pub spec fn Runs.limit(self) -> Int { @sizes.size }

// The size of the run that begins at a page, or 0 if none does.
pub spec fn Runs.size_at(self, first: Int) -> Int {
  size = @sizes.get(first) else 0
  if size < long { size } else { @long_sizes.get(first / block) else 0 }
}

pub spec fn Runs.covers(self, page: Int) -> Bool {
  any first in 0..@limit() { first <= page < first + @size_at(first) }
}

pub fn Runs.new(pages: Size) -> Runs {
  claim result.limit() == pages and every first in 0..pages { result.size_at(first) == 0 }

  Runs { sizes: List.filled(pages, u8(0)), long_sizes: List.filled(pages.ceil_div(block), 0) }
}

pub inline fn Runs.add(edit self, first: Size, pages: Size) {
  proved require first < first + pages <= @limit(),
    every page in first..first + pages { not @covers(page) }
  claim @limit() == (old self).limit() and (old self).size_at(first) == 0
  claim every other in 0..@limit() {
    @size_at(other) == if other == first { pages } else { (old self).size_at(other) }
  }

  claim every page in 0..@limit() {
    @covers(page) == ((old self).covers(page) or first <= page < first + pages)
  }

  @sizes[first] = u8(min(pages, long))
  if pages >= long { @long_sizes[first / block] = pages }
}

pub inline fn Runs.remove(edit self, first: Size) {
  proved require first < @limit()
  claim @limit() == (old self).limit()
  claim every other in 0..@limit() {
    @size_at(other) == if other == first { 0 } else { (old self).size_at(other) }
  }

  claim every page in 0..@limit() {
    @covers(page)
      == ((old self).covers(page) and not first <= page < first + (old self).size_at(first))
  }

  @sizes[first] = 0
}

// Whether a run lies exactly here. It has at least one page.
pub inline fn Runs.has(self, first: Size, pages: Size) -> Bool {
  claim if pages >= 1 { result == (@size_at(first) == pages) }

  if first >= @sizes.size { return false }
  if pages < long { return @sizes[first] == pages }
  @sizes[first] == long and @long_sizes[first / block] == pages
}
