// The size of each run, by its first page. Every span that's passed in is checked against this, so
// it spends a byte on each page to make that one load. Two bits a page took 7% more time.

// This stands for any size that's at least as large, and then `long_sizes` has the size.
const long = 255

// At most one long run can begin in a block of this many pages.
const block = 128

pub type Runs { sizes: List<u8>, long_sizes: List<Size> }

pub fn Runs.new(pages: Size) -> Runs {
  Runs { sizes: List.filled(pages, u8(0)), long_sizes: List.filled(pages.ceil_div(block), 0) }
}

pub inline fn Runs.add(edit self, first: Size, pages: Size) {
  @sizes[first] = u8(min(pages, long))
  if pages >= long { @long_sizes[first / block] = pages }
}

pub inline fn Runs.remove(edit self, first: Size) { @sizes[first] = 0 }

// Whether a run lies exactly here. It has at least one page.
pub inline fn Runs.has(self, first: Size, pages: Size) -> Bool {
  if first >= @sizes.size { return false }
  if pages < long { return @sizes[first] == pages }
  @sizes[first] == long and @long_sizes[first / block] == pages
}
