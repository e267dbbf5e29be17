// Where each run begins and ends. There are two bits for each boundary between pages: the first
// says that a run ends there, and the second that one begins. So a run of any length is added or
// removed by two bits, and those between them are clear.
//
// The searches take a range of pages, from..to. A run may enter it from below, but mustn't leave
// it.

import ./bitmap { Bitmap }

// A run of up to this many pages has both of its bits in one window.
const short_run = 32

pub type Runs { marks: Bitmap }

// Consecutive pages that aren't in any run.
pub data Gap { start: Size, size: Size }

fn end_mark(boundary: Size) -> Int { 2 * boundary }
fn start_mark(boundary: Size) -> Int { 2 * boundary + 1 }

pub fn Runs.new(pages: Size) -> Runs { Runs { marks: Bitmap(start_mark(pages) + 1) } }

pub inline fn Runs.add(edit self, first: Size, pages: Size) {
  @marks.set(start_mark(first))
  @marks.set(end_mark(first + pages))
}

pub inline fn Runs.remove(edit self, first: Size, pages: Size) {
  @marks.clear(start_mark(first))
  @marks.clear(end_mark(first + pages))
}

// Whether a run lies exactly here.
pub inline fn Runs.has(self, first: Size, pages: Size) -> Bool {
  (start, end) = (start_mark(first), end_mark(first + pages))
  if 1 <= pages <= short_run {
    // Shifting drops the bits past the run, and leaves its end mark on top.
    spare = 64 - 2 * pages
    @marks.window(start) <<% spare == (u64(1) << 63) | (u64(1) << spare)
  } else {
    @marks.has(start) and @marks.next_set(start + 1, end + 1) == end
  }
}

// A page is in a run if the next mark is an end.
pub fn Runs.covers(self, page: Size, to: Size) -> Bool {
  @marks.next_set(end_mark(page + 1), start_mark(to)) & 1 == 0
}

// Returns the gap that a page is in, cut to fit the range.
pub fn Runs.gap_around(self, page: Size, from: Size, to: Size) -> Gap {
  start = @marks.after_last_set(start_mark(from), start_mark(page)) >> 1
  Gap { start, size: @gap_end(page, to) - start }
}

// Visits the gaps in the range from the lowest up, each cut to fit the range.
pub inline fn Runs.each_gap(self, from: Size, to: Size, visit: fn(Gap)) {
  if not @covers(from, to) { visit(Gap { start: from, size: @gap_end(from, to) - from }) }

  // Any other gap begins where one run ends and no other begins.
  for boundary in from + 1..to by 32 {
    marks = @marks.window(end_mark(boundary))
    var starts = marks & ~(marks >> 1) & 0x5555_5555_5555_5555
    while starts != 0 {
      start = boundary + (starts.trailing_zeros() >> 1)
      if start >= to { return }
      visit(Gap { start, size: @gap_end(start, to) - start })
      starts &= starts - 1
    }
  }
}

inline fn Runs.gap_end(self, page: Size, to: Size) -> Size {
  @marks.next_set(start_mark(page), end_mark(to)) >> 1
}
