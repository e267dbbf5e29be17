// The memory behind the pages: their bytes, and which of them have been given back.
//
// A released page has to hold zeros. A page is *dirty* if a run has had it since it was last
// released, and only those need to be wiped. `size` is the number of pages in a huge page.

part proofs/memory

import ./bitmap { Bitmap }
import ./layout { Layout, Positive, max_bytes }
import ./policy { Pages, State }

// How many bytes `wipe` reads before it decides whether to write them.
const wipe_step = 256

internal type Memory {
  internal readonly bytes: List<u8>,
  internal readonly bytes_per_page: Positive,

  // This has a bit for each page, but it's clear for all but broken huge pages.
  internal readonly released: Bitmap,

  // For each huge page, the page after the highest that a run has had since all of it was last
  // released, or 0 if there's none. Runs take pages only from the start of a gap, so they've had
  // all of the lower ones too.
  internal readonly reach: List<Size>,
}

// The page that a byte is in.
internal spec fn page_of(at: Int, bytes_per_page: Positive) -> Int {
  opaque
  at / bytes_per_page
}

spec fn Memory.has_pages_up_to(self, end: Int) -> Bool {
  end <= @released.size() and end * @bytes_per_page <= @bytes.size
}

internal fn Memory.new(layout: Layout, total: Size) -> Memory {
  proved require total * layout.bytes_per_page <= max_bytes

  Memory {
    bytes: List.filled(total * layout.bytes_per_page, u8(0)),
    bytes_per_page: layout.bytes_per_page,
    released: Bitmap(total),
    reach: List.filled(layout.huge_pages, 0),
  }
}

internal fn Memory.bytes_of(self, first_page: Size, pages: Size) -> edit [u8] {
  start = first_page * @bytes_per_page
  @bytes[start..start + pages * @bytes_per_page]
}

// Notes that a run has taken pages of this huge page, up to `end`.
internal inline fn Memory.mark_dirty(edit self, index: Int, end: Size) {
  @reach[index] = max(@reach[index], end)
}

// Gives memory to any released pages in a range within a broken huge page, and returns how many.
// `simd` keeps it out of line, since it's seldom needed and would crowd the registers in `fill`.
internal simd fn Memory.back(edit self, first_page: Size, pages: Size) -> Size {
  proved require pages >= 1, first_page + pages <= @released.size()

  @released.clear_range(first_page, first_page + pages)
}

// Wipes an empty huge page, and clears any marks that it had.
internal inline fn Memory.release_whole(edit self, index: Size, size: Pages, is_broken: Bool) {
  proved require index < @reach.size, size >= 1, @has_pages_up_to(index * size + size)

  from = index * size
  @wipe_dirty(@reach[index], from, from + size)
  if is_broken { _ = @released.clear_range(from, from + size) }
  @reach[index] = 0
}

// Wipes and marks the pages in the gaps of a partly used huge page.
internal inline fn Memory.release_gaps(
  edit self,
  index: Size,
  size: Pages,
  state: State,
  used: Bitmap,
) {
  spec low = index * size
  spec high = low + size

  proved require index < @reach.size, low < high <= used.size(), state.knows_gaps(used, low, high)
  proved require @has_pages_up_to(high)

  claim @released.differs_only_in(old @released, low, high)
  claim every page in low..high {
    @released.is_set(page) == ((old @released).is_set(page) or state.has_in_gap(used, low, page))
  }

  claim @has_wiped_newly_released(old self, (old @reach)[index])
  claim every at in 0..@bytes.size {
    page = page_of(at, @bytes_per_page)
    @bytes[at] == (old @bytes)[at] or (low <= page < high and state.has_in_gap(used, low, page))
  }

  claim before wipe_pages(_, _, start, end) {
    every page in start..end {
      low <= page < min(high, (old @reach)[index]) and not (old @released).is_set(page)
    }
  }

  // As Sizes, these are checked once, and not for each gap.
  from: Size = index * size
  to: Size = from + size
  reach = @reach[index]
  if state.is_listed {
    spec var done = 0
    state.gaps.each((start, pages) => {
      invariant every page in from..to {
        @released.is_set(page) or not (old @released).is_set(page)
      }

      invariant @has_wiped_newly_released(old self, reach)  // A gap is wiped as it's marked.

      prove state.gaps.has(start + pages - 1)

      spec done += 1
      @wipe_dirty(reach, from + start, from + start + pages)
      @released.set_range(from + start, from + start + pages)
    })
  } else {
    var at = from
    while used.next_gap(at, to) is some(gap) {
      decreases to - at  // An importer's proof needs this, although the package's own doesn't.
      invariant from <= at <= to and @released.differs_only_in(old @released, from, at)
      invariant @has_wiped_newly_released(old self, reach)  // A gap is wiped as it's marked.
      invariant every page in from..at {
        @released.is_set(page) == ((old @released).is_set(page) or not used.is_set(page))
      }

      at = gap.start + gap.size
      @wipe_dirty(reach, gap.start, at)
      @released.set_range(gap.start, at)
    }
  }
}

// Wipes those of the idle pages in from..to that are dirty. The others hold zeros already, and
// aren't even read.
inline fn Memory.wipe_dirty(edit self, reach: Size, from: Size, to: Size) {
  proved require from <= to, @has_pages_up_to(to)
  claim @has_wiped(old self, from, min(to, reach))

  if reach <= from { return }
  var done = from
  while @released.next_gap(done, min(to, reach)) is some(backed) {
    invariant from <= done <= min(to, reach)
    invariant @has_wiped(old self, from, done)

    done = backed.start + backed.size
    wipe_pages(edit @bytes, @bytes_per_page, backed.start, done)
  }
}

fn wipe_pages(edit bytes: [u8], bytes_per_page: Positive, from: Size, to: Size) {
  proved require from <= to, to * bytes_per_page <= bytes.size
  claim every at in 0..bytes.size {
    bytes[at] == if from <= page_of(at, bytes_per_page) < to { 0 } else { (old bytes)[at] }
  }

  wipe(edit bytes[from * bytes_per_page..to * bytes_per_page])
}

// Zeroes some bytes. Those that are zeros already aren't written, since the operating system gives
// the region real memory only where it's been written.
simd fn wipe(edit bytes: [u8]) {
  claim every byte in bytes { byte == 0 }

  for at in 0..bytes.size by wipe_step {
    edit part = bytes[at..min(at + wipe_step, bytes.size)]
    var bits: u8 = 0
    for byte in part { bits |= byte }
    if bits != 0 { part.fill(0) }
  }
}
