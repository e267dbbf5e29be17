// The region's bytes, and the state of each of its pages. This carries out what's been chosen, one
// huge page at a time, and keeps the counts that it's given in step.

import ./bitmap { Bitmap }
import ./gaps { Gaps }
import ./layout { Counts, Divisor, Layout, Positive, PageState }
import ./policy { Pages, State }
import ./unlisted

// How many bytes `wipe` reads before it decides whether to write them.
const wipe_step = 256

internal type Region {
  internal readonly bytes: List<u8>,
  internal readonly bytes_per_page: Positive,
  internal readonly size: Pages,  // Of a huge page.
  by_size: Divisor,
  internal readonly states: List<State>,

  // These have a bit for each page, but few huge pages need theirs, so they take little memory.
  used: Bitmap,      // It's only kept up for huge pages whose gaps aren't listed.
  released: Bitmap,  // It's clear for all but broken huge pages.
}

// Every page starts out released.
internal fn Region.new(layout: Layout, total: Size) -> Region {
  size = layout.pages_per_huge_page
  Region {
    bytes: List.filled(total * layout.bytes_per_page, u8(0)),
    bytes_per_page: layout.bytes_per_page,
    size,
    by_size: Divisor(size),
    states: List.filled(layout.huge_pages, State {
      unused: size,
      released: size,
      longest_run: size,
    }),
    used: Bitmap(total),
    released: Bitmap(total),
  }
}

// Returns the huge page that a page is in.
internal inline fn Region.index_of(self, page: Int) -> Int { @by_size.divide(page) }

internal fn Region.bytes_of(self, first_page: Size, pages: Size) -> edit [u8] {
  start = first_page * @bytes_per_page
  @bytes[start..start + pages * @bytes_per_page]
}

internal fn Region.page_state(self, page: Int) -> PageState {
  index = @index_of(page)
  state = @states[index]
  if state.released == @size or @released.has(page) { return :released }
  is_used = if state.is_listed {
    not state.gaps.covers(page - index * @size)
  } else {
    @used.has(page)
  }

  if is_used { :used } else { :free }
}

// Puts a run in the tightest gap of a partly used huge page, and returns its first page.
internal inline fn Region.fill(edit self, index: Int, pages: Size, edit counts: Counts) -> Size {
  from = index * @size
  edit state = @states[index]
  first_page = if state.is_listed {
    (start, longest) = state.gaps.take_tightest(pages)
    page = from + start

    // The rest of a gap that's been split is probably the next run, and its bytes are cold.
    if state.longest_run != pages { @bytes.prefetch((page + pages) * @bytes_per_page) }
    state.longest_run = longest
    page
  } else {
    unlisted.take_tightest(edit state, edit @used, from, from + @size, pages)
  }

  if state.released > 0 {
    backed = @released.clear_range(first_page, first_page + pages)
    state.released -= backed
    counts.back(backed)
  }

  state.unused -= pages
  counts.occupy(pages)
  first_page
}

// Takes the first pages of an empty huge page.
internal inline fn Region.open(
  edit self,
  index: Size,
  taken: Size,
  is_lent: Bool,
  edit counts: Counts,
) {
  from = index * @size

  // All of it is backed at once, or it wouldn't be a huge page.
  counts.back(@states[index].released)
  counts.occupy(taken)

  rest = @size - taken
  is_listed = @size <= gaps.max_pages
  if not is_listed { @used.set_range(from, from + taken) }
  @states[index] = State {
    gaps: if is_listed { Gaps.only(taken, rest) } else { Gaps() },
    is_listed,
    is_lent,
    unused: rest,
    released: 0,
    longest_run: rest,
  }
}

internal fn Region.stop_lending(edit self, index: Size) { @states[index].is_lent = false }

// Marks used pages within one huge page as free.
internal inline fn Region.vacate(
  edit self,
  index: Int,
  first_page: Size,
  pages: Size,
  edit counts: Counts,
) {
  from = index * @size
  edit state = @states[index]
  if state.is_listed and not state.gaps.is_full() {
    joined = state.gaps.add(first_page - from, pages)
    state.longest_run = max(state.longest_run, joined)
  } else {
    unlisted.add(edit state, edit @used, from, from + @size, first_page, pages)
  }

  state.unused += pages
  counts.vacate(pages)
}

// Gives back the free pages of an empty huge page, and returns how many there were. Their bytes are
// lost, as they would be to an operating system.
internal fn Region.release_whole(edit self, index: Size, edit counts: Counts) -> Size {
  from = index * @size
  if @states[index].released > 0 { _ = @released.clear_range(from, from + @size) }
  wipe_pages(edit @bytes, @bytes_per_page, from, from + @size)
  count_as_released(edit @states[index], edit counts)
}

// Does the same for a partly used huge page, which is then broken.
internal fn Region.release_around_runs(edit self, index: Size, edit counts: Counts) -> Size {
  from = index * @size
  state = @states[index]
  if state.is_listed {
    state.gaps.each((start, size) => {
      @released.set_range(from + start, from + start + size)
      wipe_pages(edit @bytes, @bytes_per_page, from + start, from + start + size)
    })
  } else {
    var at = from
    while @used.next_gap(at, from + @size) is some(gap) {
      at = gap.start + gap.size
      @released.set_range(gap.start, at)
      wipe_pages(edit @bytes, @bytes_per_page, gap.start, at)
    }
  }

  count_as_released(edit @states[index], edit counts)
}

fn count_as_released(edit state: State, edit counts: Counts) -> Size {
  pages = state.free()
  state.released += pages
  counts.release(pages)
  pages
}

fn wipe_pages(edit bytes: [u8], bytes_per_page: Positive, from: Size, to: Size) {
  wipe(edit bytes[from * bytes_per_page..to * bytes_per_page])
}

// Zeroes some bytes. Those that are zeros already aren't written, since the operating system gives
// the region real memory only where it's been written.
simd fn wipe(edit bytes: [u8]) {
  for at in 0..bytes.size by wipe_step {
    edit part = bytes[at..min(at + wipe_step, bytes.size)]
    var bits: u8 = 0
    for byte in part { bits |= byte }
    if bits != 0 { part.fill(0) }
  }
}
