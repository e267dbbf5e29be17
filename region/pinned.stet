// Foresees the pages that a run would pin, for a limit that forbids breaking (see limit.stet).

part of region

// The pages that stay backed through any release that breaks up no huge page.
internal spec fn Region.pinned(self) -> Int {
  opaque
  @states.sum(state => rules.pinned_in(state, @size))
}

// How many more pages a run would pin, if it began at this page of a partly used huge page.
internal spec fn Region.pinned_by_run(self, index: Int, start: Int, pages: Int) -> Int {
  require 0 <= index < @states.size

  stays_broken = any page in @start(index)..@start(index) + @size {
    @pages.get(page) == :released and not start <= page < start + pages
  }

  if @states[index].released == 0 { 0 } else if stays_broken { pages } else { @states[index].idle }
}

// How many more pages could only be released by a break, or not at all, if `fill` placed a new run
// here. `simd` keeps it out of line in `allocate`, since only a limit that forbids breaking asks.
internal simd fn Region.pinned_by_filling(self, index: Int, pages: Size) -> Size {
  proved require 0 <= index < @states.size
  proved require 1 <= pages <= @states[index].longest_run, @states[index].idle < @size
  claim result == @pinned_by_run(index, @place_for(index, pages), pages)
  claim never panics

  if @states[index].released == 0 { return 0 }
  @pinned_by_taking(index, @place_for(index, pages), pages)
}

// The same, for the pages from `start`. Taking a broken huge page's last released pages makes it
// intact, and so pins all of it.
internal fn Region.pinned_by_taking(self, index: Int, start: Size, pages: Size) -> Size {
  proved require 0 <= index < @states.size, @states[index].idle < @size
  proved require @start(index) <= start <= @start(index) + @size - pages
  claim result == @pinned_by_run(index, start, pages)
  claim never panics

  proof before_a_change(self, index)

  state = @states[index]
  if state.released == 0 { return 0 }
  (from, to) = (index * @size, index * @size + @size)
  stays_broken = @memory.released.next_set(from, start) < start
    or @memory.released.next_set(start + pages, to) < to
  if stays_broken { pages } else { state.idle }
}
