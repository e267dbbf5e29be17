// The state of each of the region's pages. This carries out what's been chosen, one huge page at a
// time. All but `open` leave the counts to their caller, since passing those in and out is slower.

part region/freeing, region/pinned, region/placing, proofs/pinned, proofs/region

import ./bitmap { Bitmap }
import ./gaps { Gaps }
import ./layout { Counts, Divisor, Layout, Positive, PageState, max_bytes }
import ./memory as memories { Memory, page_of }
import ./page_list { are_idle, count, has_room, with_range, with_release }
import ./policy { Pages, State }
import ./rules
import ./summary as summaries { Summary }
import ./unlisted

internal type Region {
  internal readonly memory: Memory,
  internal readonly size: Pages,  // Of a huge page.
  by_size: Divisor,
  internal readonly states: List<State>,
  internal readonly summary: Summary,

  // This is only kept up for the few huge pages whose gaps aren't listed, so it takes little
  // memory.
  used: Bitmap,

  internal readonly pages: ProofOnly<List<PageState>>,
}
  claim @by_size.by == @size
    and @pages.size == @states.size * @size
    and @memory.reach.size == @states.size
  claim @memory.bytes.size == @pages.size * @memory.bytes_per_page and @pages.size <= max_bytes
  claim every index in 0..@states.size {
    @marks().bear_out(@states[index], @start(index), @start(index) + @size)
  }
  claim @summary.is_true(@states, @size)
  claim every index, state in @states { state.released < @size or @memory.reach[index] == 0 }
  claim every method except [bytes_of] {
    if (old self).knows_dirty_pages() { @knows_dirty_pages() }
  }
  // Only a run makes a page dirty, so one has had each dirty page since it was last released.
  claim every method except [bytes_of] {
    if (old self).knows_dirty_pages() {
      every page, state in @pages {
        if @is_dirty(page) { state == :used or (old self).is_dirty(page) }
      }
    }
  }

spec fn Region.marks(self) -> Marks {
  Marks { pages: @pages, used: @used, released: @memory.released }
}

// A huge page's first page.
internal spec fn Region.start(self, index: Int) -> Int { index * @size }

internal spec fn Region.count_of(self, state: PageState) -> Int {
  count(@pages, 0, @pages.size, state)
}

internal spec fn Region.has_counts(self, counts: Counts) -> Bool {
  counts.total == @pages.size
    and counts.used == @count_of(:used)
    and counts.released == @count_of(:released)
}

internal spec fn Region.has_shape_of(self, other: Region) -> Bool {
  @size == other.size
    and @memory.bytes_per_page == other.memory.bytes_per_page
    and @pages.size == other.pages.size
    and @states.size == other.states.size
}

// Whether the two have the same states but for this huge page's.
internal spec fn Region.differs_only_at(self, other: Region, index: Int) -> Bool {
  @has_shape_of(other)
    and 0 <= index < @states.size
    and @states == other.states.with_item_at(index, @states[index])
    and @states[index].is_sound(@size)
}

// Whether each page that is used or free has the same bytes as it had then.
internal spec fn Region.keeps_backed_bytes(self, then: Region) -> Bool {
  @memory.bytes.size == then.memory.bytes.size and every at in 0..@memory.bytes.size {
    if @pages.get(page_of(at, @memory.bytes_per_page)) != :released {
      @memory.bytes[at] == then.memory.bytes[at]
    }
  }
}

// Whether a page is backed and below its huge page's reach, so that a release would wipe it.
internal spec fn Region.is_dirty(self, page: Int) -> Bool {
  @pages.get(page) != :released and page < (@memory.reach.get(huge_page_of(page, @size)) else 0)
}

// Whether every page that a run has is dirty, and every page that isn't dirty holds zeros. It isn't
// a claim of the type, or whoever wrote to a run's bytes would have to prove it.
internal spec fn Region.knows_dirty_pages(self) -> Bool {
  opaque
  (every page, state in @pages { state != :used or @is_dirty(page) })
    and every at, byte in @memory.bytes {
      byte == 0 or @is_dirty(page_of(at, @memory.bytes_per_page))
    }
}

// The numbers that every choice goes by are true of a huge page's pages.
internal proof fn a_state_is_true(region: Region, index: Int) {
  require 0 <= index < region.states.size

  spec state = region.states[index]
  spec from = region.start(index)
  spec to = from + region.size
  claim 0 <= from < to <= region.pages.size and state.is_sound(region.size)
  claim region.size - state.idle == count(region.pages, from, to, :used)
  claim state.released == count(region.pages, from, to, :released)
  claim state.idle - state.released == count(region.pages, from, to, :free)
  claim (state.idle == region.size) == are_idle(region.pages, from, to)
  claim has_room(region.pages, from, to, state.longest_run)
    and not has_room(region.pages, from, to, state.longest_run + 1)

  before_a_change(region, index)
  the_longest_run_is_true(region.marks(), state, from, to)
  page_list.counts_add_up(region.pages, from, to)
}

// Every page starts out released.
internal fn Region.new(layout: Layout, total: Size) -> Region {
  proved require total == layout.huge_pages * layout.pages_per_huge_page,
    total * layout.bytes_per_page <= max_bytes
  claim result.size == layout.pages_per_huge_page
    and result.memory.bytes_per_page == layout.bytes_per_page
  claim result.states.size == layout.huge_pages and result.pages.size == total
  claim every page in result.pages { page == :released }
  claim result.knows_dirty_pages()
  claim every state in result.states {
    state.is_sound(result.size) and state.released == result.size
  }

  size = layout.pages_per_huge_page
  state = State { idle: size, released: size, longest_run: size }
  region = Region {
    memory: Memory(layout, total),
    size,
    by_size: Divisor(size),
    states: List.filled(layout.huge_pages, state),
    summary: Summary { released: layout.huge_pages },
    used: Bitmap(total),
    pages: proof_only(range_list(0, total).map(_ => PageState.released)),
  }

  prove every index in 0..layout.huge_pages {
    region.marks().bear_out(state, index * size, index * size + size)
  } by {
    a_new_state_is_true(region.marks(), state, index * size, index * size + size)
  }

  region
}

// Returns the huge page that a page is in.
internal inline fn Region.index_of(self, page: Int) -> Int {
  proved require 0 <= page < @pages.size
  claim result == page / @size and 0 <= result < @states.size and 0 <= page - @start(result) < @size

  @by_size.divide(page)
}

internal fn Region.bytes_of(self, first_page: Size, pages: Size) -> edit [u8] {
  @memory.bytes_of(first_page, pages)
}

internal fn Region.page_state(self, page: Int) -> PageState {
  proved require 0 <= page < @pages.size
  claim result == @pages[page]

  index = @index_of(page)
  proof {
    page_list.all_or_none(@pages, @start(index), @start(index) + @size, :released)
  }

  state = @states[index]
  if state.released == @size or @memory.released.has(page) { return :released }
  is_used = if state.is_listed {
    not state.gaps.covers(page - index * @size)
  } else {
    @used.has(page)
  }

  if is_used { :used } else { :free }
}

internal fn Region.stop_lending(edit self, index: Size) {
  proved require index < @states.size
  claim @differs_only_at(old self, index)
    and @pages == old @pages
    and @memory.bytes == old @memory.bytes
  claim @states[index].idle == (old @states)[index].idle
  claim @states[index].released == (old @states)[index].released
  claim not @states[index].is_lent

  proof before_a_change(self, index)

  @states[index].is_lent = false
  proof summaries.a_change_is_counted(
    old @summary,
    @summary,
    old @states,
    @size,
    index,
    @states[index],
  )
}
