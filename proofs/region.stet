// Why a change to one huge page leaves the records of all of them true.

part of region

// All that a huge page's State has to agree with.
spec data Marks { pages: List<PageState>, used: Bitmap, released: Bitmap }

spec fn Marks.differs_only_in(self, other: Marks, from: Int, to: Int) -> Bool {
  page_list.differ_only_in(@pages, other.pages, from, to)
    and @used.differs_only_in(other.used, from, to)
    and @released.differs_only_in(other.released, from, to)
}

// Whether this is the state of the huge page that lies in from..to.
spec fn Marks.bear_out(self, state: State, from: Int, to: Int) -> Bool {
  opaque
  0 <= from < to <= @pages.size
    and to <= @used.size()
    and to <= @released.size()
    and state.idle == to - from - count(@pages, from, to, :used)
    and state.released == count(@pages, from, to, :released)
    and state.knows_gaps(@used, from, to)
    and (every page in from..to {
      state.has_in_gap(@used, from, page) == (@pages[page] != :used)
    })
    and every page in from..to {
      @released.is_set(page) == (@pages[page] == :released and state.released < to - from)
    }
}

proof fn a_new_state_is_true(marks: Marks, state: State, from: Int, to: Int) {
  require 0 <= from < to <= marks.pages.size, to <= marks.used.size(), to <= marks.released.size()
  require marks.used.is_clear(from, to), marks.released.is_clear(from, to)
  require every page in from..to { marks.pages[page] == :released }
  require not state.is_listed,
    state.idle == to - from,
    state.released == to - from,
    state.longest_run == to - from
  claim marks.bear_out(state, from, to)
}

proof fn the_longest_run_is_true(marks: Marks, state: State, from: Int, to: Int) {
  require marks.bear_out(state, from, to)

  spec longest = state.longest_run
  claim has_room(marks.pages, from, to, longest)
    and not has_room(marks.pages, from, to, longest + 1)

  if state.is_listed {
    first = from + if longest == 0 { 0 } else { state.gaps.start_at(0) }
    prove longest == 0 or state.gaps.has(first - from + longest - 1)
    prove first + longest <= to and are_idle(marks.pages, first, first + longest)
    prove every start in from..to - longest {
      not are_idle(marks.pages, start, start + longest + 1)
    } by {
      gaps.none_is_longer(state.gaps, start - from, start - from + longest + 1)
    }
  }
}

proof fn a_true_state_is_sound(marks: Marks, state: State, from: Int, to: Int) {
  require marks.bear_out(state, from, to)
  claim state.is_sound(to - from)

  the_longest_run_is_true(marks, state, from, to)
  page_list.room_is_idle(marks.pages, from, to, state.longest_run)
}

proof fn a_change_elsewhere_is_harmless(
  before: Marks,
  after: Marks,
  start: Int,
  end: Int,
  state: State,
  from: Int,
  to: Int,
) {
  require before.bear_out(state, from, to),
    after.differs_only_in(before, start, end),
    end <= from or to <= start
  claim after.bear_out(state, from, to)

  unlisted.room_carries_over(before.used, after.used, from, to, state.longest_run)
}

// What a method may rely on as it starts on a huge page.
proof fn before_a_change(region: Region, index: Int) {
  require 0 <= index < region.states.size

  spec from = region.start(index)
  claim from == index * region.size and 0 <= from <= region.pages.size - region.size
  claim region.marks().bear_out(region.states[index], from, from + region.size)
  claim region.states[index].is_sound(region.size)
  claim region.summary.includes(region.states[index], region.size)
  claim region.summary.huge_pages() == region.states.size
    and region.summary.used_in_intact <= region.pages.size

  prove every other, state in region.states { state.is_sound(region.size) } by {
    a_true_state_is_sound(
      region.marks(),
      state,
      region.start(other),
      region.start(other) + region.size,
    )
  }

  summaries.it_includes(region.summary, region.states, region.size, index)
  summaries.it_adds_up(region.summary, region.states, region.size)
}

// So no count can go below zero.
proof fn the_counts_include_it(region: Region, index: Int, counts: Counts) {
  require 0 <= index < region.states.size, region.has_counts(counts)

  spec state = region.states[index]
  claim counts.used >= region.size - state.idle and counts.released >= state.released
  claim counts.free >= state.idle - state.released

  (from, to, total) = (region.start(index), region.start(index) + region.size, region.pages.size)
  a_state_is_true(region, index)
  page_list.counts_add_up(region.pages, 0, total)
}

// And what follows once it has made that huge page's new state true.
proof fn after_a_change(region: Region, index: Int, state: State, after: Marks, summary: Summary) {
  spec from = region.start(index)
  spec to = from + region.size
  spec total = region.pages.size

  require 0 <= index < region.states.size
  require after.differs_only_in(region.marks(), from, to), after.bear_out(state, from, to)
  require summary.follows(region.summary, region.states[index], state, region.size)

  claim summary.is_true(region.states.with_item_at(index, state), region.size)
  claim every other in 0..region.states.size {
    other == index
      or after.bear_out(
        region.states[other],
        region.start(other),
        region.start(other) + region.size,
      )
  } by {
    a_change_elsewhere_is_harmless(
      region.marks(),
      after,
      from,
      to,
      region.states[other],
      region.start(other),
      region.start(other) + region.size,
    )
  }

  claim state.is_sound(region.size)
  claim count(after.pages, 0, total, :used) + state.idle
    == count(region.pages, 0, total, :used) + region.states[index].idle
  claim count(after.pages, 0, total, :released) - state.released
    == count(region.pages, 0, total, :released) - region.states[index].released

  a_true_state_is_sound(after, state, from, to)

  // No other huge page has changed its kind.
  summaries.a_change_is_counted(region.summary, summary, region.states, region.size, index, state)

  // The region's counts change by as much as this huge page's do.
  page_list.count_follows(region.pages, after.pages, 0, from, to, total, :used)
  page_list.count_follows(region.pages, after.pages, 0, from, to, total, :released)
}

// How the counts of from..to change when start..end is put in one state.
proof fn counts_with_range(
  pages: [PageState],
  from: Int,
  start: Int,
  end: Int,
  to: Int,
  state: PageState,
) {
  require 0 <= from <= start <= end <= to <= pages.size

  spec after = with_range(pages, start, end, state)
  claim every counted: PageState {
    count(after, from, to, counted)
      == count(pages, from, to, counted)
        - count(pages, start, end, counted)
        + if counted == state { end - start } else { 0 }
  } by {
    page_list.count_follows(pages, after, from, start, end, to, counted)
    page_list.all_or_none(after, start, end, counted)
  }
}

// Once the released pages under a run are backed, the huge page has enough free ones for it.
proof fn backing_is_enough(marks: Marks, state: State, from: Int, start: Int, end: Int, to: Int) {
  require marks.bear_out(state, from, to), state.released < to - from
  require from <= start < end <= to, are_idle(marks.pages, start, end)

  spec backed = marks.released.count(start, end)
  claim backed <= state.released and end - start <= backed + state.idle - state.released

  released_bits_are_counted(marks.pages, marks.released, start, end)
  page_list.counts_add_up(marks.pages, start, end)
  page_list.counts_add_up(marks.pages, from, to)
  page_list.a_part_has_no_more(marks.pages, from, start, end, to)
}

proof fn a_run_is_placed(
  before: Marks,
  after: Marks,
  was: State,
  now: State,
  from: Int,
  start: Int,
  end: Int,
  to: Int,
) {
  require before.bear_out(was, from, to), was.idle < to - from, from <= start < end <= to
  require are_idle(before.pages, start, end),
    after.pages == with_range(before.pages, start, end, :used)
  require to <= after.used.size(), to <= after.released.size(), now.knows_gaps(after.used, from, to)
  require every page in from..to {
    now.has_in_gap(after.used, from, page)
      == (was.has_in_gap(before.used, from, page) and not start <= page < end)
  }

  require every page in from..to {
    after.released.is_set(page)
      == (before.released.is_set(page) and not (was.released > 0 and start <= page < end))
  }

  require now.idle == was.idle - (end - start)
  require now.released
    == if was.released > 0 { was.released - before.released.count(start, end) } else { 0 }
  claim after.bear_out(now, from, to)

  a_true_state_is_sound(before, was, from, to)
  page_list.all_or_none(before.pages, from, to, :released)
  page_list.all_or_none(before.pages, start, end, :used)
  released_bits_are_counted(before.pages, before.released, start, end)
  counts_with_range(before.pages, from, start, end, to, :used)
}

proof fn counts_with_release(pages: [PageState], from: Int, to: Int) {
  require 0 <= from <= to <= pages.size

  spec after = with_release(pages, from, to)
  claim count(after, from, to, :used) == count(pages, from, to, :used)
  claim count(after, from, to, :released) == to - from - count(pages, from, to, :used)
}

proof fn released_bits_are_counted(pages: [PageState], released: Bitmap, from: Int, to: Int) {
  require 0 <= from <= to <= pages.size
  require every page in from..to { released.is_set(page) == (pages[page] == :released) }
  decreases to - from
  claim released.count(from, to) == count(pages, from, to, :released)

  if from < to { released_bits_are_counted(pages, released, from, to - 1) }
}

spec fn huge_page_of(page: Int, size: Int) -> Int {
  opaque
  if size > 0 { page / size } else { 0 }
}

proof fn the_pages_of(index: Int, size: Int) {
  require size > 0
  claim every page: Int {
    if page >= 0 {
      (huge_page_of(page, size) == index) == (index * size <= page < index * size + size)
    }
  }
}
