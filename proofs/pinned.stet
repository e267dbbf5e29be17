// Why the pinned pages can be worked out from the summary, and foreseen before a run is placed.

part of region

proof fn the_first_few_add_up(region: Region, end: Int) {
  require 0 <= end <= region.states.size
  decreases end

  spec size = region.size
  spec states = region.states[..end]
  spec used = count(region.pages, 0, end * size, :used)
  spec free = count(region.pages, 0, end * size, :free)
  spec pinned = states.sum(state => rules.pinned_in(state, size))
  claim pinned
    == states.count(state => rules.is_intact(state, size)) * size
      + used
      - states.sum(state => summaries.used_if_intact(state, size))
  claim used <= pinned <= used + free
  claim if every index in 0..end { rules.free_in(region.states[index]) == 0 } { free == 0 }
  claim if every index in 0..end {
    rules.is_intact(region.states[index], size) or rules.free_in(region.states[index]) == 0
  } {
    pinned == used + free
  }

  if end > 0 {
    the_first_few_add_up(region, end - 1)
    a_state_is_true(region, end - 1)
    page_list.count_splits(region.pages, 0, (end - 1) * size, end * size, :used)
    page_list.count_splits(region.pages, 0, (end - 1) * size, end * size, :free)
  }
}

internal proof fn the_pinned_pages_add_up(region: Region, counts: Counts) {
  require region.has_counts(counts)
  claim region.pinned()
    == region.summary.intact * region.size + counts.used - region.summary.used_in_intact
  claim counts.used <= region.pinned() <= counts.used + counts.free
  claim if every state in region.states { rules.free_in(state) == 0 } { counts.free == 0 }
  claim if every state in region.states {
    rules.is_intact(state, region.size) or rules.free_in(state) == 0
  } {
    region.pinned() == counts.used + counts.free
  }

  the_first_few_add_up(region, region.states.size)
  page_list.counts_add_up(region.pages, 0, region.pages.size)
}

internal proof fn the_pinned_pages_follow(was: Region, now: Region, index: Int) {
  require now.differs_only_at(was, index)
  claim now.pinned() - was.pinned()
    == rules.pinned_in(now.states[index], now.size) - rules.pinned_in(was.states[index], was.size)
}

internal proof fn filling_pins_as_foreseen(
  was: Region,
  now: Region,
  index: Int,
  start: Int,
  pages: Int,
) {
  require now.differs_only_at(was, index), was.states[index].idle < was.size
  require was.start(index) <= start < start + pages <= was.start(index) + was.size
  require now.pages == with_range(was.pages, start, start + pages, :used)
  require now.states[index].idle == was.states[index].idle - pages
  claim now.pinned() == was.pinned() + was.pinned_by_run(index, start, pages)

  (from, to) = (was.start(index), was.start(index) + was.size)
  the_pinned_pages_follow(was, now, index)
  page_list.all_or_none(was.pages, from, to, :released)
  page_list.all_or_none(now.pages, from, to, :released)
}
