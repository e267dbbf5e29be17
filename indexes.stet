// The indexes of huge pages, which save every choice from a scan.

import ./buckets { Buckets }
import ./changes { Changes }
import ./layout { Divisor, Positive }
import ./policy { Pages, State }
import ./stretches { Stretches }

internal type Indexes {
  internal readonly size: Pages,  // Of a huge page.
  by_size: Divisor,
  partly_used: Buckets,  // By placement key.
  releasable: Buckets,  // The partly used ones that have free pages, by release key.
  changed: Changes,  // Those that `releasable` is out of date for. Most releases never consult it.
  empty: Stretches,
  cached: Stretches,  // Those of the empty ones that haven't been released.
}

internal spec fn Indexes.differs_only_in_hints(self, other: Indexes) -> Bool {
  identical(self, Indexes { ..other, partly_used: @partly_used })
    and @partly_used.has_lists_of(other.partly_used)
}

// Every huge page starts out empty and released.
internal fn Indexes.new(states: [State], size: Pages) -> Indexes {
  var empty = Stretches(states.size)
  for index in 0..states.size { empty.add(index) }

  Indexes {
    size,
    by_size: Divisor(size),
    partly_used: Buckets(states.size, policy.lowest_placement_key(size)),
    releasable: Buckets(states.size, policy.release_keys(size)),
    changed: Changes(states.size),
    empty,
    cached: Stretches(states.size),
  }
}

internal inline fn Indexes.best_partly_used(edit self, pages: Positive) -> Int? {
  if pages >= @size { return none }
  @partly_used.first_from(policy.lowest_placement_key(pages))
}

// Returns the first of this many adjacent empty huge pages. Those that still have their memory are
// tried first, so that they don't sit idle while the region takes more.
//
// Several are taken from the top of a stretch. A tail can stay busy long after its owner has gone,
// and in the middle of a stretch it would split the room that the next oversized run needs.
internal fn Indexes.best_empty(self, needed: Int) -> Size? {
  if needed == 1 { return @cached.first() else @empty.first() }
  @cached.last(needed) else @empty.last(needed)
}

// Returns the empty huge page to release next. That's the highest, since a small run opens the
// lowest.
internal fn Indexes.last_cached(self) -> Size? { @cached.last(1) }

internal fn Indexes.best_releasable(edit self, states: [State]) -> Size? {
  update_releasable(edit @releasable, edit @changed, states, @size)
  @releasable.first_from(0)
}

// One of the next four has to follow each change to a huge page.

// Files one that's in use, and was before. A full one is filed too, under a key that no search
// reaches, since that's cheaper than a branch.
internal inline fn Indexes.file(edit self, index: Int, states: [State]) {
  @partly_used.file(index, states[index].placement_key(@by_size))
  note_change(edit @releasable, edit @changed, index, states, @size)
}

// Files one that has just been opened.
internal fn Indexes.file_opened(edit self, index: Size, states: [State]) {
  @empty.remove(index)
  @cached.remove(index)
  @partly_used.file(index, states[index].placement_key(@by_size))
  note_change(edit @releasable, edit @changed, index, states, @size)
}

// Files one that has just drained.
internal fn Indexes.file_drained(edit self, index: Size, states: [State]) {
  @partly_used.remove(index)
  note_change(edit @releasable, edit @changed, index, states, @size)
  @empty.add(index)
  if states[index].released == 0 { @cached.add(index) }
}

// Files an empty one that has just been released.
internal fn Indexes.file_released(edit self, index: Size) { @cached.remove(index) }

inline fn note_change(
  edit releasable: Buckets,
  edit changed: Changes,
  index: Int,
  states: [State],
  size: Pages,
) {
  changed.note(u32(index))
  if changed.is_full() {
    update_releasable(edit releasable, edit changed, states, size)
  }
}

fn update_releasable(
  edit releasable: Buckets,
  edit changed: Changes,
  states: [State],
  size: Pages,
) {
  for index in changed.drain() {
    state = states[index]
    if state.free() > 0 and state.unused < size {
      releasable.file(index, state.release_key(size))
    } else {
      releasable.remove(index)
    }
  }
}
