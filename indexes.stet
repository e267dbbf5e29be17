// The indexes of huge pages, which save every choice from a scan.

import ./buckets { Buckets }
import ./layout { Divisor, Positive }
import ./policy { Pages, State }
import ./rules {
  are_empty, can_give, fits, free_in, is_best_fit, is_broken, is_empty_backed, is_cheapest,
  is_empty,
}
import ./stretches { Stretches }

internal type Indexes {
  internal readonly size: Pages,  // Of a huge page.
  by_size: Divisor,
  partly_used: Buckets,  // By placement key.
  releasable: Buckets,   // The partly used ones that have free pages, by release key.
  empty: Stretches,
  empty_backed: Stretches,  // Those of the empty ones that haven't been released.

  // The state that each huge page had when it was last filed.
  internal readonly filed: ProofOnly<List<State>>,
}
  claim @by_size.by == @size and 1 <= @filed.size < 1 << 32
  claim every state in @filed {
    state.is_sound(@size) and not (is_empty(state, @size) and is_broken(state, @size))
  }
  // Each index lists just the huge pages that it should.
  claim @partly_used.items() == @filed.size and @partly_used.keys() >= policy.placement_keys(@size)
  claim every index, state in @filed {
    key = @partly_used.key_of(index)
    if is_empty(state, @size) { key < 0 } else { state.can_have_key(key, @size) }
  }
  claim @releasable.items() == @filed.size and @releasable.keys() >= 2 * @size
  claim every index, state in @filed { is_release_key(@releasable.key_of(index), state, @size) }
  claim @empty.limit() >= @filed.size and @empty_backed.limit() >= @filed.size
  claim every index in 0..@empty.limit() {
    @empty.has(index) == (index < @filed.size and is_empty(@filed[index], @size))
  }
  claim every index in 0..@empty_backed.limit() {
    @empty_backed.has(index) == (index < @filed.size and is_empty_backed(@filed[index], @size))
  }
  // No work piles up: a call files one huge page at most, once in each set of buckets.
  claim every method {
    Buckets.file.calls.size <= 2 and Buckets.remove.calls.size <= 2
  }

spec fn is_release_key(key: Int, state: State, size: Int) -> Bool {
  if not can_give(state, size) { return key < 0 }
  key + free_in(state) == if is_broken(state, size) { size } else { 2 * size }
}

// Whether this huge page is the only one that has changed since it was filed.
internal spec fn Indexes.lacks_only(self, index: Int, states: [State]) -> Bool {
  0 <= index < states.size
    and states.size == @filed.size
    and states == @filed.with_item_at(index, states[index])
    and states[index].is_sound(@size)
}

internal spec fn Indexes.differs_only_in_hints(self, other: Indexes) -> Bool {
  identical(self, Indexes { ..other, partly_used: @partly_used })
    and @partly_used.has_lists_of(other.partly_used)
}

// Every huge page starts out empty and released.
internal fn Indexes.new(states: [State], size: Pages) -> Indexes {
  proved require size >= 1, 1 <= states.size < 1 << 32
  proved require every state in states { state.is_sound(size) and state.released == size }
  claim result.filed == states and result.size == size

  var empty = Stretches(states.size)
  for index in 0..states.size { empty.add(index) }

  Indexes {
    size,
    by_size: Divisor(size),
    partly_used: Buckets(states.size, policy.placement_keys(size)),
    releasable: Buckets(states.size, policy.release_keys(size)),
    empty,
    empty_backed: Stretches(states.size),
    filed: proof_only(states),
  }
}

internal inline fn Indexes.best_partly_used(edit self, pages: Positive, states: [State]) -> Int? {
  proved require states == @filed
  claim @differs_only_in_hints(old self)
  claim if result is some(index) {
    is_best_fit(@filed, @size, pages, index)
  } else {
    every state in @filed { not fits(state, @size, pages) }
  }

  if pages >= @size { return none }
  index = try @partly_used.first_from(policy.lowest_placement_key(pages, is_lent: false, @size))
  if not states[index].is_lent { return index }

  // No ordinary one fits, so the search ran on to the shortest tail, which may be too short.
  @partly_used.first_from(policy.lowest_placement_key(pages, is_lent: true, @size))
}

// Returns the first of this many adjacent empty huge pages. Those that still have their memory are
// tried first, so that they don't sit idle while the region takes more.
//
// Several are taken from the top of a stretch. A tail can stay busy long after its owner has gone,
// and in the middle of a stretch it would split the room that the next oversized run needs.
internal fn Indexes.best_empty(self, needed: Int) -> Size? {
  proved require needed >= 1
  claim if result is some(first) {
    are_empty(@filed, @size, first, first + needed)
  } else {
    every first in 0..@filed.size { not are_empty(@filed, @size, first, first + needed) }
  }

  prove every first: Size {
    if @empty.has_all(first, first + needed) or @empty_backed.has_all(first, first + needed) {
      are_empty(@filed, @size, first, first + needed)
    }
  }

  if needed == 1 { return @empty_backed.first() else @empty.first() }
  @empty_backed.last(needed) else @empty.last(needed)
}

// Returns the empty huge page to release next. That's the highest, since a small run opens the
// lowest.
internal fn Indexes.last_empty_backed(self) -> Size? {
  claim if result is some(index) {
    index < @filed.size and is_empty_backed(@filed[index], @size)
  } else {
    every state in @filed { not is_empty_backed(state, @size) }
  }

  @empty_backed.last(1)
}

internal fn Indexes.best_releasable(edit self) -> Size? {
  claim if result is some(index) {
    is_cheapest(@filed, @size, index)
  } else {
    every state in @filed { not can_give(state, @size) }
  }

  @releasable.first_from(0)
}

// One of the next four has to follow each change to a huge page.

// Files one that's in use, and was before. A full one is filed too, under a key that no search
// reaches, since that's cheaper than a branch.
internal inline fn Indexes.file(edit self, index: Int, states: [State]) {
  proved require @lacks_only(index, states)
  proved require not is_empty(@filed[index], @size), not is_empty(states[index], @size)
  claim never panics
  claim @filed == states

  @partly_used.file(index, states[index].placement_key(@by_size))
  file_for_release(edit @releasable, index, states[index], @size)
  @filed = proof_only(states)
}

// Files one that has just been opened.
internal fn Indexes.file_opened(edit self, index: Size, states: [State]) {
  proved require @lacks_only(index, states)
  proved require not is_empty(states[index], @size)
  claim never panics
  claim @filed == states

  @empty.remove(index)
  @empty_backed.remove(index)
  @partly_used.file(index, states[index].placement_key(@by_size))
  file_for_release(edit @releasable, index, states[index], @size)
  @filed = proof_only(states)
}

// Files one that has just drained.
internal fn Indexes.file_drained(edit self, index: Size, states: [State]) {
  proved require @lacks_only(index, states)
  proved require not is_empty(@filed[index], @size),
    is_empty(states[index], @size),
    not is_broken(states[index], @size)
  claim never panics
  claim @filed == states

  @partly_used.remove(index)
  @releasable.remove(index)
  @filed = proof_only(states)
  @empty.add(index)
  if states[index].released == 0 { @empty_backed.add(index) }
}

// Files an empty one that has just been released.
internal fn Indexes.file_released(edit self, index: Size, _states: [State]) {
  proved require @lacks_only(index, _states)
  proved require is_empty(@filed[index], @size), _states[index].released == @size
  claim @filed == _states

  @empty_backed.remove(index)
  @filed = proof_only(_states)
}

inline fn file_for_release(edit releasable: Buckets, index: Int, state: State, size: Pages) {
  if state.free() > 0 {
    releasable.file(index, state.release_key(size))
  } else {
    releasable.remove(index)
  }
}
