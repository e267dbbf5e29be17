// The spec's rules for choosing huge pages, as claims state them. They look at the state of every
// huge page, and know nothing of keys or indexes. `size` is the number of pages in a huge page.
//
// region.stet proves that each number in a State is true of that huge page's pages.

import ./policy { State }
import ./runs { Runs }

internal spec fn free_in(state: State) -> Int { state.idle - state.released }
internal spec fn is_empty(state: State, size: Int) -> Bool { state.idle == size }
internal spec fn is_broken(state: State, size: Int) -> Bool { 0 < state.released < size }

// It's in use, and none of it is released.
internal spec fn is_intact(state: State, size: Int) -> Bool {
  not is_empty(state, size) and state.released == 0
}

// It's empty, and still has its memory.
internal spec fn is_empty_backed(state: State, size: Int) -> Bool {
  is_empty(state, size) and free_in(state) > 0
}

// It's partly used, and a run of this many pages fits in it.
internal spec fn fits(state: State, size: Int, pages: Int) -> Bool {
  not is_empty(state, size) and state.longest_run >= pages
}

// It's partly used, and has pages to give to a release.
internal spec fn can_give(state: State, size: Int) -> Bool {
  not is_empty(state, size) and free_in(state) > 0
}

// The backed pages that it keeps through any release that breaks up no huge page.
internal spec fn pinned_in(state: State, size: Int) -> Int {
  if is_intact(state, size) { size } else { size - state.idle }
}

internal spec fn none_is_empty_backed(states: [State], size: Int) -> Bool {
  every state in states { not is_empty_backed(state, size) }
}

// Whether a run begins before this huge page, and ends partway through it.
internal spec fn is_tail_of(index: Int, size: Int, first_page: Int, pages: Int) -> Bool {
  opaque

  claim if result { pages > 0 }

  first_page < index * size < first_page + pages < index * size + size
}

// Whether the huge pages that are marked as lent are just the tails of these runs.
internal spec fn lends_just_tails(states: [State], size: Int, runs: Runs) -> Bool {
  every index, state in states {
    state.is_lent
      == any first in 0..runs.limit() { is_tail_of(index, size, first, runs.size_at(first)) }
  }
}

// Whether the same runs fit in both, on the same terms.
internal spec fn has_same_room(was: State, now: State) -> Bool {
  now.idle == was.idle and now.longest_run == was.longest_run and now.is_lent == was.is_lent
}

// Whether each huge page that has changed was empty, and is now full or a lent tail. If there was a
// release too, the others need only keep their room.
internal spec fn fills_or_lends_empty(
  was: [State],
  now: [State],
  size: Int,
  with_release: Bool,
) -> Bool {
  now.size == was.size and every index, state in now {
    state == was[index]
      or (with_release and has_same_room(was[index], state))
      or (is_empty(was[index], size) and (state.longest_run == 0 or state.is_lent))
  }
}

// It's a lent tail only if all that fit are, and none of its own kind that fits has a shorter run.
internal spec fn is_best_fit(states: [State], size: Int, pages: Int, index: Int) -> Bool {
  0 <= index < states.size and fits(states[index], size, pages) and every other in states {
    if fits(other, size, pages) {
      if other.is_lent == states[index].is_lent {
        states[index].longest_run <= other.longest_run
      } else {
        other.is_lent
      }
    }
  }
}

internal spec fn are_empty(states: [State], size: Int, from: Int, to: Int) -> Bool {
  0 <= from and to <= states.size and every index in from..to { is_empty(states[index], size) }
}

// It's intact only if all that can give are, and none of its own kind has more free pages.
internal spec fn is_cheapest(states: [State], size: Int, index: Int) -> Bool {
  0 <= index < states.size and can_give(states[index], size) and every other in states {
    if can_give(other, size) {
      if is_broken(other, size) == is_broken(states[index], size) {
        free_in(other) <= free_in(states[index])
      } else {
        not is_broken(other, size)
      }
    }
  }
}

// Whether each huge page that's broken now was broken already.
internal spec fn breaks_none(was: [State], now: [State], size: Int) -> Bool {
  now.size == was.size and every index in 0..was.size {
    if is_broken(now[index], size) { is_broken(was[index], size) }
  }
}

// The rest compares the states before a release with those after it.

internal spec fn gave_all(was: State, now: State) -> Bool {
  has_same_room(was, now) and free_in(now) == 0
}

// Whether any release at all could have led from the one to the other: each huge page gave none,
// some or all of its free pages.
internal spec fn is_a_release(was: [State], now: [State]) -> Bool {
  now.size == was.size and every index in 0..was.size {
    now[index].idle == was[index].idle and 0 <= free_in(now[index]) <= free_in(was[index])
  }
}

internal spec fn keeps_room(was: [State], now: [State]) -> Bool {
  now.size == was.size and every index in 0..was.size { has_same_room(was[index], now[index]) }
}

internal spec fn spares_partly_used(was: [State], now: [State], size: Int) -> Bool {
  now.size == was.size
    and every index in 0..was.size { is_empty(now[index], size) or now[index] == was[index] }
}

internal spec type Measure = pages_given | given_whole | broken_up

internal spec fn Measure.between(self, was: State, now: State, size: Int) -> Int {
  match self {
    :pages_given => now.released - was.released
    :given_whole => Int(was.released < size and now.released == size)
    :broken_up => Int(not is_broken(was, size) and is_broken(now, size))
  }
}

internal spec fn total(measure: Measure, was: [State], now: [State], size: Int) -> Int {
  total_below(was.size, measure, was, now, size)
}

internal spec fn total_below(
  end: Int,
  measure: Measure,
  was: [State],
  now: [State],
  size: Int,
) -> Int {
  claim measure == :pages_given or result >= 0

  if not (0 < end <= min(was.size, now.size)) { return 0 }
  total_below(end - 1, measure, was, now, size) + measure.between(was[end - 1], now[end - 1], size)
}

// Whether every release that gives at least this many pages breaks up at least this many huge
// pages.
internal spec fn needs_breaking(states: [State], size: Int, pages: Int, broken: Int) -> Bool {
  every rival: List<State> {
    if is_a_release(states, rival) and total(:pages_given, states, rival, size) >= pages {
      total(:broken_up, states, rival, size) >= broken
    }
  }
}
