// The spec's rules for choosing huge pages, as claims state them. They look at the state of every
// huge page, and know nothing of keys or indexes. `size` is the number of pages in a huge page.
//
// region.stet proves that each number in a State is true of that huge page's pages.

import ./policy { State }

internal spec fn free_in(state: State) -> Int { state.unused - state.released }
internal spec fn is_empty(state: State, size: Int) -> Bool { state.unused == size }
internal spec fn is_broken(state: State, size: Int) -> Bool { 0 < state.released < size }

// It's empty, and still has its memory.
internal spec fn is_cached(state: State, size: Int) -> Bool {
  is_empty(state, size) and free_in(state) > 0
}

// It's partly used, and a run of this many pages fits in it.
internal spec fn fits(state: State, size: Int, pages: Int) -> Bool {
  not is_empty(state, size) and state.longest_run >= pages
}

// It's partly used, and has pages to give to a release.
internal spec fn can_give(state: State, size: Int) -> Bool {
  not is_empty(state, size) and free_in(state) > 0
}

internal spec fn is_best_fit(states: [State], size: Int, pages: Int, index: Int) -> Bool {
  0 <= index < states.size and fits(states[index], size, pages) and every other in states {
    if fits(other, size, pages) { states[index].longest_run <= other.longest_run }
  }
}

internal spec fn are_empty(states: [State], size: Int, from: Int, to: Int) -> Bool {
  0 <= from and to <= states.size and every index in from..to { is_empty(states[index], size) }
}

// It's broken already, or else no broken one has anything to give, and no other has more.
internal spec fn is_cheapest(states: [State], size: Int, index: Int) -> Bool {
  0 <= index < states.size
    and can_give(states[index], size)
    and (is_broken(states[index], size) or every other in states {
      if can_give(other, size) {
        not is_broken(other, size) and free_in(other) <= free_in(states[index])
      }
    })
}

// The rest compares the states before a release with those after it.

internal spec fn gave_all(was: State, now: State) -> Bool {
  now.unused == was.unused and free_in(now) == 0
}
