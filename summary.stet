// A running count of the huge pages of each kind, so that reading it takes no scan.

part proofs/summary

import ./policy { Pages, State }
import ./rules { free_in, is_broken, is_intact }

// The first four total the region's huge pages.
pub data Summary {
  intact: Size = 0,          // In use, with no page released. Full ones count too.
  broken: Size = 0,          // Some of their pages are released, and some aren't.
  empty_backed: Size = 0,    // Every page is free.
  released: Size = 0,        // Every page is released.
  used_in_intact: Size = 0,  // The used pages that lie in the intact ones.
}

// Whether a scan of these states would give the same figures.
internal spec fn Summary.is_true(self, states: [State], size: Int) -> Bool {
  opaque
  @intact == states.count(state => is_intact(state, size))
    and @broken == states.count(state => is_broken(state, size))
    and @empty_backed == states.count(state => free_in(state) == size)
    and @released == states.count(state => state.released == size)
    and @used_in_intact == states.sum(state => used_if_intact(state, size))
}

internal spec fn used_if_intact(state: State, size: Int) -> Int {
  if is_intact(state, size) { size - state.idle } else { 0 }
}

// A huge page is taken out of the summary before it's opened or released, and added afterward.
internal inline fn Summary.remove(edit self, state: State, size: Pages) { @count(state, size, -1) }
internal inline fn Summary.add(edit self, state: State, size: Pages) { @count(state, size, 1) }

inline fn Summary.count(edit self, state: State, size: Pages, times: Int) {
  if state.released == 0 and state.idle < size {
    @intact += times
    @used_in_intact += times * (size - state.idle)
  } else if state.released == 0 {
    @empty_backed += times
  } else if state.released < size {
    @broken += times
  } else {
    @released += times
  }
}

// That would add about a tenth to the time of most calls, so filling and freeing use these three,
// after the change.

// A broken huge page has had its last released page backed.
internal inline fn Summary.mend(edit self, used: Int) {
  @broken -= 1
  @intact += 1
  @used_in_intact += used
}

internal inline fn Summary.occupy(edit self, state: State, pages: Size) {
  @used_in_intact += if state.released == 0 { pages } else { 0 }
}

internal inline fn Summary.vacate(edit self, state: State, size: Pages, pages: Size) {
  @used_in_intact -= if state.released == 0 { pages } else { 0 }
  if state.idle == size and state.released == 0 {
    @intact -= 1
    @empty_backed += 1
  }
}
