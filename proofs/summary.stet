// Why running counts stay true of a list of states.

part of summary

// Whether the two differ by just what one huge page's change makes.
internal spec fn Summary.follows(
  self,
  earlier: Summary,
  was: State,
  now: State,
  size: Int,
) -> Bool {
  @intact - earlier.intact == Int(is_intact(now, size)) - Int(is_intact(was, size))
    and @broken - earlier.broken == Int(is_broken(now, size)) - Int(is_broken(was, size))
    and @empty_backed - earlier.empty_backed
      == Int(free_in(now) == size) - Int(free_in(was) == size)
    and @released - earlier.released == Int(now.released == size) - Int(was.released == size)
    and @used_in_intact - earlier.used_in_intact
      == used_if_intact(now, size) - used_if_intact(was, size)
}

internal proof fn a_change_is_counted(
  was: Summary,
  now: Summary,
  states: [State],
  size: Int,
  index: Int,
  state: State,
) {
  require 0 <= index < states.size,
    was.is_true(states, size),
    now.follows(was, states[index], state, size)
  claim now.is_true(states.with_item_at(index, state), size)
}

internal spec fn Summary.huge_pages(self) -> Int { @intact + @broken + @empty_backed + @released }

// Whether this huge page could be taken out with no count going below zero.
internal spec fn Summary.includes(self, state: State, size: Int) -> Bool {
  @intact >= Int(is_intact(state, size))
    and @broken >= Int(is_broken(state, size))
    and @empty_backed >= Int(free_in(state) == size)
    and @released >= Int(state.released == size)
    and @used_in_intact >= used_if_intact(state, size)
}

internal proof fn it_includes(summary: Summary, states: [State], size: Int, index: Int) {
  require 0 <= index < states.size,
    summary.is_true(states, size),
    every state in states { state.is_sound(size) }
  claim summary.includes(states[index], size)
}

internal proof fn it_adds_up(summary: Summary, states: [State], size: Int) {
  require size >= 1, summary.is_true(states, size), every state in states { state.is_sound(size) }
  claim summary.huge_pages() == states.size
  claim summary.used_in_intact <= states.size * size
}
