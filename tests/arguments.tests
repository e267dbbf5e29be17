// The numbers that each call accepts, and those that are a panic.

import hugepages { Released }
import sim
import tasks
import ./helpers { tiny }

type Argument = allocate | grow | release | max_broken | set_limit | page_state | huge_page

const out_of_range: List<(Argument, Int)> = [
  (:allocate, 0),
  (:grow, 0),
  (:release, -1),
  (:release, (1 << 56) + 1),
  (:max_broken, -1),
  (:set_limit, -1),
  (:page_state, -1),
  (:page_state, 32),
  (:huge_page, -1),
  (:huge_page, 4),
]

test "a number that's out of range is a panic" {
  (argument, number) = each(out_of_range)
  sim.allow_panics(1)
  expect tasks.isolated(() => {
    var allocator = tiny(4), run = allocator.allocate(1)
    match argument {
      :allocate => _ = allocator.allocate(number)
      :grow => allocator.grow(edit run, number)
      :release => _ = allocator.release(number)
      :max_broken => _ = allocator.release(1, max_broken: number)
      :set_limit => _ = allocator.set_limit(number)
      :page_state => _ = allocator.page_state(number)
      :huge_page => _ = allocator.huge_page(number)
    }
  }) fails tasks.StopReport { reason: :panic, .. }
}

test "a release can ask for 2^56 pages" {
  var allocator = tiny(4)
  _ = allocator.allocate(1)
  expect allocator.release(1 << 56) == Released { pages: 7, broken: 1 }
}
