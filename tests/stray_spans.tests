// Ids, and spans that are given to an allocator that didn't make them.

import hugepages { Allocator, Layout }
import sim
import tasks
import ./helpers { tiny }

const layout = Layout { huge_pages: 4, pages_per_huge_page: 8 }

type Misuse = read_it | write_it | grow_it | free_it

test "allocators with different ids hold only their own spans, even in the same place" {
  (a, b) = each((1, 2), (-1, 1), (0, 1 << 32), (Int.min_value(), Int.max_value()))
  (pages, first_page) = each((8, 0), (13, 16))
  var first = Allocator(layout, id: a), second = Allocator(layout, id: b)
  from_first = first.allocate(pages)
  from_second = second.allocate(pages)
  expect from_first.first_page == first_page and from_second.first_page == first_page
  expect (from_first.allocator_id, from_second.allocator_id) == (a, b)
  expect first.holds(from_first) and not first.holds(from_second)
  expect second.holds(from_second) and not second.holds(from_first)

  first.free(from_first)
  second.free(from_second)
  expect (first.id, second.id) == (a, b)
}

test "using a span with a different id is a panic, although a run lies exactly there" {
  pages = each(8, 13)
  misuse = each(Misuse.all)
  sim.allow_panics(1)
  expect tasks.isolated(() => {
    var first = Allocator(layout, id: 1), second = Allocator(layout, id: 2)
    var stray = first.allocate(pages)
    _ = second.allocate(pages)
    match misuse {
      :read_it => _ = second.bytes(stray)[0]
      :write_it => second.bytes(stray).fill(7)
      :grow_it => second.grow(edit stray, 1)
      :free_it => second.free(stray)
    }
  }) fails tasks.StopReport { reason: :panic, .. }
}

test "an id that's left out is 0, and allocators with the same id take each other's spans" {
  var unnamed = Allocator(layout), zero = Allocator(layout, id: 0), seven = Allocator(layout, id: 7)
  own = unnamed.allocate(8)
  from_zero = zero.allocate(8)
  expect unnamed.id == 0 and own.allocator_id == 0
  expect unnamed.holds(from_zero) and not unnamed.holds(seven.allocate(8))

  unnamed.bytes(own).fill(7)
  expect unnamed.bytes(from_zero)[0] == 7
  unnamed.free(from_zero)
  expect not unnamed.holds(own)
}

test "a replacement holds an old span, unless it has a different id" {
  var allocator = Allocator(layout)
  stale = allocator.allocate(2)
  expect stale.first_page == 0

  allocator = Allocator(layout)
  expect allocator.allocate(2).first_page == 0 and allocator.holds(stale)

  allocator = Allocator(layout, id: allocator.id + 1)
  expect allocator.allocate(2).first_page == 0 and not allocator.holds(stale)
}

test "asking a replacement with a different id for an old span's bytes is a panic" {
  sim.allow_panics(1)
  expect tasks.isolated(() => {
    var allocator = Allocator(layout)
    stale = allocator.allocate(2)
    allocator = Allocator(layout, id: 1)
    _ = allocator.allocate(2)
    _ = allocator.bytes(stale).size
  }) fails tasks.StopReport { reason: :panic, .. }
}

test "growing a span in another allocator with the same id strands its run" {
  var first = Allocator(layout), second = Allocator(layout)
  var stray = first.allocate(2)
  own = second.allocate(2)
  second.grow(edit stray, 1)
  expect second.holds(stray) and not second.holds(own)
  expect first.counts.used == 2 and not first.holds(stray)
}

test "a span from another allocator with the same id isn't held, unless a run lies exactly there" {
  var mine = tiny(1), other = tiny(2)
  _ = mine.allocate(3)
  gap = mine.allocate(1)
  _ = mine.allocate(1)
  _ = mine.allocate(2)
  mine.free(gap)

  first = each(0..9)
  pages = each(1..9)
  if first > 0 { _ = other.allocate(first) }
  stray = other.allocate(pages)
  expect other.holds(stray)
  expect mine.holds(stray) == [(0, 3), (4, 1), (5, 2)].has((stray.first_page, pages))
}

test "freeing a span that isn't held is a panic" {
  sim.allow_panics(1)
  expect tasks.isolated(() => {
    var mine = tiny(1), other = tiny(1)
    _ = mine.allocate(3)
    mine.free(other.allocate(2))
  }) fails tasks.StopReport { reason: :panic, .. }
}

test "asking for the bytes of a span that isn't held is a panic" {
  // These are part of a run, the end of one, two runs at once, a freed run, and pages never used.
  // All lie inside the region, so only the check of the span can refuse them.
  (first, pages) = each((0, 2), (1, 2), (0, 5), (5, 1), (8, 8))
  is_write = each(false, true)
  sim.allow_panics(1)
  expect tasks.isolated(() => {
    var mine = tiny(2), other = tiny(2)
    _ = mine.allocate(3)
    _ = mine.allocate(2)
    mine.free(mine.allocate(1))

    if first > 0 { _ = other.allocate(first) }
    stray = other.allocate(pages)
    if is_write { mine.bytes(stray).fill(7) } else { _ = mine.bytes(stray)[0] }
  }) fails tasks.StopReport { reason: :panic, .. }
}
