// Growing a run where it is, with a limit and without.

import hugepages { NoRoomToGrow, OverLimit, Released, Summary, Totals }
import ./helpers { counts, picture, place, tiny }

// The bytes of this many tiny pages.
fn pages_of(byte: u8, pages: Int) -> List<u8> { List.filled(2 * pages, byte) }

test "a run that grows keeps its place and its bytes, and is freed whole" {
  var allocator = tiny(4), run = allocator.allocate(3)
  expect run.first_page == 0
  allocator.bytes(run).fill(7)
  allocator.grow(edit run, 2)
  expect (run.first_page, run.pages) == (0, 5) and counts(allocator) == (5, 3, 24)
  expect allocator.bytes(run) == pages_of(7, 3) + pages_of(0, 2)

  expect allocator.allocate(3).first_page == 5
  allocator.free(run)
  expect counts(allocator) == (3, 5, 24)
}

test "a run grows only as far as the next, and free pages hold what was written there" {
  var allocator = tiny(4), first = allocator.allocate(2)
  second = allocator.allocate(2)
  expect (first.first_page, second.first_page, allocator.allocate(2).first_page) == (0, 2, 4)
  expect allocator.grow(edit first, 1) fails NoRoomToGrow { pages: 1 }

  allocator.bytes(second).fill(9)
  allocator.free(second)
  expect allocator.grow(edit first, 3) fails NoRoomToGrow { pages: 3 }
  expect first.pages == 2

  allocator.grow(edit first, 2)
  expect first.pages == 4 and allocator.bytes(first) == pages_of(0, 2) + pages_of(9, 2)
  expect counts(allocator) == (6, 2, 24)
}

test "a run never grows into the next huge page" {
  var allocator = tiny(4), run = allocator.allocate(6)
  expect run.first_page == 0
  expect allocator.grow(edit run, 3) fails NoRoomToGrow { pages: 3 }
  allocator.grow(edit run, 2)
  expect run.pages == 8
  expect allocator.grow(edit run, 1) fails NoRoomToGrow { pages: 1 }
  expect counts(allocator) == (8, 0, 24)
}

test "released pages come back as zeros, and taking the last of them mends the huge page" {
  var allocator = tiny(4), run = allocator.allocate(2)
  other = allocator.allocate(6)
  expect (run.first_page, other.first_page) == (0, 2)
  allocator.bytes(other).fill(9)
  allocator.free(other)
  _ = allocator.release(6)

  allocator.grow(edit run, 4)
  expect allocator.bytes(run) == pages_of(0, 6) and counts(allocator) == (6, 0, 26)
  expect allocator.huge_page(0).is_broken()

  allocator.grow(edit run, 2)
  expect counts(allocator) == (8, 0, 24)
  expect allocator.summary() == Summary { intact: 1, released: 3, used_in_intact: 8 }
}

test "an oversized run grows into its tail as far as a borrower, and ends the loan at the top" {
  var allocator = tiny(4), owner = allocator.allocate(9)
  expect owner.first_page == 16
  allocator.grow(edit owner, 3)
  expect owner.pages == 12 and allocator.huge_page(3).is_lent

  tenant = allocator.allocate(1)
  expect tenant.first_page == 28
  expect allocator.grow(edit owner, 1) fails NoRoomToGrow { pages: 1 }
  allocator.free(tenant)

  allocator.grow(edit owner, 4)
  expect owner.pages == 16 and not allocator.huge_page(3).is_lent
  expect counts(allocator) == (16, 0, 16)
  expect allocator.grow(edit owner, 1) fails NoRoomToGrow { pages: 1 }
  allocator.free(owner)
  expect counts(allocator) == (0, 16, 16)
}

test "later choices go by the pages as they are after growing" {
  var allocator = tiny(4)
  expect allocator.allocate(5).first_page == 0
  var run = allocator.allocate(4)
  expect run.first_page == 8
  allocator.grow(edit run, 2)
  expect allocator.allocate(2).first_page == 14
}

test "a growth counts as a change when two huge pages tie for a run" {
  var allocator = tiny(4), run = allocator.allocate(5)
  expect run.first_page == 0 and allocator.allocate(6).first_page == 8
  allocator.grow(edit run, 1)
  expect allocator.allocate(1).first_page == 6
}

test "a refused growth doesn't count as a change" {
  var allocator = tiny(4), run = allocator.allocate(6)
  expect run.first_page == 0 and allocator.allocate(6).first_page == 8
  expect allocator.grow(edit run, 3) fails NoRoomToGrow { pages: 3 }
  expect allocator.allocate(1).first_page == 14
}

test "a growth counts as a change when huge pages tie for a release" {
  var allocator = tiny(4), run = allocator.allocate(5)
  expect run.first_page == 0
  expect place(edit allocator, [6, 6]) == [8, 16]
  allocator.grow(edit run, 1)
  expect allocator.release(3) == Released { pages: 4, broken: 2 }
  expect picture(allocator) == "######__ ######.. ######__ ________"
  expect counts(allocator) == (18, 2, 12)
}

test "a borrower that grows to the top of a tail leaves it lent" {
  var allocator = tiny(2)
  _ = allocator.allocate(9)
  var tenant = allocator.allocate(1)
  allocator.grow(edit tenant, 6)
  expect picture(allocator) == "######## ########" and allocator.huge_page(1).is_lent
}

test "the largest growth is just refused" {
  var allocator = tiny(4), run = allocator.allocate(each(1, 8, 9, 32))
  expect allocator.grow(edit run, Int.max_value()) fails NoRoomToGrow { .. }
  allocator.free(run)
}

test "growing breaks up huge pages to keep a limit, until the used pages alone exceed it" {
  var allocator = tiny(2), run = allocator.allocate(3)
  _ = allocator.allocate(6)
  _ = allocator.set_limit(11)
  expect picture(allocator) == "###_____ ######.."

  expect allocator.grow(edit run, 6) fails NoRoomToGrow { pages: 6 }
  expect allocator.grow(edit run, 3) fails OverLimit { pages: 6 }
  expect run.pages == 3 and picture(allocator) == "###_____ ######.."

  allocator.grow(edit run, 2)
  expect picture(allocator) == "#####___ ######__"
  expect allocator.totals == Totals { pages: 7, broken: 2 }
}

test "with no breaking, an empty huge page goes whole to let a run grow" {
  var allocator = tiny(2), run = allocator.allocate(2)
  _ = allocator.release(6)
  allocator.free(allocator.allocate(8))
  _ = allocator.set_limit(10, may_break: false)

  allocator.grow(edit run, 1)
  expect picture(allocator) == "###_____ ________"
  expect allocator.totals == Totals { pages: 8, whole: 1 }
}

test "a growth that would mend a huge page needs room for all of it, or leave to break it again" {
  var allocator = tiny(1)
  first = allocator.allocate(2)
  var run = allocator.allocate(3)
  _ = allocator.release(3)
  allocator.free(first)
  _ = allocator.set_limit(7, may_break: false)
  expect allocator.grow(edit run, 3) fails OverLimit { pages: 6 }
  expect picture(allocator) == "..###___"

  _ = allocator.set_limit(7)
  allocator.grow(edit run, 3)
  expect picture(allocator) == "__######" and allocator.totals == Totals { pages: 2, broken: 1 }
}

test "an oversized run whose growth is over the limit still lends its tail" {
  var allocator = tiny(2)
  _ = allocator.set_limit(15)
  var owner = allocator.allocate(9)
  expect allocator.grow(edit owner, 7) fails OverLimit { pages: 16 }
  expect allocator.huge_page(1).is_lent and allocator.holds(owner)
}

expect "{NoRoomToGrow { pages: 1 }}" == "the run has no room to grow by 1 page"
