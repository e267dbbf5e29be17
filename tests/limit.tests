// Setting a memory limit, and allocating under one.

import hugepages { Limit, LimitTooLow, NoRoom, OverLimit, Released, Summary, Totals }
import ./helpers { counts, drawn, picture, tiny }

test "allocating breaks up huge pages to keep the limit, until the used pages alone exceed it" {
  var allocator = tiny(4)
  _ = allocator.set_limit(12)
  expect allocator.allocate(3).first_page == 0
  expect allocator.allocate(6).first_page == 8
  expect picture(allocator) == "###_____ ######.. ________ ________"
  expect counts(allocator) == (9, 2, 21) and allocator.totals == Totals { pages: 5, broken: 1 }
  expect allocator.summary() == Summary { intact: 1, broken: 1, released: 2, used_in_intact: 6 }

  expect allocator.allocate(4) fails OverLimit { pages: 4 }
  expect allocator.allocate(17) fails NoRoom { pages: 17 }
  expect counts(allocator) == (9, 2, 21) and allocator.totals == Totals { pages: 5, broken: 1 }

  expect allocator.allocate(3).first_page == 3
  expect picture(allocator) == "######__ ######__ ________ ________"
  expect counts(allocator) == (12, 0, 20) and allocator.totals == Totals { pages: 7, broken: 2 }
}

test "a new tail can be released, and the totals leave out what goes when it drains" {
  var allocator = tiny(4)
  _ = allocator.set_limit(10)
  owner = allocator.allocate(9)
  expect owner.first_page == 16 and picture(allocator) == "________ ________ ######## #_______"
  tenant = allocator.allocate(1)
  expect tenant.first_page == 25

  allocator.free(owner)
  expect counts(allocator) == (1, 9, 22)
  expect allocator.summary() == Summary { broken: 1, empty_backed: 1, released: 2 }

  allocator.free(tenant)
  expect counts(allocator) == (0, 8, 24) and allocator.totals == Totals { pages: 7, broken: 1 }
}

test "setting a limit releases the excess at once, or else changes nothing" {
  var allocator = tiny(4)
  expect allocator.allocate(5).first_page == 0
  expect allocator.allocate(6).first_page == 8
  third = allocator.allocate(8)
  expect third.first_page == 16
  allocator.free(third)

  expect allocator.set_limit(10) fails LimitTooLow { lowest: 11 }
  expect allocator.set_limit(15, may_break: false) fails LimitTooLow { lowest: 16 }
  expect allocator.limit is none and counts(allocator) == (11, 13, 8)

  expect allocator.set_limit(15) == Released { pages: 11, whole: 1, broken: 1 }
  expect allocator.totals == Totals { pages: 11, whole: 1, broken: 1 }
  expect counts(allocator) == (11, 2, 19)

  expect allocator.set_limit(10) fails LimitTooLow { lowest: 11 }
  expect allocator.limit == Limit { pages: 15 }
}

test "with no breaking, an empty huge page goes whole to make room for a page" {
  var allocator = tiny(4)
  expect allocator.allocate(2).first_page == 0
  _ = allocator.release(6)
  full = allocator.allocate(8)
  expect full.first_page == 8
  allocator.free(full)
  expect allocator.set_limit(10, may_break: false) == Released {}

  expect allocator.allocate(1).first_page == 2
  expect counts(allocator) == (3, 0, 29) and allocator.totals == Totals { pages: 8, whole: 1 }
}

test "with no breaking, a huge page is opened only if all of it is within the limit" {
  var allocator = tiny(4)
  _ = allocator.set_limit(12, may_break: false)
  expect allocator.allocate(3).first_page == 0
  expect allocator.allocate(6) fails OverLimit { pages: 6 }
  expect allocator.allocate(5).first_page == 3
  expect allocator.allocate(1) fails OverLimit { pages: 1 }

  allocator.remove_limit()
  expect allocator.allocate(1).first_page == 8
  expect counts(allocator) == (9, 7, 16) and allocator.totals == Totals {}
}

test "with no breaking, a huge page that's broken already gives its free pages" {
  var allocator = tiny(4)
  expect allocator.allocate(1).first_page == 0
  second = allocator.allocate(4)
  expect second.first_page == 1
  _ = allocator.release(3)
  allocator.free(second)
  _ = allocator.set_limit(9, may_break: false)

  expect allocator.allocate(8).first_page == 8
  expect counts(allocator) == (9, 0, 23) and allocator.totals == Totals { pages: 4 }
}

test "a run that would mend a huge page needs room for all of it, or leave to break it again" {
  var allocator = tiny(4)
  first = allocator.allocate(2)
  expect first.first_page == 0 and allocator.allocate(3).first_page == 2
  _ = allocator.release(3)
  allocator.free(first)
  _ = allocator.set_limit(7, may_break: false)
  expect allocator.allocate(3) fails OverLimit { pages: 3 }
  expect picture(allocator) == "..###___ ________ ________ ________"

  _ = allocator.set_limit(7)
  expect allocator.allocate(3).first_page == 5
  expect picture(allocator) == "__###### ________ ________ ________"
  expect counts(allocator) == (6, 0, 26) and allocator.totals == Totals { pages: 2, broken: 1 }
}

test "a request that's over the limit in its chosen place isn't tried in another" {
  var allocator = tiny(4)
  expect allocator.allocate(5).first_page == 0
  _ = allocator.release(3)
  expect allocator.allocate(4).first_page == 8
  _ = allocator.set_limit(13, may_break: false)
  expect allocator.allocate(3) fails OverLimit { pages: 3 }
  expect picture(allocator) == "#####___ ####.... ________ ________"

  expect allocator.allocate(4).first_page == 12
  expect counts(allocator) == (13, 0, 19) and allocator.totals == Totals {}
}

test "the caller's own release may break what the limit may not, and isn't in the totals" {
  var allocator = drawn("###.....")
  _ = allocator.set_limit(8, may_break: false)
  expect allocator.release(1) == Released { pages: 5, broken: 1 }
  expect allocator.totals == Totals {} and allocator.limit == Limit { pages: 8, may_break: false }
}

test "raising or removing a limit backs nothing, and keeps the totals" {
  var allocator = drawn("###..... ........")
  _ = allocator.set_limit(3)
  expect allocator.set_limit(16) == Released {}
  allocator.remove_limit()
  expect allocator.limit is none and picture(allocator) == "###_____ ________"
  expect allocator.totals == Totals { pages: 13, whole: 1, broken: 1 }
}

test "a limit can be 0, or far more than the region has" {
  var allocator = drawn("........")
  expect allocator.set_limit(0) == Released { pages: 8, whole: 1 }
  expect allocator.allocate(1) fails OverLimit { pages: 1 }
  expect allocator.allocate(Int.max_value()) fails NoRoom { .. }

  expect allocator.set_limit(Int.max_value()) == Released {}
  expect allocator.allocate(8).first_page == 0
}

expect "{OverLimit { pages: 1 }}" == "a run of 1 page would go over the memory limit"
expect "{LimitTooLow { lowest: 11 }}" == "the memory limit can't be below 11 pages"
