// Runs that are larger than a huge page, and the tails that they lend.

import hugepages { Allocator, Layout, NoRoom, Released }
import ./helpers { counts, drawn, picture, place, tiny }

test "an oversized run lends its tail to small ones" {
  var allocator = tiny(4)
  _ = allocator.allocate(19)
  expect picture(allocator) == "________ ######## ######## ###....."
  expect allocator.huge_page(3).is_lent and not allocator.huge_page(2).is_lent

  expect allocator.allocate(4).first_page == 27
  expect counts(allocator) == (23, 1, 8)
}

test "a run in a tail outlives the tail's owner" {
  var allocator = tiny(2)
  owner = allocator.allocate(11)
  tenant = allocator.allocate(2)
  allocator.free(owner)
  expect picture(allocator) == "........ ...##..."
  expect not allocator.huge_page(1).is_lent
  expect allocator.allocate(9) fails NoRoom { pages: 9 }

  allocator.free(tenant)
  expect allocator.allocate(16).first_page == 0
}

test "a tail stays lent after its tenant leaves" {
  var allocator = tiny(2)
  _ = allocator.allocate(11)
  allocator.free(allocator.allocate(5))
  expect allocator.huge_page(1).is_lent and allocator.huge_page(1).longest_run == 5
}

test "a whole number of huge pages has no tail" {
  var allocator = tiny(3)
  _ = allocator.allocate(16)
  expect not allocator.huge_page(2).is_lent
  expect allocator.allocate(1).first_page == 0
}

test "huge pages of one page have no tails, and are released whole" {
  var allocator = Allocator(Layout { huge_pages: 4, pages_per_huge_page: 1 })
  expect allocator.allocate(1).first_page == 0
  pair = allocator.allocate(2)
  expect pair.first_page == 2
  for index in 0..4 { expect not allocator.huge_page(index).is_lent }
  expect allocator.allocate(2) fails NoRoom { pages: 2 }

  allocator.free(pair)
  expect allocator.release(1) == Released { pages: 1, whole: 1 }
  expect picture(allocator) == "# _ . _"
  expect allocator.allocate(1).first_page == 2
  expect counts(allocator) == (2, 0, 2)
}

test "a tail loses to an ordinary huge page, in a tie and with a shorter run" {
  var allocator = drawn("...#..#. ........ ........")
  _ = allocator.allocate(13)
  _ = allocator.allocate(3)
  expect picture(allocator) == "####..#. ######## #####..."

  allocator = drawn("...#..#. ........ ........")
  _ = allocator.allocate(14)
  _ = allocator.allocate(2)
  expect picture(allocator) == "...####. ######## ######.."
}

test "a tail is borrowed when no ordinary huge page fits, and before an empty one is opened" {
  var allocator = tiny(4)
  expect place(edit allocator, [2, 13, 3]) == [0, 16, 2]
  expect counts(allocator) == (18, 6, 8)

  expect place(edit allocator, [3, 3]) == [5, 29]
  expect allocator.huge_page(1).is_empty()
  expect place(edit allocator, [1]) == [8]
  expect counts(allocator) == (25, 7, 0)
}

test "among tails, the shortest that fits wins" {
  var allocator = tiny(6)
  expect place(edit allocator, [10, 13, 2, 2]) == [32, 16, 29, 42]
  expect counts(allocator) == (27, 5, 16)
}

test "a broken tail loses a tie with an intact one, but wins with a shorter run" {
  var allocator = tiny(4)
  _ = allocator.allocate(12)
  expect allocator.release(4) == Released { pages: 4, broken: 1 }
  (owner, tenant_at) = each((12, 12), (11, 28))
  expect place(edit allocator, [owner, 1]) == [0, tenant_at]
}

test "a tail is an ordinary huge page as soon as its owner is freed" {
  var allocator = tiny(4)
  owner = allocator.allocate(9)
  expect owner.first_page == 16
  expect place(edit allocator, [5, 3, 1]) == [25, 0, 3]
  allocator.free(owner)
  expect place(edit allocator, [2]) == [30]
  expect counts(allocator) == (11, 13, 8)
}

test "a broken huge page is filled before an intact tail" {
  var allocator = tiny(4)
  expect place(edit allocator, [2]) == [0]
  expect allocator.release(6) == Released { pages: 6, broken: 1 }
  expect allocator.huge_page(0).is_broken()
  expect place(edit allocator, [13, 3]) == [16, 2]
  expect counts(allocator) == (18, 3, 11)
}

test "an oversized run needs empty huge pages that are adjacent" {
  var allocator = drawn("........ #....... ........ ........")
  expect allocator.allocate(17) fails NoRoom { pages: 17 }
  expect allocator.allocate(9).first_page == 16
}

test "tails that outlive their owners don't split the empty huge pages" {
  var allocator = tiny(6)
  for _ in 0..3 {
    owner = allocator.allocate(17)
    _ = allocator.allocate(7)
    allocator.free(owner)
  }

  expect picture(allocator) == "________ ........ ........ .####### .####### .#######"
  expect allocator.allocate(24).first_page == 0
}
