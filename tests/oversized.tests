import hugepages { NoRoom }
import ./helpers { drawn, picture, tiny }

test "an oversized run lends its tail to small ones" {
  var allocator = tiny(4)
  _ = allocator.allocate(19)
  expect picture(allocator) == "________ ######## ######## ###....."
  expect allocator.huge_page(3).is_lent and not allocator.huge_page(2).is_lent

  expect allocator.allocate(4).first_page == 27
  counts = allocator.counts
  expect (counts.used, counts.free, counts.released) == (23, 1, 8)
}

test "a run in a tail outlives the tail's owner" {
  var allocator = tiny(2)
  owner = allocator.allocate(11)
  tenant = allocator.allocate(2)
  allocator.free(owner)
  expect picture(allocator) == "........ ...##..."
  expect not allocator.huge_page(1).is_lent
  expect allocator.allocate(9) fails NoRoom { pages: 9 }

  allocator.free(tenant)
  expect allocator.allocate(16).first_page == 0
}

test "a tail stays lent after its tenant leaves" {
  var allocator = tiny(2)
  _ = allocator.allocate(11)
  allocator.free(allocator.allocate(5))
  expect allocator.huge_page(1).is_lent and allocator.huge_page(1).longest_run == 5
}

test "a whole number of huge pages has no tail" {
  var allocator = tiny(3)
  _ = allocator.allocate(16)
  expect not allocator.huge_page(2).is_lent
  expect allocator.allocate(1).first_page == 0
}

test "a tail wins with a shorter run, but loses a tie" {
  var allocator = drawn("...#..#. ........ ........")
  _ = allocator.allocate(13)
  _ = allocator.allocate(3)
  expect picture(allocator) == "####..#. ######## #####..."

  allocator = drawn("...#..#. ........ ........")
  _ = allocator.allocate(14)
  _ = allocator.allocate(2)
  expect picture(allocator) == "...#..#. ######## ########"
}

test "an oversized run needs empty huge pages that are adjacent" {
  var allocator = drawn("........ #....... ........ ........")
  expect allocator.allocate(17) fails NoRoom { pages: 17 }
  expect allocator.allocate(9).first_page == 16
}

test "tails that outlive their owners don't split the empty huge pages" {
  var allocator = tiny(6)
  for _ in 0..3 {
    owner = allocator.allocate(17)
    _ = allocator.allocate(7)
    allocator.free(owner)
  }

  expect picture(allocator) == "________ ........ ........ .####### .####### .#######"
  expect allocator.allocate(24).first_page == 0
}
