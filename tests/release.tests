import hugepages { Released }
import ./helpers { drawn, picture, tiny }

test "empty huge pages are released whole, from the highest down" {
  var allocator = drawn("........ #....... ........ ........")
  expect allocator.release(0) == Released {}
  expect allocator.release(9) == Released { pages: 16, whole: 2 }
  expect picture(allocator) == "........ #....... ________ ________"
  counts = allocator.counts
  expect (counts.used, counts.free, counts.released) == (1, 15, 16)
}

test "a region that's all released has no more to give" {
  var allocator = tiny(2)
  expect allocator.release(100) == Released {}
}

test "a free page keeps its bytes, and a released one loses them" {
  var allocator = tiny(1)
  first = allocator.allocate(1)
  allocator.bytes(first).fill(7)
  allocator.free(first)

  second = allocator.allocate(1)
  expect allocator.bytes(second) == [7, 7]
  allocator.free(second)

  _ = allocator.release(1)
  third = allocator.allocate(1)
  expect allocator.bytes(third) == [0, 0]
}

test "an empty huge page that still has its memory is opened before a released one" {
  var allocator = tiny(4)
  low = allocator.allocate(16)
  high = allocator.allocate(16)
  allocator.free(low)
  _ = allocator.release(16)
  allocator.free(high)
  expect picture(allocator) == "________ ________ ........ ........"
  expect allocator.allocate(each(1, 16)).first_page == 16
}

test "an oversized run can join released huge pages with ones that aren't" {
  var allocator = drawn("........ ........ ........")
  _ = allocator.release(16)
  _ = allocator.allocate(10)
  expect picture(allocator) == "######## ##...... ________"
}
