// The summary's count of each kind of huge page.

import hugepages { Summary }
import ./helpers { drawn, picture, tiny }

expect tiny(4).summary() == Summary { released: 4 }

test "full and partly used huge pages are both intact" {
  allocator = drawn("######## ##..#... ........")
  expect allocator.summary() == Summary { intact: 2, empty_backed: 1, used_in_intact: 11 }
}

test "the summary follows a huge page as it's broken, mended, broken again and drained" {
  var allocator = tiny(1)
  first = allocator.allocate(5)
  _ = allocator.release(1)
  expect allocator.summary() == Summary { broken: 1 }

  second = allocator.allocate(3)
  expect allocator.summary() == Summary { intact: 1, used_in_intact: 8 }

  allocator.free(first)
  expect allocator.summary() == Summary { intact: 1, used_in_intact: 3 }

  _ = allocator.release(1)
  expect picture(allocator) == "_____###"
  allocator.free(second)
  expect allocator.summary() == Summary { released: 1 }
}
