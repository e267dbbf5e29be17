// A run's bytes, and what becomes of them once its pages are free or released.

import hugepages { Allocator, Layout, Released }
import ./helpers { counts, tiny }

test "neighboring runs have their own bytes" {
  var allocator = tiny(2)
  owner = allocator.allocate(9)
  tenant = allocator.allocate(2)
  expect allocator.bytes(tenant) == [0, 0, 0, 0]

  allocator.bytes(owner).fill(7)
  allocator.bytes(tenant).copy_from("tail")
  expect allocator.bytes(owner) == List.filled(18, u8(7))

  allocator.free(owner)
  expect allocator.bytes(tenant) == "tail".bytes
}

test "a free page keeps its bytes, and breaking up its huge page clears them" {
  var allocator = tiny(4)
  first = allocator.allocate(6)
  expect first.first_page == 0
  allocator.bytes(first).fill(9)
  allocator.free(first)

  kept = allocator.allocate(1)
  expect kept.first_page == 0 and allocator.bytes(kept) == [9, 9]
  expect allocator.release(7) == Released { pages: 7, broken: 1 }
  expect allocator.huge_page(0).is_broken()

  rest = allocator.allocate(7)
  expect rest.first_page == 1 and allocator.bytes(rest).all(byte => byte == 0)
  expect counts(allocator) == (8, 0, 24)
}

test "a release clears what a run wrote after it grew in a lent tail" {
  var allocator = tiny(4)
  owner = allocator.allocate(9)
  var tenant = allocator.allocate(3)
  expect (owner.first_page, tenant.first_page) == (16, 25)
  allocator.grow(edit tenant, 2)
  allocator.bytes(owner).fill(9)
  allocator.bytes(tenant).fill(9)
  allocator.free(owner)
  allocator.free(tenant)
  expect allocator.release(16) == Released { pages: 16, whole: 2 }

  next = allocator.allocate(16)
  expect next.first_page == 16 and allocator.bytes(next).all(byte => byte == 0)
}

test "a broken huge page's free pages keep their bytes until it drains" {
  var allocator = tiny(4)
  first = allocator.allocate(2)
  _ = allocator.release(6)
  second = allocator.allocate(3)
  expect (first.first_page, second.first_page) == (0, 2)
  allocator.bytes(first).fill(9)
  allocator.bytes(second).fill(9)
  allocator.free(second)

  third = allocator.allocate(1)
  expect third.first_page == 2 and allocator.bytes(third) == [9, 9]
  allocator.free(third)
  allocator.free(first)
  expect counts(allocator) == (0, 0, 32)

  whole = allocator.allocate(8)
  expect whole.first_page == 0 and allocator.bytes(whole).all(byte => byte == 0)
}

test "a free page keeps its bytes, and a released one loses them" {
  var allocator = tiny(1)
  first = allocator.allocate(1)
  allocator.bytes(first).fill(7)
  allocator.free(first)

  second = allocator.allocate(1)
  expect allocator.bytes(second) == [7, 7]
  allocator.free(second)

  _ = allocator.release(1)
  third = allocator.allocate(1)
  expect allocator.bytes(third) == [0, 0]
}

test "a release finds a single byte anywhere in a gap, and spares the runs on both sides" {
  var allocator = Allocator(Layout { huge_pages: 1, pages_per_huge_page: 5, bytes_per_page: 1000 })
  below = allocator.allocate(1)
  middle = allocator.allocate(3)
  above = allocator.allocate(1)
  allocator.bytes(below).fill(1)
  allocator.bytes(above).fill(2)
  allocator.bytes(middle)[each(0, 255, 256, 2815, 2816, 2999)] = 128
  allocator.free(middle)

  expect allocator.release(1).pages == 3
  again = allocator.allocate(3)
  expect allocator.bytes(again).all(byte => byte == 0)
  expect allocator.bytes(below).all(byte => byte == 1)
    and allocator.bytes(above).all(byte => byte == 2)
}

type PageBytes = Int where 1 <= it <= 4096

test "no byte survives the release of a whole huge page" (bytes_per_page: PageBytes, at: u16) {
  var allocator = Allocator(Layout { huge_pages: 2, pages_per_huge_page: 4, bytes_per_page })
  span = allocator.allocate(7)
  allocator.bytes(span)[at % (7 * bytes_per_page)] = 128

  // If the tail is broken, then it's `free` that releases it.
  _ = allocator.release(1, max_broken: each(0, 1))
  allocator.free(span)
  _ = allocator.release(8)
  again = allocator.allocate(8)
  expect allocator.bytes(again).all(byte => byte == 0)
}
