import hugepages { Released }
import sim
import tasks
import ./helpers { counts, tiny }

test "neighboring runs have their own bytes" {
  var allocator = tiny(2)
  owner = allocator.allocate(9)
  tenant = allocator.allocate(2)
  expect allocator.bytes(tenant) == [0, 0, 0, 0]

  allocator.bytes(owner).fill(7)
  allocator.bytes(tenant).copy_from("tail")
  expect allocator.bytes(owner) == List.filled(18, u8(7))

  allocator.free(owner)
  expect allocator.bytes(tenant) == "tail".bytes
}

test "a free page keeps its bytes, and breaking up its huge page clears them" {
  var allocator = tiny(4)
  first = allocator.allocate(6)
  expect first.first_page == 0
  allocator.bytes(first).fill(9)
  allocator.free(first)

  kept = allocator.allocate(1)
  expect kept.first_page == 0 and allocator.bytes(kept) == [9, 9]
  expect allocator.release(7) == Released { pages: 7, broken: 1 }
  expect allocator.huge_page(0).is_broken()

  rest = allocator.allocate(7)
  expect rest.first_page == 1 and allocator.bytes(rest).all(byte => byte == 0)
  expect counts(allocator) == (8, 0, 24)
}

test "a release clears what a run wrote after it grew in a lent tail" {
  var allocator = tiny(4)
  owner = allocator.allocate(9)
  var tenant = allocator.allocate(3)
  expect (owner.first_page, tenant.first_page) == (16, 25)
  allocator.grow(edit tenant, 2)
  allocator.bytes(owner).fill(9)
  allocator.bytes(tenant).fill(9)
  allocator.free(owner)
  allocator.free(tenant)
  expect allocator.release(16) == Released { pages: 16, whole: 2 }

  next = allocator.allocate(16)
  expect next.first_page == 16 and allocator.bytes(next).all(byte => byte == 0)
}

test "a broken huge page's free pages keep their bytes until it drains" {
  var allocator = tiny(4)
  first = allocator.allocate(2)
  _ = allocator.release(6)
  second = allocator.allocate(3)
  expect (first.first_page, second.first_page) == (0, 2)
  allocator.bytes(first).fill(9)
  allocator.bytes(second).fill(9)
  allocator.free(second)

  third = allocator.allocate(1)
  expect third.first_page == 2 and allocator.bytes(third) == [9, 9]
  allocator.free(third)
  allocator.free(first)
  expect counts(allocator) == (0, 0, 32)

  whole = allocator.allocate(8)
  expect whole.first_page == 0 and allocator.bytes(whole).all(byte => byte == 0)
}

test "asking for the bytes of a span that isn't held is a panic" {
  // These are part of a run, the end of one, two runs at once, a freed run, and pages never used.
  // All lie inside the region, so only the check of the span can refuse them.
  (first, pages) = each((0, 2), (1, 2), (0, 5), (5, 1), (8, 8))
  is_write = each(false, true)
  sim.allow_panics(1)
  expect tasks.isolated(() => {
    var mine = tiny(2), other = tiny(2)
    _ = mine.allocate(3)
    _ = mine.allocate(2)
    mine.free(mine.allocate(1))

    if first > 0 { _ = other.allocate(first) }
    stray = other.allocate(pages)
    if is_write { mine.bytes(stray).fill(7) } else { _ = mine.bytes(stray)[0] }
  }) fails tasks.StopReport { reason: :panic, .. }
}
