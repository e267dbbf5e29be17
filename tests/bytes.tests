import sim
import tasks
import ./helpers { tiny }

test "neighboring runs have their own bytes" {
  var allocator = tiny(2)
  owner = allocator.allocate(9)
  tenant = allocator.allocate(2)
  expect allocator.bytes(tenant) == [0, 0, 0, 0]

  allocator.bytes(owner).fill(7)
  allocator.bytes(tenant).copy_from("tail")
  expect allocator.bytes(owner) == List.filled(18, u8(7))

  allocator.free(owner)
  expect allocator.bytes(tenant) == "tail".bytes
}

test "asking for the bytes of a span that isn't held is a panic" {
  // These are part of a run, the end of one, two runs at once, a freed run, and pages never used.
  // All lie inside the region, so only the check of the span can refuse them.
  (first, pages) = each((0, 2), (1, 2), (0, 5), (5, 1), (8, 8))
  is_write = each(false, true)
  sim.allow_panics(1)
  expect tasks.isolated(() => {
    var mine = tiny(2), other = tiny(2)
    _ = mine.allocate(3)
    _ = mine.allocate(2)
    mine.free(mine.allocate(1))

    if first > 0 { _ = other.allocate(first) }
    stray = other.allocate(pages)
    if is_write { mine.bytes(stray).fill(7) } else { _ = mine.bytes(stray)[0] }
  }) fails tasks.StopReport { reason: :panic, .. }
}
