import ./helpers { tiny }

test "neighboring runs have their own bytes" {
  var allocator = tiny(2)
  owner = allocator.allocate(9)
  tenant = allocator.allocate(2)
  expect allocator.bytes(tenant) == [0, 0, 0, 0]

  allocator.bytes(owner).fill(7)
  allocator.bytes(tenant).copy_from("tail")
  expect allocator.bytes(owner) == List.filled(18, u8(7))

  allocator.free(owner)
  expect allocator.bytes(tenant) == "tail".bytes
}
