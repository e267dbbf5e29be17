// Which pages a release gives back, and what becomes of a huge page that it breaks up.

import hugepages { Released }
import ./helpers { counts, drawn, picture, place, tiny }

test "empty huge pages are released whole, from the highest down" {
  var allocator = drawn("........ #....... ........ ........")
  expect allocator.release(0) == Released {}
  expect allocator.release(9) == Released { pages: 16, whole: 2 }
  expect picture(allocator) == "........ #....... ________ ________"
  expect counts(allocator) == (1, 15, 16)
}

test "a region that's all released has no more to give" {
  var allocator = tiny(2)
  expect allocator.release(100) == Released {}
}

test "an empty huge page that still has its memory is opened before a released one" {
  var allocator = tiny(6)
  high = allocator.allocate(16)
  middle = allocator.allocate(16)
  allocator.free(high)
  _ = allocator.release(16)
  allocator.free(middle)
  expect picture(allocator) == "________ ________ ........ ........ ________ ________"
  expect allocator.allocate(each(1, 16)).first_page == 16
}

test "an oversized run can join released huge pages with ones that aren't" {
  var allocator = drawn("........ ........ ........")
  _ = allocator.release(8)
  _ = allocator.allocate(17)
  expect picture(allocator) == "######## ######## #......."
}

test "nothing is broken up while an empty huge page is left" {
  var allocator = drawn("#....... ........ ........")
  expect allocator.release(16) == Released { pages: 16, whole: 2 }
  expect picture(allocator) == "#....... ________ ________"

  allocator = drawn("#....... ........ ........")
  expect allocator.release(17) == Released { pages: 23, whole: 2, broken: 1 }
  expect picture(allocator) == "#_______ ________ ________"
}

test "the huge pages with the most free pages are broken, wherever those pages lie" {
  var allocator = drawn("####.... .#..#.#. ######## ..#..#..")
  expect allocator.release(11) == Released { pages: 11, broken: 2 }
  expect picture(allocator) == "####.... _#__#_#_ ######## __#__#__"
}

test "a limit on breaking is kept, even if the release then falls short" {
  var allocator = drawn("##...... #....... ........")
  expect allocator.release(99, max_broken: 0) == Released { pages: 8, whole: 1 }
  expect allocator.release(99, max_broken: 1) == Released { pages: 7, broken: 1 }
  expect picture(allocator) == "##...... #_______ ________"
}

test "with no limit given, a release breaks up as many huge pages as it needs" {
  var allocator = tiny(5000)
  for _ in 0..5000 { _ = allocator.allocate(7) }
  expect allocator.release(Size.largest()) == Released { pages: 5000, broken: 5000 }
}

test "a huge page that's broken already gives its free pages before another is broken" {
  var allocator = tiny(2)
  _ = allocator.allocate(5)
  brief = allocator.allocate(2)
  _ = allocator.release(1)
  _ = allocator.allocate(2)
  allocator.free(brief)
  expect picture(allocator) == "#####.._ ##......"
  expect allocator.release(2, max_broken: each(0, 1)) == Released { pages: 2 }
  expect picture(allocator) == "#####___ ##......"
}

test "of two broken huge pages, the one with more free pages gives them first" {
  var allocator = tiny(4)
  expect allocator.allocate(2).first_page == 0
  longer = allocator.allocate(5)
  expect allocator.allocate(5).first_page == 8
  shorter = allocator.allocate(2)
  expect (longer.first_page, shorter.first_page) == (2, 13)
  expect allocator.release(2) == Released { pages: 2, broken: 2 }

  allocator.free(longer)
  allocator.free(shorter)
  expect allocator.release(1, max_broken: 0) == Released { pages: 5 }
  expect counts(allocator) == (7, 2, 23)
}

test "a broken huge page is filled before an empty one is opened, and can become whole again" {
  var allocator = tiny(2)
  _ = allocator.allocate(3)
  _ = allocator.release(1)
  _ = allocator.allocate(2)
  expect picture(allocator) == "#####___ ________" and allocator.huge_page(0).is_broken()
  _ = allocator.allocate(3)
  expect not allocator.huge_page(0).is_broken()
}

test "a broken huge page loses a tie" {
  var allocator = drawn("..#..#.. ######..")
  _ = allocator.release(1)
  _ = allocator.allocate(2)
  expect picture(allocator) == "__#__#__ ########"
}

test "a broken huge page that drains is released, and is whole when it's next opened" {
  var allocator = tiny(1)
  span = allocator.allocate(3)
  _ = allocator.release(1)
  allocator.free(span)
  expect picture(allocator) == "________"
  _ = allocator.allocate(1)
  expect picture(allocator) == "#......."
}

test "breaking up a lent tail counts its pages once, and spares its owner and its tenant" {
  var allocator = tiny(2)
  owner = allocator.allocate(11)
  tenant = allocator.allocate(2)
  allocator.bytes(owner).fill(1)
  allocator.bytes(tenant).fill(2)
  expect allocator.release(99) == Released { pages: 3, broken: 1 }
  expect allocator.bytes(owner).all(byte => byte == 1) and allocator.bytes(tenant) == [2, 2, 2, 2]

  allocator.free(owner)
  expect picture(allocator) == "........ ...##___"
  expect counts(allocator) == (2, 11, 3)
}

test "a broken huge page loses a tie even if it's as full, and was the last to change" {
  var allocator = tiny(2)
  _ = allocator.allocate(5)
  brief = allocator.allocate(2)
  _ = allocator.release(1)
  _ = allocator.allocate(5)
  allocator.free(brief)
  expect picture(allocator) == "#####.._ #####..."
  expect allocator.allocate(3).first_page == 13
}
