import hugepages { NoRoom }
import system { FakeLog, FakeStdout }

const readme: [u8] = embed "../README.md"
const source: [u8] = embed "growing.stet"

test "README.md shows this code" {
  (_, code) = source.cut_bytes("import ")
  expect code is some(shown) and readme.contains(shown)
}

test "the example prints what its comments say" {
  var stdout = FakeStdout.new()
  code = with Console = edit stdout, Log = FakeLog.new() { main() }
  expect code == 0
  expect stdout.out.utf8_lossy().lines() == ["5 pages at 0", "9 pages at 16"]
}

test "a buffer that moves keeps each byte, whether or not it's a whole number of pieces" {
  bytes_per_page = each(1, piece_size - 1, piece_size, piece_size + 1, 10_000)
  pages = each(1, 3)
  var allocator = Allocator(Layout { huge_pages: 1, pages_per_huge_page: 8, bytes_per_page })
  var buffer = allocator.allocate(pages)
  _ = allocator.allocate(1)
  contents = List.filled_by(pages * bytes_per_page, at => u8(1 + at % 251))
  allocator.bytes(buffer).copy_from(contents)

  enlarge(edit allocator, edit buffer, 1)
  expect buffer.first_page == pages + 1 and allocator.counts.used == pages + 2
  expect allocator.bytes(buffer) == contents + List.filled(bytes_per_page, u8(0))
}

test "a lone buffer runs out of room at about a third of the region" {
  var allocator = Allocator(Layout { huge_pages: 256, bytes_per_page: 1 })
  var buffer = allocator.allocate(1)
  while buffer.pages < 44_544 { enlarge(edit allocator, edit buffer, 1) }
  expect enlarge(edit allocator, edit buffer, 1) fails NoRoom { pages: 44_545 }
  expect (buffer.pages, buffer.first_page) == (44_544, 42_496) and allocator.holds(buffer)
}

test "a lone buffer has room in a region of three times its huge pages" {
  (needed, step) = (each(1..=12), each(1, 5, 9, 20))
  var allocator = Allocator(Layout { huge_pages: 3 * needed, pages_per_huge_page: 8 })
  var buffer = allocator.allocate(1)
  while buffer.pages < 8 * needed {
    enlarge(edit allocator, edit buffer, min(step, 8 * needed - buffer.pages))
  }

  expect allocator.counts.used == 8 * needed
}
