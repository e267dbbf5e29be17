// Moves a buffer of 256 MiB by README.md's example, and checks that the process takes little more
// memory than a limit would count.

import hugepages { Allocator, Layout }
import unix
import /demo/growing { enlarge }
import ./checks { Wrong, check }

const bytes_per_page = 4096

// For the program itself, and the allocator's records.
const spare_bytes = 16 << 20

fn main() {
  var allocator = Allocator(Layout { huge_pages: 512, bytes_per_page })
  var buffer = allocator.allocate(65_536)
  check(buffer.first_page == 196_608, "its first place")
  allocator.bytes(buffer).fill(7)

  enlarge(edit allocator, edit buffer, 1)
  check((buffer.pages, buffer.first_page) == (65_537, 130_560), "its new place")
  kept = 65_536 * bytes_per_page
  check(allocator.bytes(buffer)[..kept].all(byte => byte == 7), "it keeps its bytes")
  check(allocator.bytes(buffer)[kept..].all(byte => byte == 0), "its new page has zeros")
  counts = allocator.counts
  check((counts.used, counts.free, counts.released) == (65_537, 66_047, 130_560), "the counts")

  :ok(_, _, peak) = Process.resource_usage() else fail Wrong { what: "the peak can't be read" }
  backed = counts.backed() * bytes_per_page
  check(peak <= backed + spare_bytes, "a peak of {peak >> 20} MiB, with {backed >> 20} backed")
}
