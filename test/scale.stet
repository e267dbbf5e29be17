// Makes every kind of choice a quarter of a million times or more, among a million huge pages. That
// takes seconds. If any of them scanned the huge pages it would take hours, so the deadline is
// loose enough for a slow machine.

import hugepages { Allocator, Layout, Released, Span }
import ./checks { Wrong, check }

const huge_pages = 1 << 20
const size = 256
const time_limit = 120s

fn check_by(deadline: MonotonicTime, is_right: Bool, what: Str) {
  check(is_right, what)
  if Clock.monotonic() > deadline { fail Wrong { what: "out of time at: {what}" } }
}

fn main() {
  deadline = Clock.monotonic() + time_limit
  var allocator = Allocator(Layout { huge_pages, pages_per_huge_page: size, bytes_per_page: 1 })

  // The lower half is left with gaps of 56 pages, which none of the next runs fit.
  var kept = List<Span>()
  for index in 0..huge_pages / 2 {
    span = allocator.allocate(200)
    check_by(deadline, span.first_page == index * size, "a small run opens the next huge page")
    kept.push(span)
  }

  var owners = List<Span>()
  for _ in 0..huge_pages / 4 {
    owner = allocator.allocate(size + 100)
    tenant = allocator.allocate(150)
    check_by(deadline, tenant.first_page == owner.first_page + owner.pages, "a tail is lent")
    owners.push(owner)
    kept.push(tenant)
  }

  // Now every other huge page in the upper half is empty, so no two of them are adjacent.
  for owner in take owners {
    allocator.free(owner)
    refused = {
      _ = allocator.allocate(size + 1)
      false
    } catch _ {
      true
    }

    check_by(deadline, refused, "an oversized run is refused")
  }

  for _ in 0..huge_pages / 4 {
    released = allocator.release(1)
    check_by(deadline, released == Released { pages: size, whole: 1 }, "empty ones go first")
  }

  for _ in 0..huge_pages / 4 {
    released = allocator.release(1)
    check_by(deadline, released == Released { pages: 106, broken: 1 }, "the emptiest is broken")
  }

  for span in take kept { allocator.free(span) }
  total = allocator.counts.total
  check_by(deadline, allocator.release(total).broken == 0, "a drained region is released whole")
  check_by(deadline, allocator.counts.released == total, "every page comes back")

  everything = allocator.allocate(total)
  check_by(deadline, allocator.bytes(everything).size == total, "one run can take the region")
}
