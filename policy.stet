// What's known about one huge page, and the order in which huge pages are chosen. The order is
// given as a key for Buckets, and the lowest key wins.

import ./layout { Counts, max_bytes }

pub data HugePage {
  counts: Counts,
  // The most consecutive pages that aren't used, whether they're free or released.
  longest_run: Size,
  // An oversized run ends partway through this huge page, and has lent out the rest.
  is_lent: Bool = false,
}

pub fn HugePage.is_empty(self) -> Bool { @counts.used == 0 }

pub fn HugePage.is_partly_used(self) -> Bool { 0 < @counts.used < @counts.total }

// Some of its pages are released and some aren't, so it can't be mapped as one huge page.
pub fn HugePage.is_broken(self) -> Bool { 0 < @counts.released < @counts.total }

internal fn HugePage.is_releasable(self) -> Bool { @counts.used > 0 and @counts.free > 0 }

// How many ranks break a tie between huge pages whose longest runs are equal.
const tie_ranks = 32

// The shortest longest run comes first. A broken huge page loses a tie, since it's slower to use.
// Next a lent tail does, since a run there could keep it from draining when its owner is freed.
// After that the fullest huge page wins, by eighths.
internal fn HugePage.placement_key(self) -> Size {
  require @is_partly_used(), @counts.total <= max_bytes, @longest_run <= max_bytes

  emptiness = (@counts.total - @counts.used) * 8 / @counts.total
  lowest_placement_key(@longest_run) + 16 * Int(@is_broken()) + 8 * Int(@is_lent) + emptiness
}

// The huge pages where a run of this many pages fits are those with at least this key.
internal fn lowest_placement_key(pages: Size) -> Size {
  require pages <= max_bytes

  pages * tie_ranks
}

// Huge pages that are broken already come first, since they have nothing to lose. Then the one with
// the most free pages does, so that the fewest are broken.
internal fn HugePage.release_key(self) -> Size {
  require @is_releasable(), @counts.total <= max_bytes

  (if @is_broken() { 0 } else { @counts.total }) + @counts.total - @counts.free
}

// How many release keys there are, for huge pages of this size.
internal fn release_keys(pages_per_huge_page: Size) -> Size { 2 * pages_per_huge_page }

// These laws say what the keys mean. That Buckets then finds the lowest key is only tested.

pub proof fn a_search_sees_exactly_those_that_fit(huge_page: HugePage, pages: Size) {
  require huge_page.is_partly_used(), huge_page.counts.total <= max_bytes
  require huge_page.longest_run <= max_bytes, pages <= max_bytes
  claim (huge_page.placement_key() >= lowest_placement_key(pages))
    == (huge_page.longest_run >= pages)
}

pub proof fn a_shorter_run_is_filled_first(a: HugePage, b: HugePage) {
  require a.is_partly_used(), a.counts.total <= max_bytes, a.longest_run <= max_bytes
  require b.is_partly_used(), b.counts.total <= max_bytes, b.longest_run <= max_bytes
  claim if a.longest_run < b.longest_run { a.placement_key() < b.placement_key() }
}

pub proof fn the_cheapest_break_comes_first(a: HugePage, b: HugePage) {
  require a.is_releasable(), b.is_releasable(), a.counts.total == b.counts.total <= max_bytes
  claim if a.is_broken() and not b.is_broken() { a.release_key() < b.release_key() }
  claim if a.is_broken() == b.is_broken() and a.counts.free > b.counts.free {
    a.release_key() < b.release_key()
  }
}
