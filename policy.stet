// What's known about one huge page, and the order in which huge pages are chosen. The order is
// given as a key for Buckets, and the lowest key wins.

import ./layout { Counts, max_pages }

pub data HugePage {
  counts: Counts,
  // The most consecutive pages that aren't used, whether they're free or released.
  longest_run: Size,
}

pub fn HugePage.is_empty(self) -> Bool { @counts.used == 0 }

pub fn HugePage.is_partly_used(self) -> Bool { 0 < @counts.used < @counts.total }

// How many ranks break a tie between huge pages whose longest runs are equal.
const tie_ranks = 8

// The shortest longest run comes first, and then the fullest huge page, to the nearest eighth.
internal fn HugePage.placement_key(self) -> Size {
  require @is_partly_used(), @counts.total <= max_pages, @longest_run <= max_pages

  emptiness = (@counts.total - @counts.used) * 8 / @counts.total
  lowest_placement_key(@longest_run) + emptiness
}

// The huge pages where a run of this many pages fits are those with at least this key.
internal fn lowest_placement_key(pages: Size) -> Size {
  require pages <= max_pages

  pages * tie_ranks
}
