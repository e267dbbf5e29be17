// What's known about one huge page, and the order in which huge pages are chosen. The order is
// given as a key for Buckets, and the lowest key wins.

import ./bitmap { Bitmap }
import ./gaps { Gaps }
import ./layout { Counts, Divisor, max_bytes }

pub data HugePage {
  counts: Counts,
  // The most consecutive pages that aren't used, whether they're free or released.
  longest_run: Size,
  // An oversized run ends partway through this huge page, and has lent out the rest.
  is_lent: Bool = false,
}

pub fn HugePage.is_empty(self) -> Bool { @counts.used == 0 }

pub fn HugePage.is_partly_used(self) -> Bool { 0 < @counts.used < @counts.total }

// Some of its pages are released and some aren't, so it can't be mapped as one huge page.
pub fn HugePage.is_broken(self) -> Bool { 0 < @counts.released < @counts.total }

// What the allocator keeps for a huge page, in 64 bytes, which is one cache line.
internal data State {
  gaps: Gaps = Gaps(),
  is_listed: Bool = false,  // If not, `gaps` means nothing.
  is_lent: Bool = false,
  idle: Int,  // The pages that are free or released.
  released: Pages,
  longest_run: Pages,
}

internal type Pages = Int where 0 <= it <= max_bytes

internal fn State.free(self) -> Int { @idle - @released }

// Whether its numbers could be those of a huge page of this size.
internal spec fn State.is_sound(self, size: Int) -> Bool {
  @released <= @idle <= size and @longest_run <= @idle
}

// Whether a page is in one of the gaps, for a huge page that begins at `from`.
internal spec fn State.has_in_gap(self, used: Bitmap, from: Int, page: Int) -> Bool {
  if @is_listed { @gaps.has(page - from) } else { not used.is_set(page) }
}

// Whether the gaps lie in from..to, and `longest_run` is the size of the longest.
internal spec fn State.knows_gaps(self, used: Bitmap, from: Int, to: Int) -> Bool {
  if @is_listed {
    to - from <= gaps.max_pages and @gaps.end_by(to - from) and @longest_run == @gaps.longest()
  } else {
    used.has_room(from, to, @longest_run) and not used.has_room(from, to, @longest_run + 1)
  }
}

internal fn State.to_huge_page(self, size: Pages) -> HugePage {
  var counts = Counts.all_released(size)
  counts.back(size - @released)
  counts.occupy(size - @idle)
  HugePage { counts, longest_run: @longest_run, is_lent: @is_lent }
}

// How many ranks break a tie between huge pages whose longest runs are equal.
const tie_ranks = 16

// Lent tails come after all the ordinary huge pages, since a run in one could keep it from draining
// when its owner is freed. Within each kind, the shortest longest run comes first. A broken huge
// page loses a tie, since it's slower to use, and after that the fullest wins, by eighths.
//
// Both keys are for a huge page that isn't empty, so it's broken if any of it is released.
internal inline fn State.placement_key(self, size: Divisor) -> Int {
  claim if 0 <= @idle < size.by { @can_have_key(result, size.by) }

  emptiness = size.divide(@idle * 8)
  lowest_placement_key(@longest_run, @is_lent, size.by) + 8 * Int(@released > 0) + emptiness
}

internal spec fn State.can_have_key(self, key: Int, size: Int) -> Bool {
  0 <= key - (if @is_lent { size + @longest_run } else { @longest_run }) * tie_ranks < tie_ranks
}

// Among the huge pages of one kind, a run of this many pages fits in those with at least this key.
internal inline fn lowest_placement_key(pages: Pages, is_lent: Bool, size: Pages) -> Int {
  (if is_lent { size + pages } else { pages }) * tie_ranks
}

// How many placement keys there are, for huge pages of this size.
internal fn placement_keys(pages_per_huge_page: Pages) -> Size {
  2 * pages_per_huge_page * tie_ranks
}

// Huge pages that are broken already come first, since they have nothing to lose. Then the one with
// the most free pages does, so that the fewest are broken.
internal inline fn State.release_key(self, size: Pages) -> Int {
  (if @released > 0 { 0 } else { size }) + size - @free()
}

// How many release keys there are, for huge pages of this size.
internal fn release_keys(pages_per_huge_page: Size) -> Size { 2 * pages_per_huge_page }
