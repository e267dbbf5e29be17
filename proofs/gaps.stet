// The words that the proofs use for a row of entries.

part of gaps

spec fn end_of(entry: u32) -> Int { start_of(entry) + size_of(entry) }

spec fn is_in_order(entries: [u32; capacity]) -> Bool {
  every k in 0..capacity {
    every j in 0..k { entries[k] == 0 or entries[j] > entries[k] }
  }
}

spec fn lists(entries: [u32; capacity], entry: u32) -> Bool {
  entry != 0 and any k in 0..capacity { entries[k] == entry }
}

// Each entry is a gap inside the huge page, and no two of them touch.
spec fn are_gaps(entries: [u32; capacity]) -> Bool {
  every a in entries {
    if a != 0 {
      size_of(a) > 0 and end_of(a) <= max_pages and every b in entries {
        b == 0 or b == a or end_of(a) < start_of(b) or end_of(b) < start_of(a)
      }
    }
  }
}

spec fn length(entries: [u32; capacity]) -> Int {
  var count = 0
  for k in 0..capacity { count += Int(entries[k] != 0) }
  count
}
