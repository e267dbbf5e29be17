// The requests of a large server. Changing them changes day.stet's digest and README.md's tables.

import random

// Most runs are a few pages, and one in 500 is oversized, at up to eight huge pages of 512 pages.
pub fn run_size(edit rng: random.Rng) -> Int {
  match rng.below(500) {
    0 => rng.between(513, 4096)
    1..=24 => rng.between(17, 512)
    else => 1 + rng.below(1 + rng.below(16))
  }
}
