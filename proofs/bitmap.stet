// Ties the tricks on one word to the bits that they stand for.

part of bitmap

proof fn ones_below_grow(bits: u64, k: Int) {
  require 0 < k < 64
  claim (bits & (all_ones >> (63 - k))).count_ones()
    == (bits & (all_ones >> (64 - k))).count_ones() + Int(has_bit(bits, k))
}

// `bits` has those of a word's set bits that lie in from..to. This counts them up to bit `k`.
proof fn ones_are_counted(bitmap: Bitmap, word: Int, bits: u64, from: Int, to: Int, k: Int) {
  require 0 <= k < 64, from < to, word * 64 < to
  require every j in 0..64 {
    has_bit(bits, j) == (from <= word * 64 + j < to and bitmap.is_set(word * 64 + j))
  }

  decreases k
  claim bitmap.count(from, min(word * 64 + k + 1, to))
    == bitmap.count(from, word * 64) + (bits & (all_ones >> (63 - k))).count_ones()

  if k > 0 {
    ones_are_counted(bitmap, word, bits, from, to, k - 1)
    ones_below_grow(bits, k)
  }
}
