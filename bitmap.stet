// A row of bits that's searched and changed a word at a time. Every range is from..to, and leaves
// out `to`.

const all_ones: u64 = 0xffff_ffff_ffff_ffff

pub type Bitmap { words: List<u64> }

// Consecutive bits that are all clear.
pub data Gap { start: Size, size: Size }

// Every bit starts clear.
pub fn Bitmap.new(size: Size) -> Bitmap { Bitmap { words: List.filled(size.ceil_div(64), u64(0)) } }

pub fn Bitmap.has(self, at: Size) -> Bool { (@words[at >> 6] & bit(at)) != 0 }

pub fn Bitmap.set_range(edit self, from: Size, to: Size) {
  require from < to

  for word in (from >> 6)..=((to - 1) >> 6) { @words[word] |= mask(word, from, to) }
}

// Returns how many of the bits had been set.
pub fn Bitmap.clear_range(edit self, from: Size, to: Size) -> Size {
  require from < to

  var cleared: Size = 0
  for word in (from >> 6)..=((to - 1) >> 6) {
    bits = @words[word] & mask(word, from, to)
    cleared += bits.count_ones()
    @words[word] ^= bits
  }

  cleared
}

// Returns the first set bit in the range, or `to` if there's none.
pub inline fn Bitmap.next_set(self, from: Size, to: Size) -> Size { @next_unlike(0, from, to) }

// Returns the first gap in the range, cut to fit the range.
pub inline fn Bitmap.next_gap(self, from: Size, to: Size) -> Gap? {
  start = @next_unlike(all_ones, from, to)
  if start == to { none } else { Gap { start, size: @next_set(start, to) - start } }
}

// Returns the position after the last set bit in the range, or `from` if there's none.
pub fn Bitmap.after_last_set(self, from: Size, to: Size) -> Size {
  if from >= to { return from }
  var word = (to - 1) >> 6
  var bits = @words[word] & bits_up_to(to - 1)
  while bits == 0 {
    if word <= from >> 6 { return from }
    word -= 1
    bits = @words[word]
  }

  max(word * 64 + bits.bit_width(), from)
}

// Returns the shortest gap in the range that has at least `size` bits, and the first if several do.
pub fn Bitmap.tightest_gap(self, from: Size, to: Size, size: Size) -> Gap? {
  var best: Gap? = none, at = from
  while @next_gap(at, to) is some(gap) {
    if gap.size == size { return gap }
    if gap.size > size and not (best is some(other) and other.size <= gap.size) { best = gap }
    at = gap.start + gap.size
  }

  best
}

// Visits the gaps in the range from the lowest up, each cut to fit the range.
pub inline fn Bitmap.each_gap(self, from: Size, to: Size, visit: fn(Gap)) {
  var at = from
  while @next_gap(at, to) is some(gap) {
    visit(gap)
    at = gap.start + gap.size
  }
}

// Returns the first bit in the range that differs from `filler`, which is all zeros or all ones, or
// `to` if there's none.
inline fn Bitmap.next_unlike(self, filler: u64, from: Size, to: Size) -> Size {
  if from >= to { return to }
  var word = from >> 6
  var bits = (@words[word] ^ filler) & bits_from(from)
  while bits == 0 {
    word += 1
    if word * 64 >= to { return to }
    bits = @words[word] ^ filler
  }

  min(word * 64 + bits.trailing_zeros(), to)
}

// The bits of one word that lie in the range, which has to overlap that word.
fn mask(word: Int, from: Size, to: Size) -> u64 {
  require from < to

  low = if word == from >> 6 { bits_from(from) } else { all_ones }
  high = if word == (to - 1) >> 6 { bits_up_to(to - 1) } else { all_ones }
  low & high
}

// These three give bits of the word that holds position `at`, and each includes that position.
fn bit(at: Size) -> u64 { u64(1) << (at & 63) }
fn bits_from(at: Size) -> u64 { all_ones <<% (at & 63) }
fn bits_up_to(at: Size) -> u64 { all_ones >> (63 - (at & 63)) }
