// A row of bits that's searched and changed a word at a time. Every range is from..to, and leaves
// out `to`.

part proofs/bitmap

const all_ones: u64 = 0xffff_ffff_ffff_ffff

pub type Bitmap { words: List<u64> }

// Consecutive bits that are all clear.
pub data Gap { start: Size, size: Size }

pub spec fn Bitmap.size(self) -> Int { @words.size * 64 }

pub spec fn Bitmap.is_set(self, at: Int) -> Bool {
  0 <= at < @size() and has_bit(@words[at / 64], at % 64)
}

pub spec fn Bitmap.is_clear(self, from: Int, to: Int) -> Bool {
  every at in from..to { not @is_set(at) }
}

pub spec fn Bitmap.differs_only_in(self, other: Bitmap, from: Int, to: Int) -> Bool {
  @size() == other.size()
    and every at in 0..@size() { from <= at < to or @is_set(at) == other.is_set(at) }
}

// How many bits in the range are set.
pub spec fn Bitmap.count(self, from: Int, to: Int) -> Int {
  decreases to - from
  claim 0 <= result <= max(to - from, 0)

  if to <= from { 0 } else { @count(from, to - 1) + Int(@is_set(to - 1)) }
}

// How many gaps the range has.
pub spec fn Bitmap.gap_count(self, from: Int, to: Int) -> Int {
  decreases to - from
  claim 0 <= result <= max(to - from, 0)

  if to <= from { return 0 }
  Int(not @is_set(from) and (from + 1 == to or @is_set(from + 1))) + @gap_count(from + 1, to)
}

// Whether the range has this many consecutive bits that are clear.
pub spec fn Bitmap.has_room(self, from: Int, to: Int, size: Int) -> Bool {
  any start in from..to - size + 1 { @is_clear(start, start + size) }
}

// Every bit starts clear.
pub fn Bitmap.new(size: Size) -> Bitmap {
  claim result.size() >= size and result.is_clear(0, size)

  Bitmap { words: List.filled(size.ceil_div(64), u64(0)) }
}

pub fn Bitmap.has(self, at: Size) -> Bool {
  claim result == @is_set(at)

  (@words[at >> 6] & bit(at)) != 0
}

pub fn Bitmap.set_range(edit self, from: Size, to: Size) {
  require from < to
  proved require to <= @size()
  claim @size() == (old self).size()
  claim every at in 0..@size() { @is_set(at) == (from <= at < to or (old self).is_set(at)) }

  for word in (from >> 6)..((to - 1) >> 6) + 1 { @words[word] |= mask(word, from, to) }
}

// Returns how many of the bits had been set.
pub fn Bitmap.clear_range(edit self, from: Size, to: Size) -> Size {
  require from < to
  proved require to <= @size()
  claim @size() == (old self).size()
  claim every at in 0..@size() {
    @is_set(at) == ((old self).is_set(at) and not from <= at < to)
  }

  claim result == (old self).count(from, to)

  var cleared: Size = 0
  for word in (from >> 6)..((to - 1) >> 6) + 1 {
    invariant cleared == (old self).count(from, min(to, word * 64))

    bits = @words[word] & mask(word, from, to)
    proof ones_are_counted(old self, word, bits, from, to, 63)

    cleared += bits.count_ones()
    @words[word] ^= bits
  }

  cleared
}

// Returns the first set bit in the range, or `to` if there's none.
pub inline fn Bitmap.next_set(self, from: Size, to: Size) -> Size {
  proved require from <= to <= @size()
  claim from <= result <= to and @is_clear(from, result) and (result == to or @is_set(result))

  @next_unlike(0, from, to)
}

// Returns the first gap in the range, cut to fit the range.
pub inline fn Bitmap.next_gap(self, from: Size, to: Size) -> Gap? {
  proved require from <= to <= @size()
  claim every at in from..(result?.start else to) { @is_set(at) }
  claim if result is some(gap) {
    end = gap.start + gap.size
    from <= gap.start < end <= to and @is_clear(gap.start, end) and (end == to or @is_set(end))
  }

  start = @next_unlike(all_ones, from, to)
  if start == to { none } else { Gap { start, size: @next_set(start, to) - start } }
}

// Returns the position after the last set bit in the range, or `from` if there's none.
pub fn Bitmap.after_last_set(self, from: Size, to: Size) -> Size {
  proved require from <= to <= @size()
  claim from <= result <= to and @is_clear(result, to) and (result == from or @is_set(result - 1))

  if from >= to { return from }
  var word = (to - 1) >> 6
  var bits = @words[word] & bits_up_to(to - 1)
  while bits == 0 {
    invariant 0 <= word <= (to - 1) / 64
    invariant @is_clear(word * 64 + 64, to)
    invariant every k in 0..64 {
      has_bit(bits, k) == (word * 64 + k < to and has_bit(@words[word], k))
    }

    if word <= from >> 6 { return from }
    word -= 1
    bits = @words[word]
  }

  max(word * 64 + bits.bit_width(), from)
}

// Returns the shortest gap in the range that has at least `size` bits, and the first if several do.
pub fn Bitmap.tightest_gap(self, from: Size, to: Size, size: Size) -> Gap? {
  proved require from <= to <= @size(), size >= 1
  claim (result is not none) == @has_room(from, to, size)
  claim if result is some(gap) {
    end = gap.start + gap.size
    from <= gap.start
      and end <= to
      and gap.size >= size
      and @is_clear(gap.start, end)
      and (gap.start == from or @is_set(gap.start - 1))
      and (end == to or @is_set(end))
  }

  var best: Gap? = none, at = from
  while @next_gap(at, to) is some(gap) {
    invariant from <= at <= to and (at == from or at == to or @is_set(at))
    invariant if best is none {
      every start in from..min(at, to - size + 1) { not @is_clear(start, start + size) }
    }

    invariant if best is some(found) {
      end = found.start + found.size
      from <= found.start
        and end <= to
        and found.size >= size
        and @is_clear(found.start, end)
        and (found.start == from or @is_set(found.start - 1))
        and (end == to or @is_set(end))
    }

    if gap.size == size { return gap }
    if gap.size > size and not (best is some(other) and other.size <= gap.size) { best = gap }
    at = gap.start + gap.size
  }

  best
}

// Visits the gaps in the range from the lowest up, each cut to fit the range.
pub inline fn Bitmap.each_gap(self, from: Size, to: Size, visit: fn(Gap)) {
  proved require from <= to <= @size()

  var at = from
  while @next_gap(at, to) is some(gap) {
    decreases to - at

    visit(gap)
    at = gap.start + gap.size
  }
}

// Returns the first bit in the range that differs from `filler`, which is all zeros or all ones, or
// `to` if there's none.
inline fn Bitmap.next_unlike(self, filler: u64, from: Size, to: Size) -> Size {
  proved require from <= to <= @size(), filler == 0 or filler == all_ones
  claim from <= result <= to and (result == to or @is_set(result) == (filler == 0))
  claim every at in from..result { @is_set(at) == (filler != 0) }

  if from >= to { return to }
  var word = from >> 6
  var bits = (@words[word] ^ filler) & bits_from(from)
  while bits == 0 {
    invariant every at in from..word * 64 { @is_set(at) == (filler != 0) }
    invariant every k in 0..64 {
      has_bit(bits, k) == (word * 64 + k >= from and has_bit(@words[word], k) == (filler == 0))
    }

    word += 1
    if word * 64 >= to { return to }
    bits = @words[word] ^ filler
  }

  min(word * 64 + bits.trailing_zeros(), to)
}

// The bits of one word that lie in the range, which has to overlap that word.
fn mask(word: Int, from: Size, to: Size) -> u64 {
  require from < to
  proved require from / 64 <= word <= (to - 1) / 64
  claim every k in 0..64 { has_bit(result, k) == (from <= word * 64 + k < to) }

  low = if word == from >> 6 { bits_from(from) } else { all_ones }
  high = if word == (to - 1) >> 6 { bits_up_to(to - 1) } else { all_ones }
  low & high
}

// These three give bits of the word that holds position `at`, and each includes that position.
fn bit(at: Size) -> u64 { u64(1) << (at & 63) }

fn bits_from(at: Size) -> u64 {
  claim every k in 0..64 { has_bit(result, k) == (k >= at % 64) }

  all_ones <<% (at & 63)
}

fn bits_up_to(at: Size) -> u64 {
  claim every k in 0..64 { has_bit(result, k) == (k <= at % 64) }

  all_ones >> (63 - (at & 63))
}
