// A row of bits that's searched and changed a word at a time. Every range is from..to, and leaves
// out `to`.

const all_ones: u64 = 0xffff_ffff_ffff_ffff

pub type Bitmap { words: List<u64> }

// Every bit starts clear. There's a spare word, for a window that begins in the last one.
pub fn Bitmap.new(size: Size) -> Bitmap {
  Bitmap { words: List.filled(size.ceil_div(64) + 1, u64(0)) }
}

pub fn Bitmap.has(self, at: Size) -> Bool { (@words[at >> 6] & bit(at)) != 0 }

// Returns the 64 bits from a position on.
pub inline fn Bitmap.window(self, at: Size) -> u64 {
  (@words[at >> 6] >> (at & 63)) | ((@words[(at >> 6) + 1] <<% 1) <<% (~at & 63))
}

// Whether all the 64 bits from `word * 64` on are clear.
pub fn Bitmap.is_word_clear(self, word: Size) -> Bool { @words[word] == 0 }

pub fn Bitmap.set(edit self, at: Size) { @words[at >> 6] |= bit(at) }

pub fn Bitmap.clear(edit self, at: Size) { @words[at >> 6] &= ~bit(at) }

// Clears a bit or leaves it, without a branch.
pub fn Bitmap.clear_if(edit self, is_cleared: Bool, at: Size) {
  @words[at >> 6] &= ~(u64(Int(is_cleared)) << (at & 63))
}

pub fn Bitmap.set_range(edit self, from: Size, to: Size) {
  require from < to

  for word in (from >> 6)..=((to - 1) >> 6) { @words[word] |= mask(word, from, to) }
}

// Returns how many of the bits had been set.
pub fn Bitmap.clear_range(edit self, from: Size, to: Size) -> Size {
  require from < to

  var cleared: Size = 0
  for word in (from >> 6)..=((to - 1) >> 6) {
    bits = @words[word] & mask(word, from, to)
    cleared += bits.count_ones()
    @words[word] ^= bits
  }

  cleared
}

// Returns the first set bit in the range, or `to` if there's none.
pub inline fn Bitmap.next_set(self, from: Size, to: Size) -> Size {
  if from >= to { return to }
  var word = from >> 6
  var bits = @words[word] & bits_from(from)
  while bits == 0 {
    word += 1
    if word * 64 >= to { return to }
    bits = @words[word]
  }

  min(word * 64 + bits.trailing_zeros(), to)
}

// Returns the position after the last set bit in the range, or `from` if there's none.
pub fn Bitmap.after_last_set(self, from: Size, to: Size) -> Size {
  if from >= to { return from }
  var word = (to - 1) >> 6
  var bits = @words[word] & bits_up_to(to - 1)
  while bits == 0 {
    if word <= from >> 6 { return from }
    word -= 1
    bits = @words[word]
  }

  max(word * 64 + bits.bit_width(), from)
}

// The bits of one word that lie in the range, which has to overlap that word.
fn mask(word: Int, from: Size, to: Size) -> u64 {
  require from < to

  low = if word == from >> 6 { bits_from(from) } else { all_ones }
  high = if word == (to - 1) >> 6 { bits_up_to(to - 1) } else { all_ones }
  low & high
}

// These three give bits of the word that holds position `at`, and each includes that position.
fn bit(at: Size) -> u64 { u64(1) << (at & 63) }
fn bits_from(at: Size) -> u64 { all_ones <<% (at & 63) }
fn bits_up_to(at: Size) -> u64 { all_ones >> (63 - (at & 63)) }
