// A set of numbers that finds a stretch of consecutive members in logarithmic time.
//
// Members are bits in words, and the words are the leaves of a binary tree. Each node summarizes
// the bits below it.

// How many consecutive members a node has at its low end, at its high end, and at most.
type Summary { low: Size = 0, high: Size = 0, longest: Size = 0 }

// The root is nodes[1], the children of n are 2n and 2n + 1, and word w is node words.size + w.
pub type Stretches { words: List<u64>, nodes: List<Summary> }

// Returns an empty set, for numbers below `limit`.
pub fn Stretches.new(limit: Size) -> Stretches {
  var leaves: Size = 1
  while leaves * 64 < limit { leaves *= 2 }
  Stretches { words: List.filled(leaves, u64(0)), nodes: List.filled(2 * leaves, Summary {}) }
}

pub fn Stretches.add(edit self, number: Size) {
  @set_word(number >> 6, @words[number >> 6] | (u64(1) << (number & 63)))
}

pub fn Stretches.remove(edit self, number: Size) {
  @set_word(number >> 6, @words[number >> 6] & ~(u64(1) << (number & 63)))
}

pub fn Stretches.is_empty(self) -> Bool { @nodes[1].longest == 0 }

// Returns the lowest member.
pub fn Stretches.first(self) -> Size? {
  if @is_empty() { return none }
  var node: Size = 1
  while node < @words.size { node = 2 * node + Int(@nodes[2 * node].longest == 0) }
  word = node - @words.size
  word * 64 + @words[word].trailing_zeros()
}

// Returns the highest number that begins `length` consecutive members.
pub fn Stretches.last(self, length: Int) -> Size? {
  require length >= 1

  if @nodes[1].longest < length { return none }
  var node: Size = 1, start: Size = 0, half: Size = @words.size * 32
  while node < @words.size {
    right = @nodes[2 * node + 1]
    if right.longest >= length {
      node = 2 * node + 1
      start += half
    } else if @nodes[2 * node].high + right.low >= length {
      return start + half + right.low - length
    } else {
      node = 2 * node
    }

    half /= 2
  }

  var starts = @words[node - @words.size]
  for _ in 1..length { starts &= starts >> 1 }
  start + starts.bit_width() - 1
}

fn Stretches.set_word(edit self, word: Size, bits: u64) {
  @words[word] = bits
  var node: Size = @words.size + word, width: Size = 64, summary = summarize(bits)

  // If a node stays the same, so does everything above it.
  while @nodes[node] != summary {
    @nodes[node] = summary
    if node == 1 { return }
    node /= 2
    summary = join(@nodes[2 * node], @nodes[2 * node + 1], width)
    width *= 2
  }
}

fn summarize(bits: u64) -> Summary {
  var longest: Size = 0, rest = bits
  while rest != 0 {
    rest >>= rest.trailing_zeros()
    length = (~rest).trailing_zeros()
    longest = max(longest, length)
    rest = if length == 64 { 0 } else { rest >> length }
  }

  Summary { low: (~bits).trailing_zeros(), high: (~bits).leading_zeros(), longest }
}

// Combines two neighbors, each of which covers `width` numbers.
fn join(left: Summary, right: Summary, width: Size) -> Summary {
  Summary {
    low: if left.low == width { width + right.low } else { left.low },
    high: if right.high == width { width + left.high } else { right.high },
    longest: max(max(left.longest, right.longest), left.high + right.low),
  }
}
