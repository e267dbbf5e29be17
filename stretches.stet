// A set of numbers that finds a stretch of consecutive members in logarithmic time.
//
// Members are bits in words, and the words are the leaves of a binary tree. Each node describes
// the bits below it.

part proofs/stretches

// How many consecutive members a node has at its low end, at its high end, and at most.
type Lengths { low: Size = 0, high: Size = 0, longest: Size = 0 }

// The root is nodes[1], the children of n are 2n and 2n + 1, and word w is node words.size + w.
pub type Stretches { words: List<u64>, nodes: List<Lengths> }
  claim 1 <= @words.size <= 1 << 32 and is_balanced(@words.size) and @nodes.size == 2 * @words.size
  claim every node in 1..@nodes.size { is_settled(@words, @nodes, node) }

pub spec fn Stretches.limit(self) -> Int { @words.size * 64 }
pub spec fn Stretches.has(self, number: Int) -> Bool { is_member(@words, number) }
pub spec fn Stretches.has_all(self, from: Int, to: Int) -> Bool { are_members(@words, from, to) }

// Returns an empty set, for numbers below `limit`.
pub fn Stretches.new(limit: Size) -> Stretches {
  proved require limit <= 1 << 32
  claim result.limit() >= limit
  claim every number in 0..result.limit() { not result.has(number) }

  var leaves: Size = 1
  while leaves * 64 < limit {
    proof doubling_keeps_balance(leaves)
    leaves *= 2
  }

  Stretches { words: List.filled(leaves, u64(0)), nodes: List.filled(2 * leaves, Lengths {}) }
}

pub fn Stretches.add(edit self, number: Size) {
  proved require number < @limit()
  claim @limit() == (old self).limit()
  claim every other in 0..@limit() { @has(other) == (other == number or (old self).has(other)) }

  @set_word(number >> 6, @words[number >> 6] | (u64(1) << (number & 63)))
}

pub fn Stretches.remove(edit self, number: Size) {
  proved require number < @limit()
  claim @limit() == (old self).limit()
  claim every other in 0..@limit() { @has(other) == (other != number and (old self).has(other)) }

  @set_word(number >> 6, @words[number >> 6] & ~(u64(1) << (number & 63)))
}

pub fn Stretches.is_empty(self) -> Bool { @nodes[1].longest == 0 }

// Returns the lowest member.
pub fn Stretches.first(self) -> Size? {
  claim never panics
  claim if result is some(number) { @has(number) }
  claim every number in 0..(result else @limit()) { not @has(number) }

  proof a_bare_node_has_no_members(self, 1)

  if @is_empty() { return none }
  var node: Size = 1
  while node < @words.size {
    invariant every number in 0..start_of(@words.size, node) { not @has(number) }

    proof {
      a_node_is_described(self, node)
      a_bare_node_has_no_members(self, 2 * node)
      a_bare_node_has_no_members(self, 2 * node + 1)
    }

    node = 2 * node + Int(@nodes[2 * node].longest == 0)
  }

  word = node - @words.size
  proof a_leaf_has_a_run(@nodes[node], @words[word], 1)

  word * 64 + @words[word].trailing_zeros()
}

// Returns the highest number that begins `length` consecutive members.
pub fn Stretches.last(self, length: Int) -> Size? {
  require length >= 1
  claim never panics
  claim if result is some(first) { @has_all(first, first + length) }
  claim every other in 0..@limit() - length + 1 {
    if @has_all(other, other + length) { result is some(first) and other <= first }
  }

  proof a_node_is_described(self, 1)

  if @nodes[1].longest < length { return none }
  var node: Size = 1, start: Size = 0, half: Size = @words.size * 32
  while node < @words.size {
    invariant 1 <= node < @nodes.size and @nodes[node].longest >= length
    invariant start == start_of(@words.size, node) and 2 * half == width_of(@words.size, node)
    invariant every other in start..@limit() - length + 1 {
      if @has_all(other, other + length) { other + length <= start + 2 * half }
    }

    proof {
      balanced_at(@words.size, node)
      a_node_is_in_range(@words.size, node)
      a_node_is_described(self, 2 * node)
      a_node_is_described(self, 2 * node + 1)
    }

    right = @nodes[2 * node + 1]
    if right.longest >= length {
      node = 2 * node + 1
      start += half
    } else if @nodes[2 * node].high + right.low >= length {
      return start + half + right.low - length
    } else {
      node = 2 * node
    }

    half /= 2
  }

  bits = @words[node - @words.size]
  proof a_node_is_described(self, node)

  prove every other in start..start + 65 - length {
    if @has_all(other, other + length) { are_set(bits, other - start, other - start + length) }
  } by {
    prove every k in other - start..other - start + length { has_bit(bits, k) } by {
      prove @has(start + k)
    }
  }

  start + last_in_word(bits, length)
}

inline fn last_in_word(bits: u64, length: Int) -> Int {
  proved require length >= 1, any k in 0..64 { are_set(bits, k, k + length) }
  claim 0 <= result <= 64 - length and are_set(bits, result, result + length)
  claim every k in result + 1..64 { not are_set(bits, k, k + length) }

  var starts = bits
  for done in 1..length {
    invariant begins_runs(starts, bits, done)

    starts &= starts >> 1
  }

  proof ends_of_a_word(starts)
  starts.bit_width() - 1
}

fn Stretches.set_word(edit self, word: Size, bits: u64) {
  proved require word < @words.size
  claim never panics
  claim @words == (old @words).with_item_at(word, bits)

  @words[word] = bits
  var node: Size = @words.size + word, width: Size = 64, lengths = lengths_in(bits)

  prove every other in 1..@nodes.size { other == node or is_settled(@words, @nodes, other) }

  // If a node stays the same, so does everything above it.
  while @nodes[node] != lengths {
    invariant width == width_of(@words.size, node) and lengths.suits(@words, @nodes, node)

    proof {
      balanced_at(@words.size, node / 2)
      only_the_parent_is_unsettled(@words, @nodes, node, lengths)
    }

    @nodes[node] = lengths
    if node == 1 { return }
    node /= 2
    proof a_node_is_in_range(@words.size, node)

    lengths = join(@nodes[2 * node], @nodes[2 * node + 1], width)
    width *= 2
  }
}

fn lengths_in(bits: u64) -> Lengths {
  claim result.is_of_word(bits)

  var longest: Size = 0, rest = bits
  spec var at = 0
  spec var longest_at = 0
  while rest != 0 {
    invariant 0 <= at <= 64 and rest == from_bit(bits, at) and (at == 0 or not has_bit(bits, at))
    invariant 0 <= longest_at <= 64 - longest and are_set(bits, longest_at, longest_at + longest)
    invariant every k in 0..at {
      any j in k..k + longest + 1 { not has_bit(bits, j) }
    }

    proof next_run(bits, at)
    spec at += rest.trailing_zeros()
    rest >>= rest.trailing_zeros()
    length = (~rest).trailing_zeros()
    spec longest_at = if length > longest { at } else { longest_at }
    spec at += length
    longest = max(longest, length)
    rest = if length == 64 { 0 } else { rest >> length }
  }

  proof {
    no_more_runs(bits, at)
    ends_of_a_word(bits)
  }

  prove every k in 0..64 { not are_set(bits, k, k + longest + 1) }
  Lengths { low: (~bits).trailing_zeros(), high: (~bits).leading_zeros(), longest }
}

// Combines two neighbors, each of which covers `width` numbers.
fn join(left: Lengths, right: Lengths, width: Size) -> Lengths {
  Lengths {
    low: if left.low == width { width + right.low } else { left.low },
    high: if right.high == width { width + left.high } else { right.high },
    longest: max(max(left.longest, right.longest), left.high + right.low),
  }
}
