// Where each node of the tree lies, and why its lengths are true of the members there.

part of stretches

// A node covers `width_of` numbers, from `start_of` on.
spec fn width_of(leaves: Int, node: Int) -> Int {
  decreases 2 * leaves - node
  claim result >= 64 and result % 2 == 0

  if 1 <= node < leaves { 2 * width_of(leaves, 2 * node) } else { 64 }
}

spec fn start_of(leaves: Int, node: Int) -> Int {
  decreases 2 * leaves - node
  claim node < 1 or result >= 0

  if 1 <= node < leaves { start_of(leaves, 2 * node) } else { (node - leaves) * 64 }
}

spec fn end_of(leaves: Int, node: Int) -> Int { start_of(leaves, node) + width_of(leaves, node) }

spec fn is_halved(leaves: Int, node: Int) -> Bool {
  width_of(leaves, 2 * node + 1) == width_of(leaves, 2 * node)
    and start_of(leaves, 2 * node + 1) == end_of(leaves, 2 * node)
}

// This holds if the number of leaves is a power of two.
spec fn is_balanced(leaves: Int) -> Bool {
  opaque
  leaves >= 1
    and start_of(leaves, 1) == 0
    and width_of(leaves, 1) == leaves * 64
    and every node in 1..leaves { is_halved(leaves, node) }
}

proof fn balanced_at(leaves: Int, node: Int) {
  require is_balanced(leaves)
  claim start_of(leaves, 1) == 0 and width_of(leaves, 1) == leaves * 64
  claim if 1 <= node < leaves {
    is_halved(leaves, node)
      and start_of(leaves, node) == start_of(leaves, 2 * node)
      and width_of(leaves, node) == 2 * width_of(leaves, 2 * node)
  }
}

proof fn a_node_is_in_range(leaves: Int, node: Int) {
  require is_balanced(leaves), 1 <= node < 2 * leaves
  claim end_of(leaves, node) <= leaves * 64

  if node > 1 { a_node_is_in_range(leaves, node / 2) }
}

proof fn doubling_stretches_a_node(leaves: Int, node: Int) {
  require 1 <= node < 2 * leaves
  decreases 2 * leaves - node
  claim width_of(2 * leaves, node) == 2 * width_of(leaves, node)
  claim start_of(2 * leaves, node) == 2 * start_of(leaves, node)

  if node < leaves { doubling_stretches_a_node(leaves, 2 * node) }
}

proof fn doubling_keeps_balance(leaves: Int) {
  require is_balanced(leaves)
  claim is_balanced(2 * leaves)

  doubling_stretches_a_node(leaves, 1)
  prove every node in 1..2 * leaves { is_halved(2 * leaves, node) } by {
    if node < leaves {
      doubling_stretches_a_node(leaves, 2 * node)
      doubling_stretches_a_node(leaves, 2 * node + 1)
    }
  }
}

spec fn is_member(words: [u64], number: Int) -> Bool {
  0 <= number < words.size * 64 and has_bit(words[number / 64], number % 64)
}

spec fn are_members(words: [u64], from: Int, to: Int) -> Bool {
  every number in from..to { is_member(words, number) }
}

spec fn are_set(bits: u64, from: Int, to: Int) -> Bool {
  every k in from..to { has_bit(bits, k) }
}

spec fn Lengths.is_of_word(self, bits: u64) -> Bool {
  opaque
  @low <= 64
    and are_set(bits, 0, @low)
    and not has_bit(bits, @low)
    and @high <= 64
    and are_set(bits, 64 - @high, 64)
    and not has_bit(bits, 63 - @high)
    and (any k in 0..65 - @longest { are_set(bits, k, k + @longest) })
    and every k in 0..64 { not are_set(bits, k, k + @longest + 1) }
}

spec fn Lengths.is_join_of(self, left: Lengths, right: Lengths, width: Int) -> Bool {
  @low == left.low + (if left.low == width { right.low } else { 0 })
    and @high == right.high + (if right.high == width { left.high } else { 0 })
    and @longest == max(max(left.longest, right.longest), left.high + right.low)
}

// Whether it agrees with what's just below the node. A change only has to restore this.
spec fn Lengths.suits(self, words: [u64], nodes: [Lengths], node: Int) -> Bool {
  require 1 <= node < nodes.size, nodes.size == 2 * words.size

  if max(@low, @high) > width_of(words.size, node) { return false }
  if node >= words.size { return @is_of_word(words[node - words.size]) }
  @is_join_of(nodes[2 * node], nodes[2 * node + 1], width_of(words.size, 2 * node))
}

spec fn is_settled(words: [u64], nodes: [Lengths], node: Int) -> Bool {
  opaque
  1 <= node < nodes.size and nodes.size == 2 * words.size and nodes[node].suits(words, nodes, node)
}

proof fn only_the_parent_is_unsettled(words: [u64], nodes: [Lengths], node: Int, lengths: Lengths) {
  require nodes.size == 2 * words.size, 1 <= node < nodes.size, lengths.suits(words, nodes, node)
  require every other in 1..nodes.size { other == node or is_settled(words, nodes, other) }
  claim every other in 1..nodes.size {
    other == node / 2 or is_settled(words, nodes.with_item_at(node, lengths), other)
  }
}

// Whether it's true of the members in a range, which is what a search relies on.
spec fn Lengths.describes(self, words: [u64], from: Int, to: Int) -> Bool {
  @low <= to - from
    and are_members(words, from, from + @low)
    and (from + @low == to or not is_member(words, from + @low))
    and @high <= to - from
    and are_members(words, to - @high, to)
    and (to - @high == from or not is_member(words, to - @high - 1))
    and none_is_longer(words, from, to, @longest)
}

spec fn none_is_longer(words: [u64], from: Int, to: Int, longest: Int) -> Bool {
  every start in from..to {
    every end in start..to + 1 {
      if are_members(words, start, end) { end - start <= longest }
    }
  }
}

proof fn a_word_is_described(words: [u64], word: Int, lengths: Lengths) {
  require 0 <= word < words.size, lengths.is_of_word(words[word])
  claim lengths.describes(words, word * 64, word * 64 + 64)

  from = word * 64
  prove every start in from..from + 64 {
    every end in start..from + 65 {
      if are_members(words, start, end) { end - start <= lengths.longest }
    }
  } by {
    prove not are_set(words[word], start - from, start - from + lengths.longest + 1)
  }
}

proof fn a_node_is_described(set: Stretches, node: Int) {
  require 1 <= node < set.nodes.size
  decreases set.nodes.size - node

  spec leaves = set.words.size
  claim set.nodes[node].describes(set.words, start_of(leaves, node), end_of(leaves, node))
  claim set.nodes[node].suits(set.words, set.nodes, node)

  if node >= leaves {
    a_word_is_described(set.words, node - leaves, set.nodes[node])
  } else {
    a_node_is_described(set, 2 * node)
    a_node_is_described(set, 2 * node + 1)
  }
}

proof fn ends_of_a_word(bits: u64) {
  spec zeros = bits.trailing_zeros()
  spec low = (~bits).trailing_zeros()
  spec high = (~bits).leading_zeros()
  claim bits == 0 or (has_bit(bits, zeros) and has_bit(bits, bits.bit_width() - 1))
  claim every k in 0..64 {
    if has_bit(bits, k) { zeros <= k < bits.bit_width() }
  }

  claim are_set(bits, 0, low) and not has_bit(bits, low)
  claim are_set(bits, 64 - high, 64) and not has_bit(bits, 63 - high)
}

spec fn from_bit(bits: u64, at: Int) -> u64 {
  if 0 <= at < 64 { bits >> at } else { 0 }
}

// One pass of `lengths_in` goes over some clear bits and then a whole run of set ones.
proof fn next_run(bits: u64, at: Int) {
  require 0 <= at < 64, bits >> at != 0

  spec zeros = (bits >> at).trailing_zeros()
  spec start = at + zeros
  spec length = (~((bits >> at) >> zeros)).trailing_zeros()
  claim zeros < 64 and length >= 1 and start + length <= 64
  claim every k in 0..64 {
    if at <= k < start + length { has_bit(bits, k) == (k >= start) }
  }

  claim not has_bit(bits, start + length)
  claim from_bit((bits >> at) >> zeros, length) == from_bit(bits, start + length)
}

proof fn no_more_runs(bits: u64, at: Int) {
  require at >= 0, from_bit(bits, at) == 0
  claim every k in 0..64 { k < at or not has_bit(bits, k) }
}

proof fn a_bare_node_has_no_members(set: Stretches, node: Int) {
  require 1 <= node < set.nodes.size
  claim every number in start_of(set.words.size, node)..end_of(set.words.size, node) {
    if set.has(number) { set.nodes[node].longest > 0 }
  } by {
    prove are_members(set.words, number, number + 1)
  }

  claim if set.nodes[node].longest == 0 {
    set.nodes[node].low == 0 and set.nodes[node].high == 0
  } by {
    a_node_is_described(set, node)
  }
}

proof fn a_leaf_has_a_run(lengths: Lengths, bits: u64, length: Int) {
  require lengths.is_of_word(bits), 1 <= length <= lengths.longest
  claim any k in 0..64 { has_bit(bits, k) and are_set(bits, k, k + length) }
}

// Whether `starts` marks just the places where `bits` has a run of this length.
spec fn begins_runs(starts: u64, bits: u64, length: Int) -> Bool {
  every k in 0..64 { has_bit(starts, k) == are_set(bits, k, k + length) }
}
