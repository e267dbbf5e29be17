// Files numbered items under small keys, and finds an item with the lowest key from some key on. No
// call's time depends on the number of items.
//
// Each key has a doubly linked list of its items. Whether an item is first or last in its list
// can't be predicted, so filing doesn't branch on that, or ask whether a list has emptied. It only
// leaves hints of where to look, and a search drops those that are out of date.

part proofs/buckets

// Ends a list. It's the place of a spare node, which absorbs the writes that have no item to go to.
const nothing = 0

// Keys are hinted at in groups, which are a cache line of slots, and groups in blocks.
const group_size = 8
const block_size = 1024

// A search reads this many groups' hints at once.
const window = 32

// The spare node has the first group to itself.
const first_head = group_size

type Slot = Int where 0 <= it < 1 << 55

pub type Buckets {
  // After the spare node comes a slot for each key, with its first node, and then each item's node.
  // A node is two slots, which hold the next node and the slot that points to this one.
  slots: List<Slot>,
  first_node: Slot,

  // These are 1 for each group and each block that has items, and for some that no longer do.
  group_hints: List<u8>,
  block_hints: List<u8>,

  filing: ProofOnly<Filing>,
}
  claim is_linked(@slots, @first_node, @filing)
  claim every node in @first_node..@slots.size - 1 {
    if node % 2 == 0 and @filing.heads[node] == nothing {
      @slots[node] == nothing and @slots[node + 1] == nothing
    }
  }
  claim @group_hints.size == @first_node / group_size + window
  claim @block_hints.size == (@first_node / group_size + block_size - 1) / block_size
  claim every group in @first_node / group_size..@group_hints.size { @group_hints[group] == 0 }
  // A list that has items never loses its hints.
  claim every head in first_head..@first_node {
    if @slots[head] != nothing {
      @group_hints[head / group_size] == 1 and @block_hints[head / (group_size * block_size)] == 1
    }
  }

pub spec fn Buckets.items(self) -> Int { (@slots.size - @first_node) / 2 }
pub spec fn Buckets.keys(self) -> Int { @first_node - first_head }

// The key that an item is filed under, which is negative if it isn't filed.
pub spec fn Buckets.key_of(self, item: Int) -> Int {
  if 0 <= item < @items() { @filing.heads[@first_node + 2 * item] - first_head } else { -1 }
}

// This doesn't depend on the hints, so no search's answer does.
pub spec fn Buckets.comes_before(self, item: Int, other: Int) -> Bool {
  require 0 <= item < @items(), 0 <= other < @items()

  if @key_of(item) != @key_of(other) { return @key_of(item) < @key_of(other) }
  @filing.times[@first_node + 2 * item] > @filing.times[@first_node + 2 * other]
}

// Items and keys are both numbered from 0.
pub fn Buckets.new(items: Size, keys: Size) -> Buckets {
  claim result.items() == items and keys <= result.keys() < keys + group_size
  claim every item in 0..items { result.key_of(item) < 0 }

  groups = 1 + keys.ceil_div(group_size)
  Buckets {
    slots: List.filled(groups * group_size + 2 * items, nothing),
    first_node: groups * group_size,
    group_hints: List.filled(groups + window, u8(0)),
    block_hints: List.filled(groups.ceil_div(block_size), u8(0)),
    filing: proof_only(Filing.blank(groups * group_size + 2 * items, groups * group_size)),
  }
}

// Whether the two differ in nothing but their hints.
pub spec fn Buckets.has_lists_of(self, other: Buckets) -> Bool {
  @slots == other.slots and @first_node == other.first_node and @filing == other.filing
}

// Files an item under a key, in place of any that it had.
pub inline fn Buckets.file(edit self, item: Int, key: Int) {
  proved require 0 <= item < @items(), 0 <= key < @keys()
  claim @items() == (old self).items() and @keys() == (old self).keys()
  claim every other in 0..@items() {
    @key_of(other) == if other == item { key } else { (old self).key_of(other) }
  }

  node = @first_node + 2 * item
  head: Slot = first_head + key
  unlink(edit @slots, node)
  @filing = proof_only(@filing.moved(node, nothing))
  spec unlinked = @slots
  next = replace(edit @slots[head], node)
  @slots[node] = next
  @slots[node + 1] = head
  @slots[next + 1] = node
  @group_hints[head / group_size] = 1
  @block_hints[head / (group_size * block_size)] = 1
  proof linking_keeps_links(unlinked, @slots, @first_node, @filing, node, head)
  @filing = proof_only(@filing.moved(node, head))
}

// Removes an item, if it's filed.
pub inline fn Buckets.remove(edit self, item: Int) {
  proved require 0 <= item < @items()
  claim @items() == (old self).items() and @keys() == (old self).keys()
  claim @key_of(item) < 0
  claim every other in 0..@items() { other == item or @key_of(other) == (old self).key_of(other) }

  node = @first_node + 2 * item
  unlink(edit @slots, node)
  @slots[node] = nothing
  @slots[node + 1] = nothing
  @filing = proof_only(@filing.moved(node, nothing))
}

// Returns an item with the lowest key that's at least `key`, which has to be the first of a group.
// Of several, it's the last one filed. It changes nothing but hints.
pub inline fn Buckets.first_from(edit self, key: Size) -> Int? {
  require key % group_size == 0
  claim @has_lists_of(old self)
  claim if result is some(item) { 0 <= item < @items() and @key_of(item) >= key }
  claim every other in 0..@items() {
    if @key_of(other) >= key {
      result is some(item) and (item == other or @comes_before(item, other))
    }
  }

  prove every item in 0..@items() {
    if @key_of(item) >= 0 {
      @key_of(item) < @keys()
        and leads(
          @slots,
          @first_node,
          @filing,
          @slots[first_head + @key_of(item)],
          @first_node + 2 * item,
        )
    }
  } by {
    heads_its_list(@slots, @first_node, @filing, @first_node + 2 * item)
  }

  head = first_head + key
  if head >= @first_node { return none }
  var node = @slots[head]
  if node == nothing { node = @search(head / group_size) }

  if node == nothing { none } else { (node - @first_node) >> 1 }
}

// Returns the first node in the groups from this one on, or nothing.
simd fn Buckets.search(edit self, from: Size) -> Slot {
  proved require from >= 1
  claim @has_lists_of(old self)
  claim if result == nothing {
    @has_none_in(from, @first_node / group_size)
  } else {
    any head in from * group_size..@first_node {
      @slots[head] == result
        and every earlier in from * group_size..head { @slots[earlier] == nothing }
    }
  }

  var block = from / block_size
  while block < @block_hints.size {
    end = min((block + 1) * block_size, @first_node / group_size)
    var start = max(from, block * block_size)
    while start < end {
      invariant start >= from and @has_lists_of(old self) and @has_none_in(from, start)

      var hinted = set_bytes(@group_hints[start..start + window])
      while hinted != 0 {
        invariant every k in 0..window {
          if has_bit32(hinted, k) { start + k < @first_node / group_size }
        }

        invariant every head in start * group_size
            ..min((start + window) * group_size, @first_node) {
          if @slots[head] != nothing { has_bit32(hinted, head / group_size - start) }
        }

        proof lowest_bit(hinted)
        group = start + hinted.trailing_zeros()
        prove @has_none_in(from, group)
        node = first_in(@slots[group * group_size..(group + 1) * group_size])
        if node != nothing { return node }
        @group_hints[group] = 0
        hinted &= hinted - 1
      }

      start += window
    }

    if block * block_size >= from { @block_hints[block] = 0 }
    block += 1 + @block_hints[block + 1..].find_or_end(1)
  }

  nothing
}

spec fn Buckets.has_none_in(self, from_group: Int, to_group: Int) -> Bool {
  every head in max(from_group, 0) * group_size..min(to_group * group_size, @first_node) {
    @slots[head] == nothing
  }
}

inline fn set_bytes(hints: [u8]) -> u32 {
  require hints.size == window
  claim every k in 0..window { has_bit32(result, k) == (hints[k] != 0) }

  var bits: u32 = 0
  for k in 0..window {
    invariant every j in 0..window { has_bit32(bits, j) == (j < k and hints[j] != 0) }

    bits |= if hints[k] != 0 { u32(1) << k } else { 0 }
  }

  bits
}

inline fn first_in(heads: [Slot]) -> Slot {
  require heads.size == group_size
  claim if result == nothing {
    every k in 0..group_size { heads[k] == nothing }
  } else {
    any k in 0..group_size {
      heads[k] == result and every j in 0..k { heads[j] == nothing }
    }
  }

  var in_use: u32 = 0
  for k in 0..group_size {
    invariant every j in 0..32 { has_bit32(in_use, j) == (j < k and heads[j] != nothing) }

    proof set_bit_if32(in_use, k, heads[k] != nothing)
    in_use |= if heads[k] != nothing { u32(1) << k } else { 0 }
  }

  proof if in_use != 0 { lowest_bit(in_use) }
  if in_use == 0 { nothing } else { heads[in_use.trailing_zeros()] }
}

// Takes a node out of any list that it's in, and leaves its own two slots for the caller to write.
inline fn unlink(edit slots: [Slot], node: Int) {
  (next, previous) = (slots[node], slots[node + 1])
  slots[previous] = next
  slots[next + 1] = previous
}
