// Files numbered items under small keys, and finds an item with the lowest key from some key on. No
// call's time depends on the number of items.
//
// Each key has a doubly linked list of its items. Whether an item is first or last in its list
// can't be predicted, so filing doesn't branch on that, or ask whether a list has emptied. It only
// leaves hints of where to look, and a search drops those that are out of date.

// Ends a list. It's the place of a spare node, which absorbs the writes that have no item to go to.
const nothing = 0

// Keys are hinted at in groups, which are a cache line of slots, and groups in blocks.
const group_size = 8
const block_size = 1024

// A search reads this many groups' hints at once.
const window = 32

// The spare node has the first group to itself.
const first_head = group_size

type Slot = Int where 0 <= it < 1 << 55

pub type Buckets {
  // After the spare node comes a slot for each key, with its first node, and then each item's node.
  // A node is two slots, which hold the next node and the slot that points to this one.
  slots: List<Slot>,
  first_node: Slot,

  // These are 1 for each group and each block that has items, and for some that no longer do.
  group_hints: List<u8>,
  block_hints: List<u8>,
}

// Items and keys are both numbered from 0.
pub fn Buckets.new(items: Size, keys: Size) -> Buckets {
  groups = 1 + keys.ceil_div(group_size)
  Buckets {
    slots: List.filled(groups * group_size + 2 * items, nothing),
    first_node: groups * group_size,
    group_hints: List.filled(groups + window, u8(0)),
    block_hints: List.filled(groups.ceil_div(block_size), u8(0)),
  }
}

// Everything that it holds but its hints.
pub spec fn Buckets.lists(self) -> (List<Slot>, Slot) { (@slots, @first_node) }

// Files an item under a key, in place of any that it had.
pub inline fn Buckets.file(edit self, item: Int, key: Int) {
  node = @first_node + 2 * item
  head: Slot = first_head + key
  @unlink(node)
  next = replace(edit @slots[head], node)
  @slots[node] = next
  @slots[node + 1] = head
  @slots[next + 1] = node
  @group_hints[head / group_size] = 1
  @block_hints[head / (group_size * block_size)] = 1
}

// Removes an item, if it's filed.
pub inline fn Buckets.remove(edit self, item: Int) {
  node = @first_node + 2 * item
  @unlink(node)
  @slots[node] = nothing
  @slots[node + 1] = nothing
}

// Returns an item with the lowest key that's at least `key`, which has to be the first of a group.
// Of several, it's the last one filed. It changes nothing but hints.
pub inline fn Buckets.first_from(edit self, key: Size) -> Int? {
  require key % group_size == 0
  claim @lists() == (old self).lists()

  head = first_head + key
  if head >= @first_node { return none }
  var node = @slots[head]
  if node == nothing { node = @search(head / group_size) }
  if node == nothing { none } else { (node - @first_node) >> 1 }
}

// Returns the first node in the groups from this one on, or nothing.
simd fn Buckets.search(edit self, from: Size) -> Slot {
  claim @lists() == (old self).lists()

  var block = from / block_size
  while block < @block_hints.size {
    end = min((block + 1) * block_size, @first_node / group_size)
    for start in max(from, block * block_size)..end by window {
      var hinted = set_bytes(@group_hints[start..start + window])
      while hinted != 0 {
        group = start + hinted.trailing_zeros()
        node = first_in(@slots[group * group_size..(group + 1) * group_size])
        if node != nothing { return node }
        @group_hints[group] = 0
        hinted &= hinted - 1
      }
    }

    if block * block_size >= from { @block_hints[block] = 0 }
    block += 1 + @block_hints[block + 1..].find_or_end(1)
  }

  nothing
}

inline fn set_bytes(hints: [u8]) -> u32 {
  require hints.size == window

  var bits: u32 = 0
  for k in 0..window {
    bits |= if hints[k] != 0 { u32(1) << k } else { 0 }
  }

  bits
}

inline fn first_in(heads: [Slot]) -> Slot {
  require heads.size == group_size

  var in_use: u32 = 0
  for k in 0..group_size {
    in_use |= if heads[k] != nothing { u32(1) << k } else { 0 }
  }

  if in_use == 0 { nothing } else { heads[in_use.trailing_zeros()] }
}

inline fn Buckets.unlink(edit self, node: Int) {
  (next, previous) = (@slots[node], @slots[node + 1])
  @slots[previous] = next
  @slots[next + 1] = previous
}
