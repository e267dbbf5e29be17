// Files numbered items under small keys, and finds an item with the lowest key from some key on. No
// call's time depends on the number of items.
//
// Each key has a doubly linked list of its items, and two levels of bits say which lists have any.
// Whether an item is first or last in its list can't be predicted, so nothing here branches on it.

import ./bitmap { Bitmap }

// Ends a list. It's the place of a spare node, which absorbs the writes that have no item to go to.
const nothing = 0

// The spare node takes a whole group's slots, so that a group of keys is one word of `in_use`.
const first_head = 64

type Slot = Int where 0 <= it < 1 << 55

pub type Buckets {
  // After the spare node comes a slot for each key, with its first node, and then each item's node.
  // A node is two slots, which hold the next node and the slot that points to this one.
  slots: List<Slot>,
  first_node: Slot,
  in_use: Bitmap,         // A bit for each slot, which is set for the keys that have items.
  groups_in_use: Bitmap,  // A bit for each word of in_use.
}

// Items and keys are both numbered from 0.
pub fn Buckets.new(items: Size, keys: Size) -> Buckets {
  first_node = first_head + keys.round_up(64)
  slots = first_node + 2 * items
  Buckets {
    slots: List.filled(slots, nothing),
    first_node,
    in_use: Bitmap(slots),
    groups_in_use: Bitmap(slots.ceil_div(64)),
  }
}

// Files an item under a key, in place of any that it had.
pub inline fn Buckets.file(edit self, item: Int, key: Int) {
  node = @first_node + 2 * item
  head = first_head + key
  @unlink(node)
  next = replace(edit @slots[head], node)
  @slots[node] = next
  @slots[node + 1] = head
  @slots[next + 1] = node
  @in_use.set(head)
  @groups_in_use.set(head >> 6)
}

// Removes an item, if it's filed.
pub fn Buckets.remove(edit self, item: Int) {
  node = @first_node + 2 * item
  @unlink(node)
  @slots[node] = nothing
  @slots[node + 1] = nothing
}

// Returns an item with the lowest key that's at least `key`. Of several, it's the last one filed.
pub inline fn Buckets.first_from(self, key: Int) -> Int? {
  from = first_head + key
  if from >= @first_node { return none }

  nearby = @in_use.word(from >> 6) >> (from & 63)
  head = if u32.wrap(nearby) != 0 { from + nearby.trailing_zeros() } else { try @search(from) }
  (@slots[head] - @first_node) >> 1
}

inline fn Buckets.search(self, from: Size) -> Int? {
  next_group = (from >> 6) + 1
  nearby = @in_use.next_set(from, next_group * 64)
  if nearby < next_group * 64 { return nearby }

  group = @groups_in_use.next_set(next_group, @first_node >> 6)
  if group == @first_node >> 6 { return none }
  group * 64 + @in_use.word(group).trailing_zeros()
}

inline fn Buckets.unlink(edit self, node: Slot) {
  (next, previous) = (@slots[node], @slots[node + 1])
  @slots[previous] = next
  @slots[next + 1] = previous
  @in_use.clear_if(next == nothing, previous)
  @groups_in_use.clear_if(@in_use.word(previous >> 6) == 0, previous >> 6)
}
