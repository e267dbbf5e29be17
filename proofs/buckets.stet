// What it means for the links to be right, and why each change keeps them so.

part of buckets

// For each slot, these are the head of the list that it's in, or else nothing, and when it was
// filed. A head is in its own list. The times fall along a list, so the links can't go round in a
// circle.
spec data Filing { heads: List<Int>, times: List<Int>, now: Int }

spec fn Filing.blank(slots: Int, first_node: Int) -> Filing {
  Filing {
    heads: range_list(0, slots)
      .map(slot => if first_head <= slot < first_node { slot } else { nothing }),
    times: range_list(0, slots).map(_ => 0),
    now: 1,
  }
}

spec fn Filing.moved(self, node: Int, head: Int) -> Filing {
  require 0 <= node < @heads.size, node < @times.size

  Filing {
    heads: @heads.with_item_at(node, head),
    times: @times.with_item_at(node, @now),
    now: @now + 1,
  }
}

spec fn is_node(slots: [Int], first_node: Int, slot: Int) -> Bool {
  first_node <= slot < slots.size - 1 and slot % 2 == 0
}

spec fn has_shape(slots: [Int], first_node: Int, filing: Filing) -> Bool {
  first_head <= first_node <= slots.size
    and first_node % group_size == 0
    and slots.size % 2 == 0
    and filing.heads.size == slots.size
    and filing.times.size == slots.size
}

spec fn is_linked(slots: [Int], first_node: Int, filing: Filing) -> Bool {
  has_shape(slots, first_node, filing)
    and (every slot in 0..slots.size { filing.times[slot] < filing.now })
    and (every slot in 0..first_node {
      filing.heads[slot] == if slot < first_head { nothing } else { slot }
    })
    and (every slot in 0..slots.size { links_on(slots, first_node, filing, slot) })
    and (every slot in first_node..slots.size { links_back(slots, first_node, filing, slot) })
}

spec fn links_on(slots: [Int], first_node: Int, filing: Filing, slot: Int) -> Bool {
  require has_shape(slots, first_node, filing), 0 <= slot < slots.size

  next = slots[slot]
  filing.heads[slot] == nothing
    or next == nothing
    or (is_node(slots, first_node, next)
      and slots[next + 1] == slot
      and filing.heads[next] == filing.heads[slot]
      and (slot < first_node or filing.times[next] < filing.times[slot]))
}

spec fn links_back(slots: [Int], first_node: Int, filing: Filing, node: Int) -> Bool {
  require has_shape(slots, first_node, filing), 0 <= node < slots.size

  head = filing.heads[node]
  head == nothing
    or (is_node(slots, first_node, node)
      and first_head <= head < first_node
      and 0 <= slots[node + 1] < slots.size
      and slots[slots[node + 1]] == node
      and filing.heads[slots[node + 1]] == head)
}

spec fn leads(slots: [Int], first_node: Int, filing: Filing, first: Int, node: Int) -> Bool {
  require has_shape(slots, first_node, filing), is_node(slots, first_node, node)

  is_node(slots, first_node, first) and (first == node or filing.times[first] > filing.times[node])
}

// A filed node's list starts with it or with a newer one. This walks back from the node to its
// head.
proof fn heads_its_list(slots: [Int], first_node: Int, filing: Filing, node: Int) {
  require is_linked(slots, first_node, filing),
    is_node(slots, first_node, node),
    filing.heads[node] != nothing
  decreases filing.now - filing.times[node]

  spec head = filing.heads[node]
  claim first_head <= head < first_node and leads(slots, first_node, filing, slots[head], node)

  previous = slots[node + 1]
  if previous >= first_node { heads_its_list(slots, first_node, filing, previous) }
}

proof fn linking_keeps_links(
  before: [Int],
  after: [Int],
  first_node: Int,
  filing: Filing,
  node: Int,
  head: Int,
) {
  require is_linked(before, first_node, filing), is_node(before, first_node, node)
  require filing.heads[node] == nothing, first_head <= head < first_node

  spec next = before[head]

  require after.size == before.size, after[node] == next, after[node + 1] == head
  require every slot in 2..after.size {
    slot == node
      or slot == node + 1
      or after[slot] == if slot == head or slot == next + 1 { node } else { before[slot] }
  }

  claim is_linked(after, first_node, filing.moved(node, head))
}

proof fn lowest_bit(bits: u32) {
  require bits != 0

  spec lowest = bits.trailing_zeros()
  claim has_bit32(bits, lowest)
  claim every k in 0..32 {
    if has_bit32(bits, k) { k >= lowest }
  }

  claim every k in 0..32 {
    has_bit32(bits & (bits - 1), k) == (has_bit32(bits, k) and k != lowest)
  }
}
