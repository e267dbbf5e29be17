// Files numbered items under small keys, and finds an item with the lowest key from some key on. No
// call's time depends on the number of items.
//
// Each key has a doubly linked list of its items, and two levels of bits say which lists have any.

import ./bitmap { Bitmap }

// Marks the end of a list. No item has this number.
const nothing: u32 = 0xffff_ffff

type Link { key: Size, previous: u32, next: u32 }

pub type Buckets {
  links: List<Link>,
  heads: List<u32>,
  keys_in_use: Bitmap,
  groups_in_use: Bitmap,  // A group is 64 keys, which are one word of keys_in_use.
}

// Items and keys are both numbered from 0.
pub fn Buckets.new(items: Size, keys: Size) -> Buckets {
  require items <= nothing

  groups = keys.ceil_div(64)
  Buckets {
    links: List.filled(items, Link { key: 0, previous: nothing, next: nothing }),
    heads: List.filled(groups * 64, nothing),
    keys_in_use: Bitmap(groups * 64),
    groups_in_use: Bitmap(groups),
  }
}

// Files an item, which mustn't be filed already.
pub fn Buckets.insert(edit self, item: Size, key: Size) {
  next = replace(edit @heads[key], u32(item))
  @links[item] = Link { key, previous: nothing, next }
  if next != nothing {
    @links[next].previous = u32(item)
  } else {
    @keys_in_use.set(key)
    @groups_in_use.set(key >> 6)
  }
}

// Removes an item, which has to be filed.
pub fn Buckets.remove(edit self, item: Size) {
  Link { key, previous, next } = @links[item]
  if next != nothing { @links[next].previous = previous }
  if previous != nothing {
    @links[previous].next = next
    return
  }

  if @heads[key] != item { panic("only a filed item is removed") }
  @heads[key] = next
  if next == nothing {
    @keys_in_use.clear(key)
    if @keys_in_use.is_word_clear(key >> 6) { @groups_in_use.clear(key >> 6) }
  }
}

// Returns an item with the lowest key that's at least `key`. Of several, it's the last one filed.
pub fn Buckets.first_from(self, key: Size) -> Size? {
  groups = @heads.size >> 6
  if key >= @heads.size { return none }

  next_group = (key >> 6) + 1
  nearby = @keys_in_use.next_set(key, next_group * 64)
  if nearby < next_group * 64 { return @heads[nearby] }

  group = @groups_in_use.next_set(next_group, groups)
  if group == groups { return none }
  @heads[@keys_in_use.next_set(group * 64, @heads.size)]
}
