// A short log of which items have changed, so that work on them can be put off, and then done once
// for an item that changed many times.

// The log's length bounds the work that's put off, however many items there are.
const max_entries = 32_768

pub type Changes { log: List<u32>, count: Size, is_seen: List<Bool> }
  // README.md promises this number, so it's spelled out.
  claim @count <= @log.size <= 32_768
  claim @items() == 0 or @log.size > 0
  claim every item in 0..@is_seen.size { not @is_seen[item] }
  claim every at in 0..@count { @log[at] < @is_seen.size }

pub spec fn Changes.items(self) -> Int { @is_seen.size }

pub spec fn Changes.has(self, item: Int) -> Bool {
  any at in 0..@count { @log[at] == item }
}

pub fn Changes.new(items: Size) -> Changes {
  claim result.items() == items and (items == 0 or not result.is_full())

  Changes {
    log: List.filled(min(16 * items, max_entries), u32(0)),
    count: 0,
    is_seen: List.filled(items, false),
  }
}

// A full log has to be drained before the next note.
pub fn Changes.is_full(self) -> Bool { @count == @log.size }

pub inline fn Changes.note(edit self, item: u32) {
  proved require item < @items(), not @is_full()
  claim @items() == (old self).items()
  claim every other in 0..@items() { @has(other) == (other == item or (old self).has(other)) }

  @log[@count] = item
  @count += 1
}

// Empties the log, and returns each item that was in it once, in the order of their last changes.
pub inline fn Changes.drain(edit self) -> edit [u32] {
  (first, end) = @take_last_notes()
  @log[first..end]
}

// Returns where in the log it has left them.
fn Changes.take_last_notes(edit self) -> (Size, Size) {
  claim @items() == (old self).items() and @count == 0 and @log.size == old @log.size
  claim result.0 <= result.1 <= @log.size
  claim every at in result.0..result.1 { @log[at] < @items() }
  claim every item in 0..@items() {
    if (old self).has(item) {
      any at in result.0..result.1 { @log[at] == item }
    }
  }

  count = replace(edit @count, 0)

  // The last note of each item is moved to the back. A branch here would often be mispredicted.
  var first = count
  for at in reverse 0..count {
    invariant at <= first <= count
      and @log.size == old @log.size
      and @is_seen.size == old @is_seen.size
    invariant every k in 0..at { @log[k] == (old @log)[k] }
    invariant every k in at..count { @is_seen[(old @log)[k]] }
    invariant every k in first..count { @log[k] < @is_seen.size }
    invariant every seen in 0..@is_seen.size {
      if @is_seen[seen] {
        any k in first..count { @log[k] == seen }
      }
    }

    item = @log[at]
    @log[first - 1] = item
    first -= Int(not replace(edit @is_seen[item], true))
  }

  for at in first..count {
    invariant @is_seen.size == old @is_seen.size
    invariant every seen in 0..@is_seen.size {
      if @is_seen[seen] {
        any k in at..count { @log[k] == seen }
      }
    }

    @is_seen[@log[at]] = false
  }

  (first, count)
}
