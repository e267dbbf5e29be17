// A short log of which items have changed, so that work on them can be put off, and then done once
// for an item that changed many times.

// The log's length bounds the work that's put off, however many items there are.
const max_entries = 32_768

pub type Changes { log: List<u32>, count: Size, is_seen: List<Bool> }

pub fn Changes.new(items: Size) -> Changes {
  Changes {
    log: List.filled(min(16 * items, max_entries), u32(0)),
    count: 0,
    is_seen: List.filled(items, false),
  }
}

// A full log has to be drained before the next note.
pub fn Changes.is_full(self) -> Bool { @count == @log.size }

pub inline fn Changes.note(edit self, item: u32) {
  @log[@count] = item
  @count += 1
}

// Empties the log, and visits each item that was in it once, in the order of their last changes.
pub inline fn Changes.drain(edit self, visit: fn(u32)) {
  edit log = @log[..@count]

  // The last note of each item is moved to the back. A branch here would often be mispredicted.
  var first = log.size
  for at in reverse 0..log.size {
    item = log[at]
    log[first - 1] = item
    first -= Int(not replace(edit @is_seen[item], true))
  }

  for item in log[first..] {
    @is_seen[item] = false
    visit(item)
  }

  @count = 0
}
