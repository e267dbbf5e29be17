type Few = Int where 0 <= it < 5

test "each item is visited once, in the order of the last changes" (rounds: List<List<Few>>) {
  var changes = Changes(5)
  for notes in rounds {
    var expected = List<u32>()
    for item in notes {
      if changes.is_full() { break }
      changes.note(u32(item))
      expected.retain(other => other != u32(item))
      expected.push(u32(item))
    }

    expect changes.drain() == expected
  }
}

test "at most 32,768 changes are put off, however many items there are" {
  var changes = Changes(each(32_768, 1 << 20)), notes = 0
  while not changes.is_full() {
    changes.note(u32(notes))
    notes += 1
  }

  expect notes == 32_768  // README.md promises this number.
}
