const limit = 330  // Six words, in a tree with room for eight.

type Number = Int where 0 <= it < limit
data Stroke { from: Number, length: u8, is_added: Bool }

fn plain_last(members: [Bool], length: Int) -> Size? {
  var streak = 0
  for at, is_member in reverse members {
    streak = if is_member { streak + 1 } else { 0 }
    if streak == length { return at }
  }

  none
}

test "it agrees with a list of Bools" (strokes: List<Stroke>) {
  var set = Stretches(limit), plain = List.filled(limit, false)
  for stroke in strokes {
    for number in stroke.from..min(stroke.from + stroke.length, limit) {
      if stroke.is_added { set.add(number) } else { set.remove(number) }
      plain[number] = stroke.is_added
    }

    expect set.is_empty() == not plain.has(true)
    expect set.first() == plain.find(true)
    for length in [1, 2, 3, 17, 63, 64, 65, 128, 129, 257, Int(stroke.length) + 1] {
      expect set.last(length) == plain_last(plain, length)
    }
  }
}

test "a full set is one stretch, until its middle is removed" {
  size = each(1, 63, 64, 65, 256, 257)
  var set = Stretches(size)
  for number in 0..size { set.add(number) }
  expect set.last(size) == 0 and set.last(size + 1) is none and set.last(1) == size - 1

  set.remove(size / 2)
  expect set.last(size / 2 + 1) is none
}
