const size = 200  // Three words and part of a fourth.

type Position = Int where 0 <= it <= size
data Stroke { from: Position, length: u8, is_set: Bool }

// Applies the strokes to a Bitmap and to a plain list.
fn painted(strokes: [Stroke]) -> (Bitmap, List<Bool>) {
  var bitmap = Bitmap(size), plain = List.filled(size, false)
  for stroke in strokes {
    to = min(stroke.from + stroke.length, size)
    if stroke.from == to { continue }
    if stroke.is_set {
      bitmap.set_range(stroke.from, to)
    } else {
      expect bitmap.clear_range(stroke.from, to) == plain[stroke.from..to].count(bit => bit)
    }

    plain[stroke.from..to].fill(stroke.is_set)
  }

  (bitmap, plain)
}

fn plain_gaps(bits: [Bool], from: Size, to: Size) -> List<Gap> {
  var gaps = List<Gap>()
  for at in from..to {
    if bits[at] { continue }
    if at == from or bits[at - 1] { gaps.push(Gap { start: at, size: 0 }) }
    gaps[gaps.size - 1].size += 1
  }

  gaps
}

test "it agrees with a list of Bools" (strokes: List<Stroke>, a: Position, b: Position) {
  (bitmap, plain) = painted(strokes)
  for at in 0..size { expect bitmap.has(at) == plain[at] }

  for (from, to) in [(min(a, b), max(a, b)), (0, size), (64, 128)] {
    part = plain[from..to]
    expect bitmap.next_set(from, to) == from + (part.find(true) else part.size)
    expect bitmap.after_last_set(from, to) == from + (part.find_last(true) else -1) + 1

    gaps = plain_gaps(plain, from, to)
    expect bitmap.next_gap(from, to) == gaps.first()
    var visited = List<Gap>()
    bitmap.each_gap(from, to, gap => visited.push(gap))
    expect visited == gaps
    for wanted in [1, 2, 7, 64, 65] {
      fitting = gaps.filter(gap => gap.size >= wanted)
      expect bitmap.tightest_gap(from, to, wanted) == fitting.min_by(gap => (gap.size, gap.start))
    }
  }
}

test "a range that ends at the edge of the last word stays inside it" {
  var bitmap = Bitmap(128)
  expect bitmap.next_gap(0, 128) == Gap { start: 0, size: 128 }
  bitmap.set_range(0, 128)
  expect bitmap.next_gap(0, 128) is none and bitmap.next_gap(128, 128) is none
  expect bitmap.clear_range(63, 128) == 65
  expect bitmap.after_last_set(0, 128) == 63
}
