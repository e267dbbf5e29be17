type Few = Int where 1 <= it <= 6
type Place = Int where 0 <= it < 60
type Step = add(Place, Few) | take_tightest(Few) | take_at(u8, Few)

// Each gap's size and start, which sort in the order that they're chosen in.
fn plain_gaps(is_used: [Bool]) -> List<(Int, Int)> {
  var gaps = List<(Int, Int)>()
  for at in 0..is_used.size {
    if is_used[at] { continue }
    if at == 0 or is_used[at - 1] { gaps.push((0, at)) }
    gaps[gaps.size - 1].0 += 1
  }

  gaps.sorted()
}

fn plain_longest(is_used: [Bool]) -> Int { plain_gaps(is_used).last()?.0 else 0 }

test "it agrees with a list of Bools, at both ends of the largest huge page" (steps: List<Step>) {
  from = each(0, max_pages - 60)
  var gaps = Gaps(), is_used = List.filled(60, true)
  for step in steps {
    match step {
      :add(start, size) => {
        end = min(start + size, 60)
        if gaps.is_full() or is_used[start..end].has(false) { continue }
        is_used[start..end].fill(false)
        joined = plain_gaps(is_used).first_where(gap => 0 <= start - gap.1 < gap.0)
        expect gaps.add(from + start, end - start) == joined?.0
      }
      :take_tightest(pages) => {
        (_, start) = plain_gaps(is_used).first_where(gap => gap.0 >= pages) else continue
        is_used[start..start + pages].fill(true)
        expect gaps.tightest(pages) == from + start
        expect gaps.take_tightest(pages) == (from + start, plain_longest(is_used))
      }
      :take_at(pick, most) => {
        all = plain_gaps(is_used)
        if all.is_empty() { continue }
        (size, start) = all[pick % all.size]
        pages = min(most, size)
        is_used[start..start + pages].fill(true)
        gaps.take_at(from + start, pages)
      }
    }

    expect gaps.longest() == plain_longest(is_used)
    for at in 0..60 { expect gaps.covers(from + at) != is_used[at] }
    for at in 0..=60 {
      size = plain_gaps(is_used).first_where(gap => gap.1 == at)?.0 else 0
      expect gaps.size_from(from + at) == size
    }

    var visited = List<(Int, Int)>()
    gaps.each((start, size) => visited.push((size, start - from)))
    expect visited.sorted() == plain_gaps(is_used)
  }
}

test "a full row gives up its gaps tightest first, and the lowest of a tie first" {
  var gaps = Gaps()
  for position in reverse 0..capacity { _ = gaps.add(4 * position, 2 - position % 2) }
  expect gaps.is_full()
  for position in 1..capacity by 2 { expect gaps.take_tightest(1).0 == 4 * position }
  for position in 0..capacity by 2 { expect gaps.take_tightest(2).0 == 4 * position }
  expect gaps.longest() == 0
}

test "any gap of a full row can be shortened" {
  var gaps = Gaps()
  for position in 0..capacity { _ = gaps.add(4 * position, 3) }
  start = 4 * each(0..capacity)
  gaps.take_at(start, 1)
  expect gaps.is_full() and gaps.size_from(start) == 0 and gaps.size_from(start + 1) == 2
}

test "one gap can be all of the largest huge page" {
  var gaps = Gaps()
  _ = gaps.add(0, 1)
  _ = gaps.add(max_pages - 1, 1)
  _ = gaps.add(1, max_pages - 2)
  expect gaps.longest() == max_pages
  expect gaps.take_tightest(max_pages - 1).0 == 0 and gaps.take_tightest(1).0 == max_pages - 1
}
