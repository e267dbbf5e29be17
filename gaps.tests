import ./bitmap { Bitmap }

type Few = Int where 1 <= it <= 6
type Place = Int where 0 <= it < 60
type Step = add(Place, Few) | take_tightest(Few)

test "it agrees with a bitmap, at both ends of the largest huge page" (steps: List<Step>) {
  from = each(0, max_pages - 60)
  to = from + 60
  var gaps = Gaps(), used = Bitmap(to)
  used.set_range(from, to)
  for step in steps {
    match step {
      :add(place, size) => {
        (start, end) = (from + place, min(from + place + size, to))
        if gaps.is_full() or used.next_gap(start, end) is not none { continue }
        gaps.add(start, end - start)
        _ = used.clear_range(start, end)
      }
      :take_tightest(pages) => {
        gap = used.tightest_gap(from, to, pages) else continue
        expect gaps.take_tightest(pages) == gap.start
        used.set_range(gap.start, gap.start + pages)
      }
    }

    expect gaps.longest() == used.longest_gap(from, to)
  }
}

test "a full row gives up its gaps tightest first, and the lowest of a tie first" {
  var gaps = Gaps()
  for position in reverse 0..capacity { gaps.add(4 * position, 2 - position % 2) }
  expect gaps.is_full()
  for position in 1..capacity by 2 { expect gaps.take_tightest(1) == 4 * position }
  for position in 0..capacity by 2 { expect gaps.take_tightest(2) == 4 * position }
  expect gaps.longest() == 0
}

test "one gap can be all of the largest huge page" {
  var gaps = Gaps()
  gaps.add(0, 1)
  gaps.add(max_pages - 1, 1)
  gaps.add(1, max_pages - 2)
  expect gaps.longest() == max_pages
  expect gaps.take_tightest(max_pages - 1) == 0 and gaps.take_tightest(1) == max_pages - 1
}
