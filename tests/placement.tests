// Where a small run goes, and when it's refused.

import hugepages { Allocator, Layout, NoRoom, Span }
import ./helpers { drawn, picture, place, tiny }

// Returns what a region looks like after one more run.
fn after_allocating(before: Str, pages: Int) -> Text {
  var allocator = drawn(before)
  _ = allocator.allocate(pages)
  picture(allocator)
}

test after_allocating {
  // The shortest longest run that fits wins, and not the first or the fullest huge page.
  "###..... ..#...#. ######..", 3 => "###..... ..#####. ######.."
  // It's the longest run that counts, even if another huge page has a gap of just the right size.
  "..#..... #####...", 2          => "..#..... #######."
  // A tie goes to the fuller huge page.
  "######.. ..#..#..", 2          => "######## ..#..#.."
  "..#..#.. ######..", 2          => "..#..#.. ########"
  // Within a huge page, the tightest gap is used.
  "...#..#.", 2                   => "...####."
  // An empty huge page is opened only when no partly used one fits.
  "........ #.......", 7          => "........ ########"
  "........ ...#....", 5          => "#####... ...#...."
  "#....... ........", 8          => "#....... ########"
}

test "a region starts out released, and is backed a whole huge page at a time" {
  var allocator = tiny(2)
  expect picture(allocator) == "________ ________"
  span = allocator.allocate(3)
  expect span.first_page == 0 and span.pages == 3
  expect picture(allocator) == "###..... ________"
  counts = allocator.counts
  expect (counts.used, counts.free, counts.released, counts.total) == (3, 5, 8, 16)
}

test "fullness breaks a tie by eighths, and then the huge page that changed last wins" {
  (brief_pages, winner_at) = each((3, 60), (4, 124))
  var allocator = Allocator(Layout { huge_pages: 2, pages_per_huge_page: 64 })
  brief = allocator.allocate(brief_pages)
  expect brief.first_page == 0
  expect place(edit allocator, [60 - brief_pages, 60]) == [brief_pages, 64]
  allocator.free(brief)
  expect allocator.allocate(4).first_page == winner_at
}

test "a freed run joins the gaps on both sides" {
  var allocator = tiny(1)
  a = allocator.allocate(2)
  b = allocator.allocate(2)
  c = allocator.allocate(2)
  _ = allocator.allocate(2)
  allocator.free(a)
  allocator.free(c)
  expect allocator.huge_page(0).longest_run == 2
  allocator.free(b)
  expect allocator.huge_page(0).longest_run == 6
}

test "a run that fits nowhere is refused, and nothing changes" {
  var allocator = drawn("#...#... ...#...#")
  pages = each(4, 8, 17, Int.max_value())
  expect allocator.allocate(pages) fails NoRoom { pages }
  expect picture(allocator) == "#...#... ...#...#"
}

test "a refusal hides no huge page from later requests" {
  // Drawing this leaves stale hints for longer runs, which the refused search drops.
  var allocator = drawn("#...#### ######.. #.######")
  pages = each(4..=8)
  expect allocator.allocate(pages) fails NoRoom { pages }
  for first_page in [17, 14, 15, 1, 2, 3] { expect allocator.allocate(1).first_page == first_page }
}

test "a huge page with more gaps than can be listed is filled, released and drained" {
  var allocator = Allocator(Layout { huge_pages: 1, pages_per_huge_page: 32 })
  var kept = List<Span>(), unwanted = List<Span>()
  for pages in [2, 1, 1, 3, 1, 1, 2, 1, 1, 1, 1, 5] {
    unwanted.push(allocator.allocate(pages))
    kept.push(allocator.allocate(1))
  }

  for span in take unwanted { allocator.free(span) }
  expect picture(allocator) == "..#.#.#...#.#.#..#.#.#.#.#.....#"
  expect allocator.release(1).pages == 20
  for (pages, first_page) in [(2, 0), (1, 3), (3, 7), (5, 26), (2, 15), (1, 5), (1, 11)] {
    span = allocator.allocate(pages)
    expect span.first_page == first_page
    kept.push(span)
  }

  expect picture(allocator) == "#############_####_#_#_#_#######"
  for span in take kept { allocator.free(span) }
  expect allocator.counts.released == 32
}
