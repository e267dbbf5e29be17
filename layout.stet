// The shape of a region, and the counts of its pages.

// The set of empty huge pages, in stretches.stet, is only proved for numbers below 2^32.
const max_huge_pages = 0xffff_ffff

// A list can hold no more than this, so there can't be more pages either.
pub const max_bytes = 1 << 48

pub type Positive = Int where it >= 1

// The defaults are x86-64's 512 pages to a huge page, with each page scaled down from 4 KiB.
pub data Layout {
  huge_pages: Positive,
  pages_per_huge_page: Positive = 512,
  bytes_per_page: Positive = 64,
}

// The layout has more huge pages than can be indexed, or more bytes than a list can hold.
pub data TooLarge {}

TooLarge is Shown {
  fn text(self) -> Text {
    "a region has at most {max_huge_pages} huge pages and {max_bytes} bytes"
  }
}

internal fn Layout.total_pages(self) -> Size fails TooLarge {
  claim if succeeds {
    result == @huge_pages * @pages_per_huge_page
      and result * @bytes_per_page <= max_bytes
      and @huge_pages <= max_huge_pages
  }

  pages = @huge_pages.checked_mul(@pages_per_huge_page) else fail TooLarge {}
  bytes = pages.checked_mul(@bytes_per_page) else fail TooLarge {}
  if @huge_pages > max_huge_pages or bytes > max_bytes { fail TooLarge {} }
  pages
}

// Divides by a fixed number. A huge page's size is nearly always a power of two, and then that's a
// shift, which is much quicker.
internal type Divisor { internal readonly by: Positive, shift: Int }
  claim if 0 <= @shift < 64 { @by == 1 << @shift }

internal fn Divisor.new(by: Positive) -> Divisor {
  Divisor { by, shift: if by.is_power_of_two() { by.trailing_zeros() } else { -1 } }
}

internal inline fn Divisor.divide(self, number: Int) -> Int {
  claim if number >= 0 { result == number / @by }

  if 0 <= @shift < 64 { number >> @shift } else { number / @by }
}

// Each page is in one of three states. A used page is in a run. A free page isn't, but still has
// memory behind it. A released page's memory has been given back.
pub type PageState = used | free | released

pub type Counts {
  pub readonly total: Size,
  pub readonly used: Size,
  pub readonly free: Size,
  pub readonly released: Size,
}
  claim @used + @free + @released == @total

// The pages that have memory behind them.
pub fn Counts.backed(self) -> Size { @used + @free }

internal fn Counts.all_released(total: Size) -> Counts {
  claim result.total == total and result.released == total

  Counts { total, used: 0, free: 0, released: total }
}

// Gives released pages memory again, which makes them free.
internal fn Counts.back(edit self, pages: Size) {
  @released -= pages
  @free += pages
}

internal fn Counts.occupy(edit self, pages: Size) {
  @free -= pages
  @used += pages
}

internal fn Counts.vacate(edit self, pages: Size) {
  @used -= pages
  @free += pages
}

internal fn Counts.release(edit self, pages: Size) {
  @free -= pages
  @released += pages
}
