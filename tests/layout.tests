// A layout's defaults, and how large it can be.

import hugepages { Allocator, Layout, TooLarge }

test "a huge page is 512 pages of 64 bytes, unless the layout says otherwise" {
  layout = Layout { huge_pages: 1 }
  expect layout.pages_per_huge_page == 512 and layout.bytes_per_page == 64
}

test "a layout that's too large is refused before any memory is taken" {
  layout = each(
    Layout { huge_pages: 1 << 32, pages_per_huge_page: 1, bytes_per_page: 1 },
    Layout { huge_pages: Int.max_value() },
    Layout { huge_pages: 1, bytes_per_page: 1 << 50 },
    Layout { huge_pages: 1, bytes_per_page: Int.max_value() },
  )

  expect Allocator(layout) fails TooLarge {}
}
