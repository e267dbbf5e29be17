// Rules that take several calls to state. Nothing calls these functions, which are here for their
// claims. They stand in for any caller, since `bytes` lends a place and can't have claims itself.

part of hugepages

// `bytes` only returns if the span is one of the allocator's runs. It then gives all the bytes of
// that run's pages, and no others.
internal fn bytes_are_the_runs_own(allocator: Allocator, span: Span) -> List<u8> {
  spec start = span.first_page * allocator.layout.bytes_per_page
  spec end = (span.first_page + span.pages) * allocator.layout.bytes_per_page
  claim span.allocator_id == allocator.id and allocator.run_at(span.first_page) == span.pages
  claim result == allocator.region.memory.bytes[start..end]

  copy allocator.bytes(span)
}

// A span that the allocator holds is never refused, by `bytes` or by `free`.
internal fn a_held_span_is_accepted(edit allocator: Allocator, take span: Span) {
  claim never panics

  if not allocator.holds(span) { return }
  allocator.bytes(span).fill(1)
  allocator.free(span)
}

// A small run that had room elsewhere never takes the room that an oversized one needs to come
// back.
internal fn an_oversized_run_can_come_back(
  take allocator: Allocator,
  large: Positive,
  small: Positive,
) {
  spec was = old allocator
  spec size = was.region.size

  proved require large > allocator.region.size
  proved require any state in allocator.region.states {
    not state.is_lent and rules.fits(state, allocator.region.size, small)
  }

  claim never fails NoRoom
  claim if old allocator.limit is none { succeeds }

  owner = allocator.allocate(large) catch _ { return }
  spec first = owner.first_page / size
  spec opened = allocator.region.states
  proof an_ordinary_fit_remains(was.region.states, allocator, small)
  _other = allocator.allocate(small)
  prove _other.first_page + small <= was.region.start(_other.first_page / size) + size
  proof a_new_tail_is_passed_over(was.region.states, opened, size, small, _other.first_page / size)
  allocator.free(owner)
  proof a_run_elsewhere_leaves_room(was, allocator, _other, first, first + large.ceil_div(size))
  prove first < allocator.layout.huge_pages and allocator.fits_in_empty(first, large)
  _ = allocator.allocate(large)
}

// If a limit is refused, no release on the same terms could have kept it.
internal fn a_refused_limit_is_out_of_reach(
  edit allocator: Allocator,
  limit: Limit,
  pages: Size,
  max_broken: Size,
) -> Bool {
  require limit.may_break or max_broken == 0
  claim result

  _ = allocator.set_limit(limit.pages, limit.may_break) catch _ {
    _ = allocator.release(pages, max_broken)
    return allocator.counts.backed() > limit.pages
  }

  allocator.counts.backed() <= limit.pages
}

internal type Use = read_it | write_it | grow_it | free_it

// Whatever is done with a span from an allocator with a different id, it doesn't go through.
internal fn a_stray_span_is_refused(
  edit mine: Allocator,
  edit other: Allocator,
  pages: Positive,
  use: Use,
) {
  claim if succeeds { old mine.id == old other.id }

  var stray = other.allocate(pages)
  match use {
    :read_it => _ = mine.bytes(stray).size
    :write_it => mine.bytes(stray).fill(1)
    :grow_it => mine.grow(edit stray, 1) catch _ {}
    :free_it => mine.free(stray)
  }
}

internal type Call =
  | allocate(Positive)
  | release(Size, Size)
  | set_limit(Limit)
  | remove_limit
  | grow_theirs(Positive)
  | free_theirs
  | write_theirs(Size, u8)

// Whatever someone else does, my run is still there, and each of its bytes is as I left it.
internal fn only_i_change_my_bytes(
  edit allocator: Allocator,
  mine: Span,
  at: Size,
  take theirs: Span,
  call: Call,
) -> Bool {
  require theirs.first_page != mine.first_page
    or theirs.pages != mine.pages
    or theirs.allocator_id != mine.allocator_id
  claim result

  byte = allocator.bytes(mine)[at]
  proof a_byte_is_in_its_run(allocator, mine, at)
  match call {
    :allocate(pages) => _ = allocator.allocate(pages) catch _ {}
    :release(pages, max_broken) => _ = allocator.release(pages, max_broken)
    :set_limit(limit) => _ = allocator.set_limit(limit.pages, limit.may_break) catch _ {}
    :remove_limit => allocator.remove_limit()
    :grow_theirs(pages) => allocator.grow(edit theirs, pages) catch _ {}
    :free_theirs => allocator.free(theirs)
    :write_theirs(their_at, value) => {
      allocator.bytes(theirs)[their_at] = value
      proof a_byte_is_in_its_run(allocator, theirs, their_at)
    }
  }

  proof a_byte_is_in_its_run(allocator, mine, at)
  allocator.holds(mine) and allocator.bytes(mine)[at] == byte
}

// Whether or not my run grows, it's where it was, its span is good, and each of its bytes is as I
// left it.
internal fn growing_keeps_my_bytes(
  edit allocator: Allocator,
  edit mine: Span,
  at: Size,
  pages: Positive,
) -> Bool {
  claim result

  (first_page, byte) = (mine.first_page, allocator.bytes(mine)[at])
  allocator.grow(edit mine, pages) catch _ {}
  proof a_byte_is_in_its_run(allocator, mine, at)
  allocator.holds(mine) and mine.first_page == first_page and allocator.bytes(mine)[at] == byte
}

// Asking to grow a span that the allocator holds is never taken for a misuse.
internal fn a_held_span_may_ask_to_grow(
  edit allocator: Allocator,
  edit span: Span,
  pages: Positive,
) {
  claim never panics except [Totals.add]

  if allocator.holds(span) {
    allocator.grow(edit span, pages) catch _ {}
  }
}

// Whatever is written to a run, no idle page changes, and no page becomes dirty unnoticed.
internal fn writing_leaves_idle_pages_alone(edit allocator: Allocator, span: Span, contents: [u8]) {
  spec was = old allocator.region
  claim every at, byte in allocator.region.memory.bytes {
    byte == was.memory.bytes[at] or was.pages.get(page_of(at, was.memory.bytes_per_page)) == :used
  }

  claim if was.knows_dirty_pages() { allocator.region.knows_dirty_pages() }

  allocator.bytes(span).copy_from(contents)
}

// A new run, or one that grows, finds zeros in each page that was released, and in any other page
// the bytes that were left there.
internal fn a_run_finds_zeros_or_what_was_left(
  edit allocator: Allocator,
  edit span: Span,
  is_growth: Bool,
  pages: Positive,
  at: Size,
) -> u8 {
  spec was = old allocator.region
  proved require allocator.region.knows_dirty_pages()  // Every allocator does, after any calls.
  claim if succeeds {
    place = span.first_page * was.memory.bytes_per_page + at
    is_released = was.pages.get(page_of(place, was.memory.bytes_per_page)) == :released
    result == if is_released { 0 } else { was.memory.bytes[place] }
  }

  if is_growth { allocator.grow(edit span, pages) } else { span = allocator.allocate(pages) }
  byte = allocator.bytes(span)[at]
  proof a_byte_is_in_its_run(allocator, span, at)
  byte
}
