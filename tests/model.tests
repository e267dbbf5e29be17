// Follows an allocator with a plain list of pages, and judges each of its choices by scanning that
// list. It's written from the spec, so it accepts any way of breaking a tie.

import hugepages { Allocator, Layout, PageState, Released, Span, Summary }
import random

// The pages of each huge page, and which huge pages are lent tails.
type Model { rows: List<List<PageState>>, size: Int, tails: Set<Int> = Set() }

fn count(row: [PageState], state: PageState) -> Int { row.count(page => page == state) }
fn is_empty(row: [PageState]) -> Bool { not row.has(:used) }
fn is_broken(row: [PageState]) -> Bool { row.has(:used) and row.has(:released) }

fn longest_run(row: [PageState]) -> Int {
  var longest = 0, streak = 0
  for page in row {
    streak = if page == :used { 0 } else { streak + 1 }
    longest = max(longest, streak)
  }

  longest
}

// The shortest longest run that fits, among the tails or among the other partly used huge pages.
fn Model.shortest_fit(self, pages: Int, in_tail: Bool) -> Int? {
  var longest_runs = List<Int>()
  for index, row in @rows {
    if not is_empty(row) and @tails.has(index) == in_tail { longest_runs.push(longest_run(row)) }
  }

  longest_runs.filter(run => run >= pages).min()
}

fn Model.has_room(self, pages: Int) -> Bool {
  var streak = 0
  for row in @rows {
    streak = if is_empty(row) { streak + @size } else { 0 }
    if streak >= pages { return true }
  }

  @rows.any(row => longest_run(row) >= pages)
}

fn Model.allocated(edit self, first: Int, pages: Int) {
  (low, high) = (first / @size, (first + pages - 1) / @size)
  ordinary = @shortest_fit(pages, in_tail: false)
  if (ordinary else @shortest_fit(pages, in_tail: true)) is some(shortest) {
    expect low == high and not is_empty(@rows[low]) and longest_run(@rows[low]) == shortest
    expect @tails.has(low) == (ordinary is none)
  } else {
    expect first % @size == 0
    if pages > @size and pages % @size != 0 { @tails.add(high) }
    for index in low..=high {
      expect is_empty(@rows[index])
      @rows[index].fill(:free)
    }
  }

  for page in first..first + pages {
    expect @rows[page / @size][page % @size] != :used
    @rows[page / @size][page % @size] = :used
  }
}

// Grows a run if it has room, and returns whether it did.
fn Model.grow(edit self, first: Int, pages: Int, more: Int) -> Bool {
  (end, index) = (first + pages, (first + pages - 1) / @size)
  for page in end..end + more {
    if page / @size != index or @rows[index][page % @size] == :used { return false }
  }

  for page in end..end + more { @rows[index][page % @size] = :used }
  if pages > @size and (end + more) % @size == 0 { _ = @tails.swap_remove(index) }
  true
}

fn Model.freed(edit self, first: Int, pages: Int) {
  for page in first..first + pages { @rows[page / @size][page % @size] = :free }
  if pages > @size { _ = @tails.swap_remove((first + pages - 1) / @size) }
  for edit row in @rows {
    if is_empty(row) and row.has(:released) { row.fill(:released) }
  }
}

// The most pages that any release could give, if it broke up this many huge pages.
fn Model.most_releasable(self, breaks: Int) -> Int {
  var harmless = 0, intact = List<Int>()
  for row in @rows {
    free = count(row, :free)
    if is_empty(row) or is_broken(row) { harmless += free } else { intact.push(free) }
  }

  harmless + intact.sorted().last_items(breaks).sum()
}

fn Model.released(edit self, after: [List<PageState>], asked: Int, limit: Int, report: Released) {
  var pages = 0, whole = 0, broken = 0
  for index, row in @rows {
    if after[index] == row { continue }
    expect after[index] == row.map(page => if page == :used { page } else { :released })
    pages += count(row, :free)
    if is_empty(row) { whole += 1 } else if not is_broken(row) { broken += 1 }
    if not is_empty(row) { expect not after.any(other => count(other, :free) == @size) }
  }

  expect report == Released { pages, whole, broken }
  expect min(asked, @most_releasable(limit)) <= pages < asked + @size
  expect broken <= limit
  if broken > 0 { expect @most_releasable(broken - 1) < asked }
  @rows = after
}

fn Model.summary(self) -> Summary {
  intact = @rows.filter(row => not is_empty(row) and not is_broken(row))
  Summary {
    intact: intact.size,
    broken: @rows.count(row => is_broken(row)),
    empty_backed: @rows.count(row => count(row, :free) == @size),
    released: @rows.count(row => count(row, :released) == @size),
    used_in_intact: intact.sum(row => count(row, :used)),
  }
}

// A run, and the byte that it was filled with.
type Held { span: Span, mark: u8 }

type Trial { allocator: Allocator, model: Model, held: List<Held> = [], last_mark: u8 = 0 }

fn Trial.new(huge_pages: Int, size: Int) -> Trial {
  Trial {
    allocator: Allocator(Layout { huge_pages, pages_per_huge_page: size, bytes_per_page: 2 }),
    model: Model { rows: List.filled(huge_pages, List.filled(size, PageState.released)), size },
  }
}

fn Trial.allocate(edit self, pages: Int) {
  span = @allocator.allocate(pages) catch _ {
    expect not @model.has_room(pages)
    return
  }

  expect span.pages == pages
  @model.allocated(span.first_page, pages)
  @last_mark = @last_mark % 255 + 1
  @allocator.bytes(span).fill(@last_mark)
  @held.push(Held { span, mark: @last_mark })
}

fn Trial.grow(edit self, pick: Int, more: Int) {
  if @held.is_empty() { return }
  edit held = @held[pick % @held.size]
  pages = held.span.pages
  has_room = @model.grow(held.span.first_page, pages, more)
  @allocator.grow(edit held.span, more) catch _ {
    expect not has_room and held.span.pages == pages
    return
  }

  expect has_room and held.span.pages == pages + more
  @allocator.bytes(held.span)[2 * pages..].fill(held.mark)
}

fn Trial.free(edit self, pick: Int) {
  if @held.is_empty() { return }
  Held { span, mark } = @held.swap_remove(pick % @held.size)
  expect @allocator.bytes(span) == List.filled(2 * span.pages, mark)
  @model.freed(span.first_page, span.pages)
  @allocator.free(span)
}

fn Trial.release(edit self, pages: Int, max_broken: Int) {
  report = @allocator.release(pages, max_broken)
  @model.released(@actual_rows(), pages, max_broken, report)
}

fn Trial.actual_rows(self) -> List<List<PageState>> {
  List.filled_by(@model.rows.size, index => {
    List.filled_by(@model.size, page => @allocator.page_state(index * @model.size + page))
  })
}

fn Trial.compare(self) {
  expect @actual_rows() == @model.rows
  for index, row in @model.rows {
    huge_page = @allocator.huge_page(index)
    expect huge_page.longest_run == longest_run(row) and huge_page.is_broken() == is_broken(row)
    expect huge_page.counts.used == count(row, :used) and huge_page.counts.free == count(row, :free)
    expect huge_page.is_empty() == is_empty(row) and huge_page.is_lent == @model.tails.has(index)
    expect huge_page.is_partly_used() == (row.has(:used) and row.any(page => page != :used))
  }

  pages = @model.rows.flatten()
  counts = @allocator.counts
  expect counts.used == count(pages, :used) and counts.used == @held.sum(held => held.span.pages)
  expect counts.free == count(pages, :free) and counts.released == count(pages, :released)
  expect counts.total == pages.size
  expect @allocator.summary() == @model.summary()
}

// Whatever happened before, the whole region has to come back in one piece.
fn Trial.drain(edit self) {
  while not @held.is_empty() { @free(0) }
  @compare()
  total = @allocator.counts.total
  expect @allocator.release(total).broken == 0 and @allocator.counts.released == total
  everything = @allocator.allocate(total)
  expect @allocator.bytes(everything).all(byte => byte == 0)
}

type Few = Int where 1 <= it <= 9
type Many = Int where 0 <= it <= 30
type Step = small(Few) | any_size(Many) | grow(u8, Few) | free(u8) | release(Many, Many)

test "any steps on a tiny region keep the rules" (huge_pages: Few, size: Few, steps: List<Step>) {
  var trial = Trial(huge_pages, size)
  for step in steps {
    match step {
      :small(pages) => trial.allocate(pages)
      :any_size(extra) => trial.allocate(1 + extra)
      :grow(pick, more) => trial.grow(pick, more)
      :free(pick) => trial.free(pick)
      :release(pages, max_broken) => trial.release(pages, max_broken)
    }

    trial.compare()
  }

  trial.drain()
}

// Generated lists of steps are too short to fill and fragment a larger region.
fn churn(huge_pages: Int, size: Int, steps: Int, seed: Int) {
  var trial = Trial(huge_pages, size), rng = random.new(seed)
  for step in 0..steps {
    is_growing = step * 4 / steps % 2 == 0
    roll = rng.below(100)
    if roll < 5 {
      trial.release(rng.below(3 * size), [0, 1, huge_pages][rng.below(3)])
    } else if roll < (if is_growing { 30 } else { 60 }) {
      trial.free(rng.below(1 << 20))
    } else {
      trial.allocate(1 + rng.below([2, 1 + size / 8, 1 + size / 2, 3 * size][rng.below(4)]))
    }

    if step % 8 == 0 { trial.compare() }
  }

  trial.drain()
}

test "long runs keep the rules, whether or not huge pages line up with words" {
  set_time_limit(120s)
  (huge_pages, size) = each((6, 512), (10, 100), (16, 64), (140, 7))
  churn(huge_pages, size, 1500, seed: each(1, 2))
}

test "random runs on a small region keep the rules" (seed: u32) { churn(8, 12, 200, seed) }
