// A plain allocator, which makes each choice by a scan. The real one has to give exactly its
// answers, down to ties and the bytes that are left in free pages. model.tests checks the spec's
// rules, and this checks that tuning changes nothing else.

import hugepages {
  Allocator, Layout, Limit, NoRoom, NoRoomToGrow, PageState, Released, Span, Summary, Totals,
}
import random

type Gap { start: Int, size: Int }

// One huge page. Each page holds a single byte.
type Row { pages: List<PageState>, bytes: List<u8>, is_lent: Bool = false, changed_at: Int = 0 }

fn Row.count(self, state: PageState) -> Int { @pages.count(page => page == state) }
fn Row.is_empty(self) -> Bool { not @pages.has(:used) }
fn Row.is_broken(self) -> Bool { 0 < @count(:released) < @pages.size }
fn Row.is_empty_backed(self) -> Bool { @pages.all(page => page == :free) }
fn Row.longest_run(self) -> Int { @gaps().map(gap => gap.size).max() else 0 }

fn Row.gaps(self) -> List<Gap> {
  var gaps = List<Gap>()
  for at, page in @pages {
    if page == :used { continue }
    if at == 0 or @pages[at - 1] == :used { gaps.push(Gap { start: at, size: 0 }) }
    gaps[gaps.size - 1].size += 1
  }

  gaps
}

fn Row.release(edit self) {
  for at in 0..@pages.size {
    if @pages[at] == :free { (@pages[at], @bytes[at]) = (:released, 0) }
  }
}

type Plain {
  rows: List<Row>,
  size: Int,
  now: Int = 0,
  limit: Limit? = none,
  totals: Totals = Totals {},
}

type Answer = at(Int) | no_room | over_limit

fn Plain.touch(edit self, index: Int) {
  @now += 1
  @rows[index].changed_at = @now
}

fn Plain.indexes_where(self, is_wanted: fn(Row) -> Bool) -> List<Int> {
  List.filled_by(@rows.size, index => index).filter(index => is_wanted(@rows[index]))
}

fn Plain.best_empty(self, needed: Int, is_usable: fn(Row) -> Bool) -> Int? {
  firsts = @indexes_where(is_usable).filter(first => {
    first + needed <= @rows.size and @rows[first..first + needed].all(is_usable)
  })

  if needed == 1 { firsts.first() } else { firsts.last() }
}

fn Plain.place(edit self, pages: Int) -> Int? {
  fitting = @indexes_where(row => not row.is_empty() and row.longest_run() >= pages)
  best = fitting.min_by(index => {
    row = @rows[index]
    emptiness = (@size - row.count(:used)) * 8 / @size
    (row.is_lent, row.longest_run(), row.is_broken(), emptiness, -row.changed_at)
  })

  if best is some(index) {
    gap = try @rows[index].gaps().filter(gap => gap.size >= pages).min_by(gap => gap.size)
    return index * @size + gap.start
  }

  needed = pages.ceil_div(@size)
  empty_backed = @best_empty(needed, row => row.is_empty_backed())
  first = try (empty_backed else @best_empty(needed, row => row.is_empty()))
  for edit row in @rows[first..first + needed] { row.pages.fill(:free) }
  @rows[first + needed - 1].is_lent = needed > 1 and pages % @size != 0
  first * @size
}

// It finds out whether a limit can be kept by trying, and goes back to a copy if it can't.
fn Plain.allocate(edit self, pages: Int) -> Answer {
  limit = @limit else return @allocate_freely(pages)
  var trial = copy self
  answer = trial.allocate_freely(pages)
  if trial.keep(limit) is none { return :over_limit }
  self = trial
  answer
}

fn Plain.grow(edit self, first: Int, pages: Int, more: Int) -> Answer {
  limit = @limit else return @grow_freely(first, pages, more)
  var trial = copy self
  answer = trial.grow_freely(first, pages, more)
  if trial.keep(limit) is none { return :over_limit }
  self = trial
  answer
}

fn Plain.set_limit(edit self, limit: Limit) -> Released? {
  var trial = copy self
  released = try trial.keep(limit)
  self = Plain { ..trial, limit }
  released
}

// Releases any excess, and returns none if that falls short.
fn Plain.keep(edit self, limit: Limit) -> Released? {
  excess = @rows.sum(row => @size - row.count(:released)) - limit.pages
  released = @release(excess, if limit.may_break { @rows.size } else { 0 })
  @totals.pages += released.pages
  @totals.whole += released.whole
  @totals.broken += released.broken
  if released.pages < excess { none } else { released }
}

fn Plain.allocate_freely(edit self, pages: Int) -> Answer {
  first = @place(pages) else return :no_room
  for page in first..first + pages { @rows[page / @size].pages[page % @size] = :used }
  @touch((first + pages - 1) / @size)
  :at(first)
}

fn Plain.grow_freely(edit self, first: Int, pages: Int, more: Int) -> Answer {
  (index, start) = ((first + pages - 1) / @size, (first + pages - 1) % @size + 1)
  edit row = @rows[index]
  if start + more > @size or row.pages[start..start + more].has(:used) { return :no_room }
  row.pages[start..start + more].fill(:used)
  if index > first / @size and start + more == @size { row.is_lent = false }
  @touch(index)
  :at(first)
}

fn Plain.free(edit self, first: Int, pages: Int) {
  for page in first..first + pages { @rows[page / @size].pages[page % @size] = :free }
  for index in first / @size..=(first + pages - 1) / @size {
    @touch(index)
    edit row = @rows[index]
    if index > first / @size { row.is_lent = false }
    if row.is_empty() and row.is_broken() { row.release() }
  }
}

fn Plain.release(edit self, pages: Int, max_broken: Int) -> Released {
  var released = Released {}
  while released.pages < pages {
    partly_used = @indexes_where(row => not row.is_empty() and row.pages.has(:free))
    index = @indexes_where(row => row.is_empty_backed()).last()
      else partly_used.min_by(index => {
        row = @rows[index]
        (not row.is_broken(), -row.count(:free), -row.changed_at)
      })
      else break

    if @rows[index].is_empty() {
      released.whole += 1
    } else if not @rows[index].is_broken() {
      if released.broken == max_broken { break }
      released.broken += 1
    }

    released.pages += @rows[index].count(:free)
    @rows[index].release()
    @touch(index)
  }

  released
}

type Pair { real: Allocator, plain: Plain, spans: List<Span> = [] }

fn Pair.new(huge_pages: Int, size: Int, id: Int) -> Pair {
  row = Row { pages: List.filled(size, PageState.released), bytes: List.filled(size, u8(0)) }
  Pair {
    real: Allocator(Layout { huge_pages, pages_per_huge_page: size, bytes_per_page: 1 }, id),
    plain: Plain { rows: List.filled(huge_pages, row), size },
  }
}

fn Pair.allocate(edit self, pages: Int) {
  expected = @plain.allocate(pages)
  span = @real.allocate(pages) catch e {
    expect expected == if e is NoRoom(_) { Answer.no_room } else { Answer.over_limit }
    return
  }

  expect expected == :at(span.first_page)
  @check_and_mark(span)
  @spans.push(span)
}

fn Pair.grow(edit self, pick: Int, more: Int) {
  var span = @spans.remove(pick)
  (first, pages) = (span.first_page, span.pages)
  answer = {
    @real.grow(edit span, more)
    Answer.at(span.first_page)
  } catch e {
    if e is NoRoomToGrow(_) { Answer.no_room } else { Answer.over_limit }
  }

  expect answer == @plain.grow(first, pages, more)
  expect span.first_page == first and span.pages == pages + if answer is :at(_) { more } else { 0 }
  @check_and_mark(span)
  @spans.insert(pick, span)
}

// Mostly asks for the idle pages after a run, or one more, or fewer.
fn Pair.grow_any(edit self, edit rng: random.Rng) {
  if @spans.is_empty() { return }
  pick = rng.below(@spans.size)
  last = @spans[pick].first_page + @spans[pick].pages - 1
  after = @plain.rows[last / @plain.size].pages[last % @plain.size + 1..]
  room = max(after.find(:used) else after.size, 1)
  @grow(pick, [1, room, room + 1, rng.between(1, room)][rng.below(4)])
}

fn Pair.check_and_mark(edit self, span: Span) {
  mark = u8(1 + @plain.now % 255)
  for at, byte in @real.bytes(span) {
    page = span.first_page + at
    expect byte == replace(edit @plain.rows[page / @plain.size].bytes[page % @plain.size], mark)
  }

  @real.bytes(span).fill(mark)
}

fn Pair.free(edit self, pick: Int) {
  if @spans.is_empty() { return }
  span = @spans.swap_remove(pick % @spans.size)
  @plain.free(span.first_page, span.pages)
  @real.free(span)
}

fn Pair.release(edit self, pages: Int, max_broken: Int) {
  expect @real.release(pages, max_broken) == @plain.release(pages, max_broken)
}

// Mostly picks a limit that's close to the used pages or to the backed ones, so that it matters.
fn Pair.change_limit(edit self, edit rng: random.Rng) {
  if rng.below(8) == 0 {
    @real.remove_limit()
    @plain.limit = none
    return
  }

  near = [@real.counts.used, @real.counts.backed()][rng.below(2)]
  pages = rng.between(max(near - @plain.size, 0), near + [2, 3 * @plain.size][rng.below(2)])
  may_break = rng.below(2) == 0
  released = some(@real.set_limit(pages, may_break)) catch _ { none }
  expect released == @plain.set_limit(Limit { pages, may_break })
}

fn Pair.compare(self) {
  for index, row in @plain.rows {
    huge_page = @real.huge_page(index)
    expect (huge_page.longest_run, huge_page.is_lent) == (row.longest_run(), row.is_lent)
    expect (huge_page.counts.used, huge_page.counts.free) == (row.count(:used), row.count(:free))
    for at, state in row.pages { expect @real.page_state(index * @plain.size + at) == state }
  }

  expect @real.counts.used == @plain.rows.sum(row => row.count(:used))
  expect @real.counts.free == @plain.rows.sum(row => row.count(:free))

  intact = @plain.rows.filter(row => not row.is_empty() and not row.is_broken())
  expect @real.summary() == Summary {
    intact: intact.size,
    broken: @plain.rows.count(row => row.is_broken()),
    empty_backed: @plain.rows.count(row => row.is_empty_backed()),
    released: @plain.rows.count(row => row.count(:released) == @plain.size),
    used_in_intact: intact.sum(row => row.count(:used)),
  }
}

// Fills the region and then thins it out, twice. Runs are mostly up to `usual` pages.
fn churn(
  huge_pages: Int,
  size: Int,
  usual: Int,
  steps: Int,
  seed: Int,
  has_limits: Bool = false,
  has_growth: Bool = false,
) {
  // The plain allocator has no id, so no answer may depend on it.
  var pair = Pair(huge_pages, size, id: seed), rng = random.new(seed)
  for step in 0..steps {
    is_filling = step * 4 / steps % 2 == 0
    roll = rng.below(100)
    if has_limits and rng.below(10) == 0 {
      pair.change_limit(edit rng)
    } else if has_growth and rng.below(4) == 0 {
      pair.grow_any(edit rng)
    } else if roll < 3 {
      pair.release(rng.below(2 * size), [0, 1, huge_pages][rng.below(3)])
    } else if roll < (if is_filling { 20 } else { 75 }) {
      pair.free(rng.below(1 << 20))
    } else if rng.below(16) > 0 {
      pair.allocate(1 + rng.below(usual))
    } else {
      pair.allocate(1 + rng.below([size, 3 * size][rng.below(2)]))
    }

    expect (pair.real.limit, pair.real.totals) == (pair.plain.limit, pair.plain.totals)
    if pair.real.limit is some(limit) { expect pair.real.counts.backed() <= limit.pages }
    if step % 32 == 0 { pair.compare() }
  }

  while not pair.spans.is_empty() { pair.free(0) }
  pair.compare()
}

type Few = Int where 1 <= it <= 8
type Width = Int where 1 <= it <= 70

test "any small region gives the plain answers" (huge_pages: Few, size: Width, seed: u32) {
  churn(huge_pages, size, usual: 1 + seed % 4, steps: 300, seed)
}

test "larger regions give the plain answers, with few gaps in a huge page and with many" {
  set_time_limit(120s)
  (huge_pages, size) = each((5, 512), (8, 100), (12, 64), (140, 7))
  churn(huge_pages, size, usual: each(2, 16, 40), steps: 1500, seed: 1)
}

test "huge pages of about 2^16 pages give the plain answers" {
  set_time_limit(120s)
  churn(3, each(65_535, 65_536, 70_001), usual: 9000, steps: 100, seed: 1)
}

test "any small region gives the plain answers under limits" (
  huge_pages: Few,
  size: Width,
  seed: u32,
) {
  churn(huge_pages, size, usual: 1 + seed % 8, steps: 300, seed, has_limits: true)
}

test "larger regions give the plain answers under limits" {
  set_time_limit(120s)
  (huge_pages, size) = each((5, 512), (12, 64), (140, 7))
  churn(huge_pages, size, usual: each(2, 16), steps: 1500, seed: 1, has_limits: true)
}

test "any small region gives the plain answers as runs grow" (
  huge_pages: Few,
  size: Width,
  seed: u32,
  has_limits: Bool,
) {
  churn(huge_pages, size, usual: 1 + seed % 8, steps: 300, seed, has_limits, has_growth: true)
}

test "larger regions give the plain answers as runs grow" {
  set_time_limit(120s)
  (huge_pages, size) = each((5, 512), (12, 64), (140, 7))
  has_limits = each(false, true)
  churn(huge_pages, size, usual: each(2, 16), steps: 1500, seed: 1, has_limits, has_growth: true)
}

test "huge pages of about 2^16 pages give the plain answers as runs grow" {
  set_time_limit(120s)
  churn(3, each(65_535, 65_536), usual: 9000, steps: 100, seed: 1, has_growth: true)
}

// Random runs seldom take just the last released pages, least of all in a huge page of many gaps.
// So this makes a huge page of 30 runs of one page, a long run and three released pages, in that
// order. Then it frees every other short run from the top, until that has made this many gaps.
fn nearly_mended(size: Int, gaps: Int) -> Pair {
  var pair = Pair(2, size, id: 0)
  for _ in 0..30 { pair.allocate(1) }
  pair.allocate(size - 33)
  pair.release(3, max_broken: 1)
  for gap in 0..gaps { pair.free(28 - 2 * gap) }
  pair
}

fn Pair.limit_without_breaking(edit self, pages: Int) {
  limit = Limit { pages, may_break: false }
  expect @real.set_limit(limit.pages, limit.may_break) == @plain.set_limit(limit)
}

test "a limit foresees whether a run mends its huge page, however the gaps are kept" {
  set_time_limit(120s)
  size = each(64, 130, 65_536)
  var pair = nearly_mended(size, gaps: each(1, 11))

  // A gap at the start is a rival for the released pages.
  for page in reverse 0..each(2, 3, 4) { pair.free(page) }

  pair.limit_without_breaking(size - each(0, 1))
  pair.allocate(3)
  pair.compare()
}

test "a limit foresees whether a growth mends its huge page, however the gaps are kept" {
  set_time_limit(120s)
  size = each(64, 65_535, 65_536)
  var pair = nearly_mended(size, gaps: each(1, 11))
  long = pair.spans.find_where(span => span.pages > 1) else panic("it wasn't freed")

  pair.limit_without_breaking(size - each(0, 1))
  pair.grow(long, each(2, 3))
  pair.compare()
}
