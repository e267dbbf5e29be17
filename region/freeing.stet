// Makes used pages free, and free pages released.

part of region

// Whether free pages have been released since then, and no page has changed in any other way.
internal spec fn Region.has_only_released(self, then: Region) -> Bool {
  @has_shape_of(then) and @keeps_backed_bytes(then) and every page, state in @pages {
    state == then.pages[page] or (state == :released and then.pages[page] == :free)
  }
}

// Marks used pages within one huge page as free.
internal inline fn Region.vacate(edit self, index: Int, first_page: Size, pages: Size) {
  proved require 0 <= index < @states.size
  proved require pages >= 1, @start(index) <= first_page
  proved require first_page + pages <= min(@start(index) + @size, @pages.size)
  proved require every page in first_page..first_page + pages { @pages[page] == :used }
  claim never panics
  claim @differs_only_at(old self, index)
  claim @pages == with_range(old @pages, first_page, first_page + pages, :free)
    and @memory.bytes == old @memory.bytes
  claim @states[index].idle == (old @states)[index].idle + pages
  claim @states[index].released == (old @states)[index].released
  claim @states[index].is_lent == (old @states)[index].is_lent
  claim @count_of(:used) == (old self).count_of(:used) - pages
  claim @count_of(:released) == (old self).count_of(:released)

  proof {
    before_a_change(self, index)
    page_list.all_or_none(@pages, first_page, first_page + pages, :used)
    counts_with_range(
      @pages,
      @start(index),
      first_page,
      first_page + pages,
      @start(index) + @size,
      :free,
    )
  }

  edit state = @states[index]
  if state.is_listed and not state.gaps.is_full() {
    joined = state.gaps.add(first_page - index * @size, pages)
    state.longest_run = max(state.longest_run, joined)
  } else {
    from = index * @size
    unlisted.add(edit state, edit @used, from, from + @size, first_page, pages)
  }

  state.idle += pages
  @summary.vacate(state, @size, pages)
  @pages = proof_only(with_range(@pages, first_page, first_page + pages, :free))
  proof after_a_change(old self, index, @states[index], @marks(), @summary)
}

// Gives back a huge page's free pages, and returns how many there were. Their bytes are lost, as
// they would be to an operating system.
internal inline fn Region.release(edit self, index: Size) -> Size {
  proved require 0 <= index < @states.size
  claim never panics
  claim before memories.wipe_pages(_, _, start, end) {
    every page in start..end { (old self).is_dirty(page) }
  }

  claim @differs_only_at(old self, index)
  claim @pages == with_release(old @pages, @start(index), @start(index) + @size)
    and @keeps_backed_bytes(old self)
  claim @states[index].idle == (old @states)[index].idle
    and @states[index].released == @states[index].idle
  claim @states[index].is_lent == (old @states)[index].is_lent
  claim @states[index].longest_run == (old @states)[index].longest_run
  claim result == @states[index].released - (old @states)[index].released
  claim @count_of(:used) == (old self).count_of(:used)
  claim @count_of(:released) == (old self).count_of(:released) + result

  proof {
    before_a_change(self, index)
    page_list.all_or_none(@pages, @start(index), @start(index) + @size, :used)
    page_list.all_or_none(@pages, @start(index), @start(index) + @size, :released)
  }

  from = index * @size
  if @states[index].idle == @size {
    @memory.release_whole(index, @size, is_broken: @states[index].released > 0)
  } else {
    @memory.release_gaps(index, @size, @states[index], @used)
  }

  pages = count_as_released(edit @states[index], @size, edit @summary)
  proof counts_with_release(@pages, from, from + @size)
  @pages = proof_only(with_release(@pages, from, from + @size))
  proof after_a_change(old self, index, @states[index], @marks(), @summary)

  pages
}

inline fn count_as_released(edit state: State, size: Pages, edit summary: Summary) -> Size {
  pages = state.free()
  summary.remove(state, size)
  state.released += pages
  summary.add(state, size)
  pages
}
