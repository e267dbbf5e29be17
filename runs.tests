const size = 1200

// These lie on both sides of the edges of a block, and of the longest size that fits in a byte.
const some_sizes: List<Size> = [1, 2, 127, 128, 254, 255, 256, 257, 511]

type Page = Int where 0 <= it < size
type Pick = Int where 0 <= it < 9
type Step = add(Page, Pick) | add_next(Pick) | remove(u8)
data Run { first: Size, pages: Size }

fn Run.end(self) -> Size { @first + @pages }

test "it has just the runs that were added and not removed" (steps: List<Step>) {
  var runs = Runs(size), plain = List<Run>(), firsts: List<Size> = [0, size]
  for step in steps {
    run = match step {
      :add(first, pick) => Run { first, pages: some_sizes[pick] }
      :add_next(pick) => Run { first: plain.last()?.end() else 0, pages: some_sizes[pick] }
      :remove(pick) => {
        if not plain.is_empty() { runs.remove(plain.remove(pick % plain.size).first) }
        continue
      }
    }

    is_apart = plain.all(other => other.first >= run.end() or other.end() <= run.first)
    if is_apart and run.end() <= size {
      runs.add(run.first, run.pages)
      plain.push(run)
      firsts.extend([run.first, run.first + 1])
    }
  }

  for first in firsts {
    for pages in some_sizes {
      expect runs.has(first, pages) == plain.has(Run { first, pages })
    }
  }
}
