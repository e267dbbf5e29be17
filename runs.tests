const size = 200

type Page = Int where 0 <= it < size
type Length = Int where 1 <= it <= 70
type Step = add(Page, Length) | add_next(Length) | remove(u8)
data Run { first: Size, pages: Size }

fn is_used(all: [Run], page: Int) -> Bool { all.any(run => 0 <= page - run.first < run.pages) }

// Applies the steps to a Runs and to a plain list.
fn built(steps: [Step]) -> (Runs, List<Run>) {
  var runs = Runs(size), plain = List<Run>()
  for step in steps {
    run = match step {
      :add(first, pages) => Run { first, pages }
      :add_next(pages) => Run {
        first: plain.last().map(run => run.first + run.pages) else 0,
        pages,
      }
      :remove(pick) => {
        if plain.is_empty() { continue }
        gone = plain.remove(pick % plain.size)
        runs.remove(gone.first, gone.pages)
        continue
      }
    }

    end = run.first + run.pages
    if end <= size
        and plain.all(other => other.first >= end or other.first + other.pages <= run.first) {
      runs.add(run.first, run.pages)
      plain.push(run)
    }
  }

  (runs, plain)
}

fn plain_gaps(all: [Run], from: Size, to: Size) -> List<Gap> {
  var gaps = List<Gap>()
  for at in from..to {
    if is_used(all, at) { continue }
    if at == from or is_used(all, at - 1) { gaps.push(Gap { start: at, size: 0 }) }
    gaps[gaps.size - 1].size += 1
  }

  gaps
}

test "it has just the runs that were added and not removed" (steps: List<Step>) {
  (runs, plain) = built(steps)
  for run in plain {
    for first in max(run.first - 1, 0)..=run.first + 1 {
      for pages in 1..=size - first {
        expect runs.has(first, pages) == plain.has(Run { first, pages })
      }
    }
  }
}

test "it finds the gaps that a plain list does" (steps: List<Step>, a: Page, b: Page) {
  (runs, plain) = built(steps)
  for (from, to) in [(min(a, b), max(a, b) + 1), (0, size), (64, 128)] {
    if plain.any(run => run.first < to < run.first + run.pages) { continue }
    gaps = plain_gaps(plain, from, to)

    var found = List<Gap>()
    runs.each_gap(from, to, gap => found.push(gap))
    expect found == gaps
    for gap in gaps {
      for page in gap.start..gap.start + gap.size { expect runs.gap_around(page, from, to) == gap }
    }

    for page in from..to { expect runs.covers(page, to) == is_used(plain, page) }
  }
}
