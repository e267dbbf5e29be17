# hugepages

A span allocator that packs small runs into huge pages that are already busy, so that others drain
completely and can be returned intact.

It manages a scaled-down region of bytes, which is divided into huge pages and those into pages.
Each page is *used* (in a run), *free* (idle, but with memory behind it) or *released*. Releasing is
simulated: the pages are counted as given back and their bytes become zeros, but the process keeps
the memory.

## Using it
Add the package with `stet add PATH_TO_THIS_FOLDER local/hugepages`.

```stet
import local/hugepages { Allocator, Layout }

fn main() {
  var allocator = Allocator(Layout { huge_pages: 64 })  // Each is 512 pages of 64 bytes.

  large = allocator.allocate(1100)  // This takes two huge pages and 76 pages of a third.
  small = allocator.allocate(8)  // This goes in the third one's tail.
  allocator.bytes(small)[..5].copy_from("hello")

  allocator.free(large)
  released = allocator.release(1000)
  Console.print("{released.whole} whole, {released.broken} broken")  // 2 whole, 0 broken
  allocator.free(small)
}
```

| Call | What it does |
|-|-|
| `Allocator(layout)` | Makes a region with every page released. `Layout` has `huge_pages`, `pages_per_huge_page` and `bytes_per_page`. It fails with `TooLarge` at 2^32 huge pages, or over 2^48 bytes. A smaller one that the machine has no memory for ends the program. |
| `allocate(pages)` | Returns a `Span`, with `first_page` and `pages`, or fails with `NoRoom`. |
| `bytes(span)` | The run's bytes, to read or change in place. Reused free pages aren't cleared. |
| `free(span)` | Makes the run's pages free. |
| `release(pages, max_broken)` | Gives back at least that many free pages if it can, and returns how many, and how many huge pages went `whole` or were `broken`. `max_broken` has no limit if it's left out. |
| `counts` | The region's `used`, `free`, `released` and `total` pages. |
| `huge_page(index)`, `page_state(page)` | The state of one huge page, or of one page. |
| `holds(span)` | Whether the allocator has a run exactly where the span is. |

A `Span` can't be copied or forged, so freeing one twice, or using it afterward, doesn't compile.
Use it only with its own allocator. Another one panics, unless it happens to have a run in exactly
the same place, which it then takes the span to mean. That's likely, since all allocators choose
alike. Dropping a span doesn't free its run.

demo/main.stet draws a region through a burst of work. To build and run it:

    stet build demo/main.stet -o tmp/demo && tmp/demo

## How it chooses
**A small run** goes to the partly used huge page whose longest free run is the shortest that fits,
and there into the tightest gap. Only if none fits is an empty huge page opened.

**An oversized run** takes adjacent empty huge pages, and the rest of the last one is lent to small
runs. Runs never move, so it can be refused although enough pages are free. NOTES.md has an open
question about how often that happens.

**A release** takes empty huge pages first, whole. Next it takes the free pages of huge pages that
are broken already. Last it breaks up intact ones, starting with the one that has the most free
pages. Each huge page gives all of its free pages, so a release can overshoot by less than one.

None of these scans the huge pages. Partly used ones are kept in buckets, where a choice takes the
same work however many there are, and empty ones in a tree, where it takes logarithmic work.

## Speed and memory
bench/day.stet, which is built like the demo, is a large server's heap through a busy day: 50
million calls on 16,384 huge pages. On a busy, shared machine it takes 3 to 5 s, including the
caller's own work, and 281 MiB of real memory for its region of 512 MiB. bench/main.stet frees runs
at random with half of the region in use. On the same machine, it takes:

| Huge pages of 512 pages | To allocate or free | To release one huge page |
|-:|-:|-:|
| 256 | 70 ns | 520 ns |
| 4,096 | 50 ns | 520 ns |
| 524,288 | 300 ns | 1,180 ns |

Its pages have one byte each. A release reads every byte that it gives back, so it takes longer with
larger ones.

The allocator's own records take a little over a byte for each page, and about 100 bytes for each
huge page. Its buckets add up to 280 bytes for each page of one huge page, or 140 KB by default.

A huge page that has over eight gaps, or over 65,535 pages, is searched gap by gap. That's slow if
it has thousands of them (NOTES.md).

## What's proved
These hold for every layout and every sequence of calls. The proofs cover the code that runs, with
its lists of gaps, bitmaps, indexes and hints.

**Runs**
- No two runs overlap, and a page is used just when it's in a run.
- A run keeps its place and its bytes while others are allocated, written to or freed, and through
  any release.
- `bytes` gives the bytes of the run's own pages and no others. It and `free` accept every span that
  the allocator holds, and no other.

**Counts**
- The used, free and released counts total the region. Each is the number of pages that
  `page_state` puts in that state, lent tails included. The counts and the longest run that
  `huge_page` gives are true of its pages too.
- `allocate` adds just the pages asked for to the used count, and `free` takes just those off.

**Allocating**
- If a partly used huge page fits the run, it goes in one whose longest free run is the shortest
  that fits, and no empty one is opened. A lent tail counts as partly used.
- A request is refused just when no partly used huge page fits it and there aren't enough adjacent
  empty ones.
- A refusal changes nothing but the hints that speed up a search. It never drops one that's needed,
  and no search's answer depends on them.

**Releasing**
- Only a release breaks up a huge page. `allocate` and `free` never do.
- A release only turns free pages into released ones, and its `pages`, `whole` and `broken` are what
  it really did.
- It touches no partly used huge page while an empty one still has its memory.
- It breaks up no more huge pages than were allowed, and no other choice of free pages could give
  what was asked for, or as much as it gave, by breaking up fewer.
- It falls short only if no choice within the limit could give one more page, and it overshoots by
  less than one huge page.

`allocate`, `free` and `release` always end, and never panic but for a span that isn't held. The
compiler checks that they never use the heap. `holds` never panics, and nor do `huge_page` and
`page_state` on a number that's in range.

The claims are in hugepages.stet and laws.stet, in words that picture.stet and rules.stet define.
To read a file without its proofs, run `stet doc FILE --code`.

## What's only tested
- **Time and memory.** No proof limits a call's work, beyond that a change refiles just its own huge
  page. To test that nothing scans, test/scale.stet uses a million huge pages under a deadline, and
  test/pauses.stet times each call in small regions and in large ones.
- **The choices that the rules above leave open:** how ties are broken, which gap of a huge page is
  filled, and which empty huge pages are opened or released.
- **What becomes of idle pages in `allocate` and `free`:** that opening a huge page backs all of it,
  and that freed pages keep their memory unless a broken huge page drains.
- **The bytes of idle pages:** that free ones keep theirs, and released ones become zeros.
- A huge page's `is_lent`, `is_empty`, `is_partly_used` and `is_broken`.

For all but the first, tests/plain.tests compares every answer with a plain allocator's, and
tests/model.tests judges generated runs against a plain list of pages.

## What's checked at run time
A span, a size, a page number or an index that's passed in is checked on every call, and a bad one
is a panic. A span is only checked by its place and size. So the proofs take one from another
allocator, if it matches a run here exactly, to be that run's own.
