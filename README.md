# hugepages

This Stet package is a memory allocator that keeps huge pages whole.

A processor maps memory in *pages*, which are usually 4 KiB. It can also map hundreds of adjacent
pages as one *huge page*, and a large server runs faster that way, since the processor has far fewer
mappings to look up. But once part of a huge page is given back to the operating system, the rest
has to be mapped page by page again.

You ask this allocator for a *run* of consecutive pages. It packs small runs into huge pages that
are already busy, so that others drain completely and can be given back whole.

It manages a scaled-down *region* of bytes inside your program. Giving memory back is simulated: the
pages are counted as released and their bytes become zeros, but the process keeps the memory.

## A first program
This program allocates three runs, writes to one, frees another and gives a huge page back.

```stet
import local/hugepages { Allocator, Layout }

fn main() {
  var allocator = Allocator(Layout { huge_pages: 4, pages_per_huge_page: 8 })

  lasting = allocator.allocate(5)  // This takes pages 0 to 4, in the first huge page.
  brief = allocator.allocate(4)  // Only 3 are left there, so this starts on the second.
  note = allocator.allocate(2)  // This fits in either, and goes where the fit is tighter.
  Console.print("{lasting.first_page}, {brief.first_page}, {note.first_page}")  // 0, 8, 5
  allocator.bytes(note)[..5].copy_from("hello")

  // That kept the second huge page clear of other runs, so all of it can be given back.
  allocator.free(brief)
  released = allocator.release(8)
  Console.print("{released.whole} whole, {released.broken} broken")  // 1 whole, 0 broken
  Console.print(allocator.bytes(note)[..5].utf8_lossy())             // hello
}
```

It prints the three lines that its comments show. To run the copy in this folder:

    stet run demo/basics.stet

To run it in a project of your own, make one and add this package:

    stet new my_program tool empty
    cd my_program
    stet add PATH_TO_THIS_FOLDER local/hugepages

Then save the program as src/main.stet, and enter `stet run`. For a longer example, which draws a
region through a burst of work, enter `stet run demo/main.stet` in this folder.

## What you can rely on
It's proved that runs never overlap and keep their bytes, that the counts of pages are true, and
that an empty huge page is opened only when no partly used one fits. It's also proved that a release
breaks up as few huge pages as it can, and that a memory limit holds after every call. Speed, memory
use and the way that ties are broken are only tested. The full lists are under
[What's proved](#whats-proved) and [What's only tested](#whats-only-tested).

If your program ever makes a second allocator, give it a different id, as
[More than one allocator](#more-than-one-allocator) explains.

## The words used here
- A page is *used* if it's in a run, and otherwise it's *idle*. An idle page is *free* if it still
  has memory behind it, and *released* if that has been given back. Used and free pages are
  *backed*. A released page is backed again when a run takes it.
- A *free run*, or *gap*, is a row of idle pages in one huge page, whether they're free or released.
- A huge page is *empty* if none of its pages is used, and it *drains* when its last run is freed.
  The first run in an empty one *opens* it, which backs all of its pages.
- A huge page is *broken* while some of its pages are released and some aren't. It's *intact* again
  once runs have taken all of the released ones. If it drains first, the rest of it is released at
  once.
- A run is *oversized* if it's longer than a huge page. What it leaves of its last huge page is its
  *tail*, which is *lent* to small runs.

## The calls
| Call | What it does |
|-|-|
| `Allocator(layout, id)` | Makes a region with every page released. `id` is any Int, and 0 if it's left out. `Layout` has `huge_pages`, `pages_per_huge_page` (512 by default) and `bytes_per_page` (64 by default). It fails with `TooLarge` at 2^32 huge pages, or over 2^48 bytes. A smaller one that the machine has no memory for ends the program. |
| `allocate(pages)` | Returns a `Span`, with `first_page`, `pages` and `allocator_id`, or fails with `NoRoom` or `OverLimit`. |
| `bytes(span)` | The run's bytes, to read or change in place. Reused free pages aren't cleared. |
| `grow(edit span, pages)` | Adds that many pages to the run where it is, or fails with `NoRoomToGrow` or `OverLimit`. |
| `free(span)` | Makes the run's pages free. |
| `release(pages, max_broken)` | Gives back at least that many free pages if it can, and returns how many, and how many huge pages went `whole` or were `broken`. `max_broken` has no limit if it's left out. |
| `set_limit(pages, may_break)` | Limits the backed pages, releases any excess, and returns what `release` would. It fails with `LimitTooLow`, whose `lowest` is the least that it would accept. `may_break` is true if it's left out. |
| `limit`, `remove_limit()` | The `Limit`, with `pages` and `may_break`, or none. A new allocator has none. |
| `totals` | The `pages`, and the `whole` and `broken` huge pages, that limits have ever released. |
| `summary()` | How many huge pages are `intact` and in use, `broken`, `empty_backed` and wholly `released`, and the pages that are `used_in_intact`. |
| `id` | The id that it was made with, which each of its spans has as `allocator_id`. |
| `counts` | The region's `used`, `free`, `released` and `total` pages. `backed()` is the used and the free. |
| `huge_page(index)`, `page_state(page)` | The state of one huge page, or of one page. |
| `holds(span)` | Whether the allocator has the span's id, and a run exactly where the span is. |

A `Span` stands for one run. It can't be copied or forged, so freeing one twice, or using it
afterward, doesn't compile. Dropping a span doesn't free its run.

Arguments are checked on every call. Each of these is a panic, and not a refusal:
- A span that the allocator doesn't hold, in `bytes`, `grow` or `free`.
- Fewer than 1 page, in `allocate` or `grow`.
- A negative number in `release` or `set_limit`, or one over 2^56 in `release`.
- A page number or a huge page's index that's outside the region.

## How it chooses
**A small run** goes to the partly used huge page whose longest free run is the shortest that fits,
and there into the tightest gap. The one exception, to this and to SPEC.md, is that **a lent tail is
borrowed last**: only when no other partly used huge page fits, intact or broken. Among the tails,
the shortest longest run that fits wins again. Only if no tail fits either is an empty huge page
opened.

**An oversized run** takes adjacent empty huge pages, and the rest of the last one is lent to small
runs. When it's freed, that huge page is an ordinary one at once. Runs never move, so an oversized
one can be refused although enough pages are idle, as measured below.

**A release** takes empty huge pages first, whole. Next it takes the free pages of huge pages that
are broken already. Last it breaks up intact ones, starting with the one that has the most free
pages. Each huge page gives all of its free pages, so a release can overshoot by less than one.

None of these scans the huge pages. Partly used ones are kept in buckets, where a choice takes the
same work however many there are, and empty ones in a tree, where it takes logarithmic work. The
summary is kept as running counts, and a limit refuses from those, without trying the release.

## Growing a run
`grow` takes the pages just after a run. They have to be free or released, and in the huge page
where the run ends, so it never moves a run or opens a huge page. If it's refused, nothing changes,
and you can fall back to allocating and copying:

```stet
import local/hugepages { Allocator, Layout, Span }

const piece_size = 4096

// If this fails too, the buffer is as it was.
pub fn enlarge(edit allocator: Allocator, edit buffer: Span, more: Int) {
  claim never allocates  // A limit wouldn't count memory on the heap.

  allocator.grow(edit buffer, more) catch _ {
    larger = allocator.allocate(buffer.pages + more)

    // One run can't be read while another is written, so the bytes go through a small array.
    var piece = [u8(0); piece_size]
    size = allocator.bytes(buffer).size
    for from in 0..size by piece_size {
      to = min(from + piece_size, size)
      piece[..to - from].copy_from(allocator.bytes(buffer)[from..to])
      allocator.bytes(larger)[from..to].copy_from(piece[..to - from])
    }

    allocator.free(replace(edit buffer, larger))
  }
}

fn main() {
  var allocator = Allocator(Layout { huge_pages: 4, pages_per_huge_page: 8 })
  var buffer = allocator.allocate(3)
  allocator.bytes(buffer).fill(7)

  enlarge(edit allocator, edit buffer, 2)
  Console.print("{buffer.pages} pages at {buffer.first_page}")  // 5 pages at 0
  enlarge(edit allocator, edit buffer, 4)  // Its huge page has only 3 left, so it moves.
  Console.print("{buffer.pages} pages at {buffer.first_page}")  // 9 pages at 16
}
```

While a buffer moves, both runs count toward a limit. Beyond them, it takes only the 4 KiB array.

**Even a lone buffer can run out of room at about a third of the region.** A move needs adjacent
empty huge pages beside the old run, and earlier moves can leave that in the middle. With 256 huge
pages of 512 pages, a buffer that's enlarged a page at a time gets `NoRoom` once it has 44,544 of
the 131,072. So make the region three times as many huge pages as the buffer will need, or allocate
its full size at the start.

New pages that were free hold what was last written there, and released ones hold zeros. An
oversized run can grow into its own tail, as far as the first run that has borrowed from it. Once it
reaches the end, that huge page is no longer lent.

## Staying under a memory limit
You can limit how many pages are backed. No call then leaves more than that.

```stet
import local/hugepages { Allocator, Layout, OverLimit }

fn main() {
  var allocator = Allocator(Layout { huge_pages: 4, pages_per_huge_page: 8 })
  _ = allocator.set_limit(12)

  _ = allocator.allocate(3)  // This backs all 8 pages of a huge page.
  _ = allocator.allocate(6)  // So does this, so the first is broken up for its 5 free pages.
  Console.print("{allocator.totals.pages} released, {allocator.totals.broken} broken")  // 5 and 1
  Console.print("{allocator.summary().used_in_intact} of {allocator.counts.used} intact")  // 6 of 9

  _ = allocator.allocate(4) catch OverLimit(_) { Console.print("13 pages would be too many") }
}
```

A run goes where it would with no limit, and the same call then releases any excess, just as
`release` would. So the limit holds between calls, and not within one. If that release would fall
short, the request fails with `OverLimit`, no other place is tried, and nothing changes. If there's
no room either, it fails with `NoRoom`. A growth is treated in the same way, and its `OverLimit` has
the size that the run would have had.

Where breaking is allowed, only the used pages have to be within the limit. With `may_break: false`,
so do the free pages of the intact huge pages that are in use. That includes one that the run would
open, or would make intact by taking its last released pages. Your own `release` may still break
them up. The totals leave out your own releases, and what goes when a broken huge page drains.

**With less than one huge page to spare under a limit, every request can break one up.** Even a run
of one page backs all of a huge page that it opens, and the excess has to go at once. Freeing that
run releases the rest, so the next request does the same. `totals.broken` shows when that happens.
[What a limit costs](#what-a-limit-costs) has measurements.

## More than one allocator
**If you have several allocators, give each its own id,** as in `Allocator(layout, id: socket)`. A
span's `allocator_id` then says where to return it. In any other allocator `holds` is false, and
`bytes`, `grow` and `free` panic.

**An allocator that replaces another needs a different id too,** even if you only ever have one at a
time, since a span can outlive its allocator. To start afresh, write
`allocator = Allocator(layout, id: allocator.id + 1)`.

Allocators with the same id, such as two that were given none, can't tell their spans apart. If one
has a run exactly where the other's span is, it reads, changes or frees that run with no panic.
That's likely, since all allocators choose alike. Growing a span in the wrong one also leaves a run
that can never be freed, because the span no longer has the size of its own run.

## What's proved
These hold of the code that runs, for every layout and every sequence of calls. They share one gap:
a span is known only by its id, place and size. So one from another allocator with the same id, if
it matches a run here exactly, can read, change, grow or free that run.

**Runs**
- No two runs overlap, and a page is used just when it's in a run.
- A run keeps its place and its bytes while others are allocated, grown, written to or freed, and
  through any release or change of limit.
- `bytes` gives the bytes of the run's own pages and no others.
- `bytes`, `grow` and `free` accept every span that the allocator holds, and no other.

**Idle pages**
- A page that was released holds zeros when a run next takes it, and one that was free holds what
  was last written there.
- Releasing clears a page only if a run has had it since it was last released. That it spends no
  time on the bytes of the others is only tested.

**Ids**
- An allocator keeps the id that it was made with, and each span that it returns has that id.
- For a span with a different id, `holds` is false, and `bytes`, `grow` and `free` panic. That's
  checked on every call.

**Counts**
- The used, free and released counts total the region. Each is the number of pages that
  `page_state` puts in that state, lent tails included. The counts and the longest run that
  `huge_page` gives are true of its pages too, and so is its `is_broken`.
- `allocate` and `grow` add just the pages asked for to the used count, and `free` takes just the
  run's pages off.

**Allocating**
- If a partly used huge page fits the run, it goes in one unless a limit refuses it, and no empty
  one is opened. A lent tail counts as partly used.
- It goes in a lent tail only if no other partly used huge page fits. Among the ordinary ones, or
  else among the tails, it goes in one whose longest free run is the shortest that fits.
- A huge page is lent, for that choice and in `is_lent`, just while an oversized run ends partway
  through it.
- A small run that fits in an ordinary partly used huge page never shuts out an oversized one:
  allocate the oversized run, then the small one, and free the oversized run, and it fits again.
- A request is refused for lack of room just when no partly used huge page fits it and there aren't
  enough adjacent empty ones. With no limit, no other is refused.
- A refusal changes nothing that a caller can see.

**Growing**
- A run that grows keeps its place and its bytes. It and its span gain just the pages asked for.
- No other run changes. Nor does any other page, unless the limit releases it.
- A growth is refused for lack of room just when one of the new pages is used, or lies past the huge
  page where the run ends. With no limit, no other is refused.
- A refusal changes nothing, in the allocator or in the span.

**Releasing**
- Only a release breaks up a huge page, whether it's yours or the limit's. `free` never does.
- A release only turns free pages into released ones, and its `pages`, `whole` and `broken` are what
  it really did.
- It touches no partly used huge page while an empty one still has its memory.
- It breaks up no more huge pages than `max_broken`. No other choice of free pages could give what
  was asked for, or as much as it gave, by breaking up fewer.
- It falls short only if no choice within `max_broken` could give one more page, and it overshoots
  by less than one huge page.

**The limit**
- After every call, no more pages are backed than the limit. Only setting or removing it changes it.
- A limit is refused just when no release on its terms could keep it, and then nothing changes.
- A request or a growth that has room is refused just when, with the run in its chosen place, no
  release on the limit's terms could keep the limit. Where breaking is allowed, that's when the used
  pages alone would exceed it.
- The limit releases only when there's an excess, and asks `release` for just that many pages, so
  the rules for releasing hold. That's proved for `allocate` and `grow`, and only tested for
  `set_limit`.
- A limit that forbids breaking never breaks up a huge page.
- The totals grow by just what the limit's releases really did, and nothing else changes them.
- The summary is what a scan of the huge pages would find, and its four kinds total them.

**Ending and panics**
- `allocate`, `grow`, `free`, `release` and `set_limit` always end, and never use the heap.
- The example's `enlarge` never uses the heap either.
- Those, `holds`, `summary`, `huge_page` and `page_state` panic only for a bad argument, as listed
  below, or once limits have released 2^63 pages in all.

The claims are in hugepages.stet, limit.stet, laws.stet, region.stet and region/. Their words are
defined there and in promises.stet, page_list.stet, rules.stet and summary.stet. To read a file
without its proofs, run `stet doc FILE --code`.

## What's only tested
Time and memory use are only tested. No proof limits a call's work, beyond that a change refiles
just its own huge page. To test that nothing scans, test/scale.stet uses a million huge pages under
a deadline, and test/pauses.stet times each call in small regions and in large ones.
test/small_releases.stet and test/release_costs.stet time releasing, and test/moving.stet measures
the memory of `enlarge`.

Two slow models test what the proofs leave open. tests/plain.tests compares every answer with a
plain allocator's, and tests/model.tests judges generated runs with no limit against a plain list of
pages. Between them, they test:
- How ties are broken, which gap of a huge page is filled, and which huge pages are opened or
  released.
- That opening a huge page backs all of it, and that freed pages keep their memory unless a broken
  huge page drains.
- That a huge page's `is_empty` and `is_partly_used` are right.
- That an id has no effect on placing or releasing.
- That a limit has no effect on where a run goes, that its release matches the caller's own down to
  ties, and that `set_limit` releases only for an excess.

Other tests in tests/ cover the defaults, such as an id of 0, and the numbers in failures, such as
`LimitTooLow`'s `lowest`. Those in demo/ test that `enlarge` keeps a buffer's bytes, and how much
room it needs.

To check the proofs and run every test:

    stet prove --thorough
    stet test --thorough --scripts

## Measurements
To run a benchmark, build it first, as in `stet build bench/day.stet -o tmp/day && tmp/day`.

### Speed and memory
bench/day.stet is a large server's heap through a busy day: 50 million calls on 16,384 huge pages.
On a busy, shared machine it takes about 3 s, including the caller's own work, and 262 MiB of real
memory for its region of 512 MiB. bench/main.stet frees runs at random with half of the region in
use. On the same machine, it takes:

| Huge pages of 512 pages | To allocate or free | To release one huge page |
|-:|-:|-:|
| 256 | 60 ns | 710 ns |
| 4,096 | 40 ns | 570 ns |
| 524,288 | 150 ns | 880 ns |

Its pages have one byte each. Larger ones take longer, since a release reads and clears each page
that it gives back, if a run has had that page since it was last released. It takes no time for the
bytes of any other page. That goes for your own releases, a limit's, and the draining of a broken
huge page. With pages of 4,096 bytes, it takes about 0.3 µs to allocate one, write to it, free it
and release it, whether the rest of its huge page is in use, released or just opened.

The allocator's own records take a little over a byte for each page, and about 110 bytes for each
huge page. Its buckets add up to 280 bytes for each page of one huge page, or 140 KB by default.
A span takes 24 bytes.

Huge pages of many thousands of pages give the right answers, but aren't meant to be fast.
A huge page that has over eight gaps, or over 65,535 pages, is searched gap by gap. That's slow if
it has thousands of them. With every other page free, refilling one huge page takes 0.3 ms if it has
512 pages, 4.5 s if it has 65,536, and 75 s if it has 262,144. Growing a run
a page at a time through a whole huge page takes 0.01 ms for 512 pages, 74 ms for 65,536, and 19 s
for 1,048,576.

### What a limit costs
bench/limits.stet makes 20 million requests on 4,096 huge pages of 512 pages. Use
swings four times between 30% and 70% of the region, runs are freed at random, and only the limit
releases. With no limit, peak memory is 32.5% over peak use. With one, it's the limit.

| Limit over peak use | May break | Used pages in intact huge pages | At the worst moment | Breaks | `OverLimit` | `NoRoom` |
|-:|-|-:|-:|-:|-:|-:|
| no limit | | 100% | 100% | 0 | 0 | 0 |
| 20% (loose) | either | 100% | 100% | 0 | 0 | 0 |
| 10% | yes | over 99.9% | 98.7% | 160 | 0 | 282 |
| 5% | yes | 99.4% | 87.9% | 5,717 | 0 | 969 |
| 1% (tight) | yes | 97.5% | 77.1% | 27,880 | 0 | 994 |
| 10% | no | 100% | 100% | 0 | 42 | 217 |
| 5% | no | 100% | 100% | 0 | 1,363 | 1,777 |
| 1% (tight) | no | 100% | 100% | 0 | 24,815 | 3,723 |

Like any release, a limit's changes which huge pages are broken or still backed, and later choices
go by that. So under a tight limit, this load also has some requests refused for lack of room.

### How often an oversized run is refused
bench/refusals.stet keeps a share of the region in use by freeing runs at random. One request in 500
is oversized, at up to eight huge pages. After ten million requests to age the region, it counts the
refusals among the next 20,000 or so oversized ones:

| Huge pages of 512 pages | 50% used | 65% used | 80% used |
|-:|-:|-:|-:|
| 256 | none | 10.7% | 99.6% |
| 4,096 | none | none | 0.7% |

So leave a small region plenty of room. Other loads will give other numbers.
