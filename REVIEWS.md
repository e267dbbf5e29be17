# Reviews

## 2027-01-08, at 7d1db75
**No bug found.**

### What was tried
All of it ran in a separate program that adds the package, as a user's would.
- 1,062,000 random calls in an optimized build, against a new model written in Python. The 20 layouts
  had 1 to 300 huge pages, of 1 to 262,144 pages, of 1 to 4,096 bytes. Calls included growing to just
  before, at and past the end of a huge page, limits with and without breaking, crowded huge pages,
  and the largest Int as a size or a limit. Every place, refusal, count, total and checksum of a
  run's bytes agreed, down to ties.
- Copying, forging or changing a span, freeing one twice, and keeping its bytes after freeing it.
  None compiles. Growing with a span of another id panics.
- Growing every oversized run through its tail, among up to 4 million huge pages: 28 to 88 ns a call.
- README.md's three examples print what it says, the demo runs, and bench/limits.stet and
  bench/refusals.stet give its two tables.

### For the owner to decide
Each was seen, and could hurt a user. None breaks a rule. Unless it says otherwise, a case starts
with a new region of 4 huge pages of 8 pages.

1. **Growing with the wrong allocator strands a run, if the ids are the same.** Two allocators with
   no id each allocate 2. Grow the first one's span by 1 in the second. It succeeds, and the span
   now has the second's run. The second's own span is no longer held, so freeing it panics, and the
   first's run can never be freed. That follows from rule 8 in NOTES.md, which was settled before
   growing was added. Should the id still be optional?
2. **A run sees what earlier runs wrote.** Allocate 1, write "secret", free it and allocate 1: it
   reads "secret". So do the pages that a growth takes. It's documented, but matters if one region
   serves several customers.
3. **A limit that forbids breaking can refuse a run that would cost no memory.** Allocate 5, release
   3, allocate 4, and set a limit of 13 with no breaking. Allocate 3: `OverLimit`, though huge page 1
   has 4 free pages in a row. Allocate 4: at 12. That's because no other place is tried, as asked.
4. **A release from a broken huge page takes time for its released pages too.** With 512 pages of
   4,096 bytes, allocate 1 and release the rest. Then a round of allocating 1, freeing it and
   releasing 1 takes 70 µs. With 510 pages held instead of 1, it takes 0.4 µs, and gives back the
   same one page. README.md only says that a release reads what it gives back. With the default 64
   bytes it's 0.8 µs against 0.2, and a million random requests under a tight limit took under 5 s
   with either size, so I don't count it as a bug.
5. **A size that's out of range is a panic, and not a refusal.** That goes for `allocate(0)`,
   `grow(edit span, 0)`, `release(-1)`, and `release(Int.max_value())` as a way to say "all of it".
6. **Memory can run out before the caller expects.** A dropped span keeps its pages for good, with no
   warning. A layout that the machine can't hold ends the program. In the benchmarks, 256 huge pages
   at 80% used refuse 99.6% of oversized runs, and a limit 1% over peak use brings 994 refusals for
   lack of room, where no limit brings none. README.md gives all of these.

Refilling a crowded huge page of 65,536 pages took 6 s, which the owner has already accepted.

### What's called proved
README.md called it proved that a limit releases only its excess. That's claimed of `allocate` and
`grow`, but not of `set_limit`. In a scratch copy where `set_limit` releases all that it can, its
claims and the two laws that call it are still proved, and tests/limit.tests fails. The code as it's
committed is right.

## 2027-01-08, a second review, at b76b863
**No bug found.** This one looked where the first didn't, and didn't check what's called proved.

### What was tried
All of it ran in a separate program that adds the package.
- **A full search of eight tiny layouts,** of up to 9 pages. From each of 394,501 arrangements of
  pages, runs and limit, it made each call with each size that matters: 23.6 million calls. A judge
  in Python held them to the written rules, and tried every subset of the free pages to find the
  fewest breaks and the lowest limit. All passed, as did every run's bytes. It left out which huge
  page changed last, so it accepted either side of that tie.
- **Known answers at the edges of the packed sizes.** 1,936 cases had 1 to 11 shuffled gaps, in huge
  pages of 127 to 65,537 pages, lent or not, broken or not, and grown into or not. Each run went
  back to its own gap, with the right bytes.
- **Page numbers past 2^32,** in a region of 4.6 billion pages: lending, growing, limits, and one run
  that takes all of it.
- **Four cores sharing one allocator** behind a lock and under a limit, for a million requests. No
  run's bytes changed, and every page came back.
- **Other builds.** Development, JavaScript and Wasm builds gave the same answers as a plain one, for
  one layout's search, the edge cases and 2 million calls of bench/day.stet. So did a release, for
  the search. Node 22 crashed after the Wasm day had printed its answer, but not with
  `--no-turbo-fast-api-calls`, so that looks like Node's fault. `stet prove deps` passes.
- **Getting around the interface:** changing `counts`, `layout` or `limit`, replacing a run's slice,
  keeping it across a growth, and decoding a span from JSON. None compiles. A write past a run's
  end panics.

### For the owner to decide
Each was seen, and none breaks a rule. The numbers go on from the list above.

7. **One growing buffer runs out of room at about a third of the region.** With 256 huge pages of
   512 pages and no other run, allocate 1 and keep calling README.md's `enlarge` with 1. It fails
   with `NoRoom` at 44,544 of 131,072 pages. Each copy takes the highest place that fits, which
   leaves the buffer in the middle, with too little on either side. Its bytes are unharmed.
8. **README.md's `enlarge` puts a third copy of the buffer on the heap,** which `counts` and a limit
   don't see. Moving a run of 256 MiB peaked at 768 MiB of real memory, with 514 MiB backed. Copying
   straight from one run's bytes to another's doesn't compile. Should there be a call for that?
9. **Near a limit, every small request can break up a huge page.** With 8 huge pages of 512 pages of
   4,096 bytes, allocate 512 and set a limit of 1,000. Then allocate 1 and free it, 100,000 times.
   That makes 100,000 breaks and takes 4.2 s, against 12 ms with no limit.
10. **The same-id gap needs only one allocator at a time.** Allocate 2, start afresh with
    `allocator = Allocator(allocator.layout)`, and allocate 2 again. A write through the old span
    changes the new run, with no panic. README.md advises ids only "if you have several allocators".
