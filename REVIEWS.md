# Reviews

## 2027-01-08, at 7d1db75
**No bug found.**

### What was tried
All of it ran in a separate program that adds the package, as a user's would.
- 1,062,000 random calls in an optimized build, against a new model written in Python. The 20 layouts
  had 1 to 300 huge pages, of 1 to 262,144 pages, of 1 to 4,096 bytes. Calls included growing to just
  before, at and past the end of a huge page, limits with and without breaking, crowded huge pages,
  and the largest Int as a size or a limit. Every place, refusal, count, total and checksum of a
  run's bytes agreed, down to ties.
- Copying, forging or changing a span, freeing one twice, and keeping its bytes after freeing it.
  None compiles. Growing with a span of another id panics.
- Growing every oversized run through its tail, among up to 4 million huge pages: 28 to 88 ns a call.
- README.md's three examples print what it says, the demo runs, and bench/limits.stet and
  bench/refusals.stet give its two tables.

### For the owner to decide
Each was seen, and could hurt a user. None breaks a rule. Unless it says otherwise, a case starts
with a new region of 4 huge pages of 8 pages.

1. **Growing with the wrong allocator strands a run, if the ids are the same.** Two allocators with
   no id each allocate 2. Grow the first one's span by 1 in the second. It succeeds, and the span
   now has the second's run. The second's own span is no longer held, so freeing it panics, and the
   first's run can never be freed. That follows from rule 8 in NOTES.md, which was settled before
   growing was added. Should the id still be optional?
2. **A run sees what earlier runs wrote.** Allocate 1, write "secret", free it and allocate 1: it
   reads "secret". So do the pages that a growth takes. It's documented, but matters if one region
   serves several customers.
3. **A limit that forbids breaking can refuse a run that would cost no memory.** Allocate 5, release
   3, allocate 4, and set a limit of 13 with no breaking. Allocate 3: `OverLimit`, though huge page 1
   has 4 free pages in a row. Allocate 4: at 12. That's because no other place is tried, as asked.
4. **A release from a broken huge page takes time for its released pages too.** With 512 pages of
   4,096 bytes, allocate 1 and release the rest. Then a round of allocating 1, freeing it and
   releasing 1 takes 70 µs. With 510 pages held instead of 1, it takes 0.4 µs, and gives back the
   same one page. README.md only says that a release reads what it gives back. With the default 64
   bytes it's 0.8 µs against 0.2, and a million random requests under a tight limit took under 5 s
   with either size, so I don't count it as a bug.
5. **A size that's out of range is a panic, and not a refusal.** That goes for `allocate(0)`,
   `grow(edit span, 0)`, `release(-1)`, and `release(Int.max_value())` as a way to say "all of it".
6. **Memory can run out before the caller expects.** A dropped span keeps its pages for good, with no
   warning. A layout that the machine can't hold ends the program. In the benchmarks, 256 huge pages
   at 80% used refuse 99.6% of oversized runs, and a limit 1% over peak use brings 994 refusals for
   lack of room, where no limit brings none. README.md gives all of these.

Refilling a crowded huge page of 65,536 pages took 6 s, which the owner has already accepted.

### What's called proved
README.md called it proved that a limit releases only its excess. That's claimed of `allocate` and
`grow`, but not of `set_limit`. In a scratch copy where `set_limit` releases all that it can, its
claims and the two laws that call it are still proved, and tests/limit.tests fails. The code as it's
committed is right.
