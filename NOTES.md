# Notes

## Open questions about the spec
None.

## Rules that must always hold
1. My pages are mine alone: no other run overlaps them, and nothing but me changes their bytes.
2. A small run goes to the partly used huge page whose longest free run is the shortest that fits.
   The one exception, to this and to SPEC.md, is that a lent tail is borrowed only when no other
   partly used huge page fits, intact or broken. Among the tails, the shortest that fits wins again.
3. An empty huge page is opened only when no partly used one fits, and no lent tail either.
4. Wholly empty huge pages are released before any is broken up.
5. A release breaks up as few huge pages as it can, and never more than I allowed.
6. Used, free and released pages always total the region, including lent tails.
7. No single call scans the huge pages, however rarely, even if that would save time on average.
8. An allocator never reads, changes or frees a run for a span from an allocator with a different
   id. Those with the same id can't tell their spans apart, so there rule 1 rests on the caller.
   That goes for an allocator and its replacement too.
9. After every call, no more pages are backed (used or free) than my limit. A growth, like a
   request, releases any excess, or is refused if that would fall short.
10. A refused request, growth or limit changes nothing.
11. The summary and the totals are always true.
12. A release for the limit obeys every rule for a release. It's the only way that allocating or
    growing may break up a huge page or change an idle page's bytes. The limit never changes where a
    run goes.
13. A run that grows keeps its place and its bytes, and takes no page of another run. Its new pages
    are the ones just after it, in the huge page where it ends, so growing never opens a huge page.
14. A page that was released holds zeros when a run next takes it, and one that was free holds what
    was last written there.
15. Releasing takes no time for the bytes of a page that no run has had since that page was last
    released. That goes for my releases, the limit's, and the draining of a broken huge page.

## Other rules
- A released page is part of a free run, and is backed again when it's used. A broken huge page
  only loses ties.
- Between two ordinary huge pages, or two tails, whose longest runs are equal, an intact one beats a
  broken one, and then the fuller one wins, measured in eighths.
- A tie that's still left, to fill or to release, goes to the huge page that changed last. A growth
  counts as a change.
- Opening a huge page backs all of its pages. Empty ones that still have their memory are opened
  before released ones, if enough of them are adjacent to hold the whole run. Otherwise the two
  kinds count alike.
- A run of up to one huge page opens the lowest empty one, and never crosses into another. An
  oversized run takes the highest that fit, and starts at the start of a huge page.
- Empty huge pages are released from the highest down.
- The release policy is how many huge pages the caller lets one call break up. For a memory limit
  that's any number or none, and it doesn't bind the caller's own releases.
- A memory limit holds between calls. Within one, the run is placed or grown before the excess is
  released.
- A run that would take a broken huge page's last released pages makes it intact, so a limit that
  forbids breaking counts all of that huge page.
- A request or a growth that has no room and is also over the limit is refused for lack of room.
- A growth that's over the limit reports the size that the run would have had.
- The totals include a release's overshoot, and outlast the limit that caused them.
- When a tail's owner is freed, its huge page is an ordinary one at once. The small runs in it stay
  where they are.
- A small run in a lent tail may grow there, even if another huge page has room. The tail stays lent
  until its owner is freed or grows to the end of it.
- A huge page is broken while some of its pages are released and some aren't. It's intact again once
  runs have taken all of the released ones.
- When a broken huge page drains, the rest of it is released at once, with no call of `release`.
- An id is any Int, even a negative one, and is 0 if it's left out. It never changes, and has no
  effect on placing or releasing.
- Huge pages of many thousands of pages must be right, but needn't be fast.
