# Notes

## Open questions about the spec
- **Do lent tails and broken huge pages compete on equal terms?** The spec gives one preference, the
  shortest longest free run that fits, so they do, and they only lose ties. That has a cost: small
  runs keep tails busy after their owners leave, which scatters the empty huge pages. In a trial on
  256 huge pages, 65% used, with random lifetimes, about 60% of oversized requests found no room.
  Using tails only when nothing else fits cut that to 11%, but goes against the spec's words. A
  larger region helps only so far: on 4,096, it was 38%, and 84% when 80% was used.
- **Is a released page part of a "free run"?** Here it is, and it's backed again when it's used.
  Otherwise an empty huge page would be opened while a partly used one had room.
- **What is the release "policy"?** Here the caller may limit how many huge pages one call breaks
  up. Within that limit, a call breaks up the fewest that give the pages asked for.
- **Should a span be tied to its allocator?** Here it isn't. If two new allocators each allocate 8
  pages, either one takes the other's span, and reads, changes or frees its own run with no panic.
  So that mistake by a caller breaks rule 1. A random id in each span would catch it, but every
  importer would have to grant `may use Random`, and a span would grow from 16 bytes to 24. An id
  that the caller chooses needs no grant, but the caller has to keep them distinct.
- **May a rare call visit every huge page, if the average is low?** Here none may. Updating the
  release index in batches would save about an eighth of bench/day.stet's time, but one call could
  then visit them all, and take a millisecond or two.
- **Do huge pages of far more than "hundreds" of pages have to be fast?** Here they're only right.
  With every other page free, refilling one huge page takes 0.3 ms if it has 512 pages, 4.5 s if it
  has 65,536, and 75 s if it has 262,144. That would need a tree of each huge page's gaps.

## Rules that must always hold
1. My pages are mine alone: no other run overlaps them, and nothing but me changes their bytes.
2. A small run goes to the partly used huge page whose longest free run is the shortest that fits.
   An oversized run's unused tail is one of those.
3. An empty huge page is opened only when no partly used one fits.
4. Wholly empty huge pages are released before any is broken up.
5. A release breaks up as few huge pages as it can, and never more than I allowed.
6. Used, free and released pages always total the region, including lent tails.
7. Choosing a huge page, to fill or to release, never scans them all.

## Other rules
- Between partly used huge pages whose longest runs are equal, an intact one beats a broken one,
  then an ordinary one beats a lent tail, and then the fuller one wins, measured in eighths.
- A tie that's still left, to fill or to release, goes to the huge page that changed last.
- Opening a huge page backs all of its pages. Empty ones that still have their memory are opened
  before released ones, if enough of them are adjacent to hold the whole run. Otherwise the two
  kinds count alike.
- A run of up to one huge page opens the lowest empty one, and never crosses into another. An
  oversized run takes the highest that fit, and starts at the start of a huge page.
- Empty huge pages are released from the highest down.
- A tail stops being lent when its owner is freed. The small runs in it stay where they are.
- A huge page is broken while some of its pages are released and some aren't. It's intact again once
  runs have taken all of the released ones.
- When a broken huge page drains, the rest of it is released at once, with no call of `release`.
