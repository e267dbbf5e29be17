# Notes

## Open questions about the spec
- **Do lent tails and broken huge pages compete on equal terms?** The spec gives one preference, the
  shortest longest free run that fits, so they do, and they only lose ties. That has a cost: small
  runs keep tails busy after their owners leave, which scatters the empty huge pages. In a trial on
  256 huge pages, 65% used, with random lifetimes, about 60% of oversized requests found no room.
  Using tails only when nothing else fits cut that to 11%, but goes against the spec's words.
- **Is a released page part of a "free run"?** Here it is, and it's backed again when it's used.
  Otherwise an empty huge page would be opened while a partly used one had room.
- **What is the release "policy"?** Here the caller may limit how many huge pages one call breaks
  up. Within that limit, a call breaks up the fewest that give the pages asked for.

## Rules that must always hold
1. My pages are mine alone: no other run overlaps them, and nothing but me changes their bytes.
2. A small run goes to the partly used huge page whose longest free run is the shortest that fits.
   An oversized run's unused tail is one of those.
3. An empty huge page is opened only when no partly used one fits.
4. Wholly empty huge pages are released before any is broken up.
5. A release breaks up as few huge pages as it can, and never more than I allowed.
6. Used, free and released pages always total the region, including lent tails.
7. Choosing a huge page, to fill or to release, never scans them all.

## Other rules
- Between partly used huge pages whose longest runs are equal, an intact one beats a broken one,
  then an ordinary one beats a lent tail, and then the fuller one wins, measured in eighths.
- A tie that's still left, to fill or to release, goes to the huge page that changed last.
- Opening a huge page backs all of its pages. Empty ones that still have their memory are opened
  before released ones.
- A run of up to one huge page opens the lowest empty one, and never crosses into another. An
  oversized run takes the highest that fit, and starts at the start of a huge page.
- Empty huge pages are released from the highest down.
- A tail stops being lent when its owner is freed. The small runs in it stay where they are.
- A huge page is broken while some of its pages are released and some aren't. It's intact again once
  runs have taken all of the released ones.
- When a broken huge page drains, the rest of it is released at once, with no call of `release`.
