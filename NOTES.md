# Notes

## Open questions about the spec
None.

## Rules that must always hold
1. My pages are mine alone: no other run overlaps them or grows into them, and nothing but me
   changes their bytes. When my run grows, it keeps its place and its bytes. Its new pages are the
   ones just after it, in the huge page where it ends, so growing never opens a huge page.
2. A small run goes to the partly used huge page whose longest free run is the shortest that fits.
   The one exception, to this and to SPEC.md, is that a lent tail is borrowed only when no other
   partly used huge page fits, intact or broken. Among the tails, the shortest that fits wins again.
   An empty huge page is opened only when no tail fits either.
3. A release gives back wholly empty huge pages before it breaks up any. It breaks up as few as it
   can, and never more than I allowed.
4. Used, free and released pages always total the region, including lent tails. The summary and the
   totals are always true.
5. No single call scans the huge pages, however rarely, even if that would save time on average.
6. An allocator never reads, changes or frees a run for a span from an allocator with a different
   id. Those with the same id can't tell their spans apart, so there rule 1 rests on the caller.
   That goes for an allocator and its replacement too.
7. After every call, no more pages are backed (used or free) than my limit. A request or a growth
   releases any excess, by every rule for a release, or is refused if that would fall short. That's
   the only way that either may break up a huge page or change an idle page's bytes. The limit never
   changes where a run goes.
8. A refused request, growth or limit changes nothing.
9. A page that was released holds zeros when a run next takes it, and one that was free holds what
   was last written there.
10. Releasing takes no time for the bytes of a page that no run has had since that page was last
    released. That goes for my releases, the limit's, and the draining of a broken huge page.

## Other rules
- Between two ordinary huge pages, or two tails, whose longest runs are equal, an intact one beats a
  broken one, and then the fuller one wins, measured in eighths. A broken one loses only such ties.
- A tie that's still left, to fill or to release, goes to the huge page that changed last. A growth
  counts as a change.
- Empty huge pages that still have their memory are opened before released ones, if enough of them
  are adjacent to hold the whole run. Otherwise the two kinds count alike.
- A run of up to one huge page opens the lowest empty one, and never crosses into another. An
  oversized run takes the highest that fit, and starts at the start of a huge page.
- Empty huge pages are released from the highest down.
- The totals include a release's overshoot.
- A small run in a lent tail may grow there, even if another huge page has room. The tail stays lent
  even if that run reaches its end.
