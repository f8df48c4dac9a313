# Notes

## Open questions about the spec
- **Is "two open sides" exactly two, or at least two?** Corners and islands are usually priced
  apart, so `open 2` is exactly two. A request that would take more says `open 2+`.
- **What makes floor usable?** Here, a free square is usable if a booth of the hall's smallest size
  or larger could still cover it and have an open side. Any other free square is scrap.
- **How is the distance from a rival measured?** Here, in a straight line between the nearest points
  of the two booths, in squares. It's never more than the walk between them.
- **Who goes without when the hall is full?** The spec gives no priority, so it isn't first come,
  first served. To guarantee a booth, confirm it.

## Rules that must always hold
1. No two booths share a square, and no booth stands on an aisle, a column or outside the hall.
2. I get the size and the open sides that I asked for, and a side only counts as open if its whole
   length meets an aisle.
3. Once my booth is confirmed, it never moves.
4. My rival is never nearer than I was promised, whichever of us was placed first.
5. I'm never turned away while the plan still has a valid place for me, and I'm told why.
6. No place is ranked above one that leaves more usable floor.
