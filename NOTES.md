# Notes

## Rules that must always hold
1. My booth shares no square with another, and never stands on an aisle, on a column or outside the
   hall. It lies wholly in every zone I asked for, and never on floor reserved for a zone I didn't.
2. I get the size and the open sides that I asked for, and a side only counts as open if its whole
   length meets an aisle.
3. My rival is never nearer than I was promised, whichever of us was placed first.
4. I'm never turned away while the plan has a valid place for me, which is one that keeps rules 1
   to 3, or would have one if just one of my unconfirmed rivals moved to another valid place. If I'm
   turned away, I'm told why.
5. Once my booth is confirmed, it never moves. Otherwise, making room for someone may move it to
   another valid place, but never costs me my place in the plan. If a try places everybody, no booth
   is moved.
6. No place is ranked above one that leaves more usable floor. Floor is only usable if the booth
   that could cover it lies wholly inside one reserved zone, or wholly outside them all.
7. If I'm a sponsor, I choose before everybody who isn't, and before the sponsors below me in the
   file. I keep the place that I chose, unless rule 4 needs me to move. If I'm not where I chose,
   the plan says so.
8. A hall without a `smallest` line gets what it would with its default written in.
9. Whatever `confirm` writes reads back, with every placed booth confirmed where it was planned.

## Other rules

### Places
- `open 2` is any two sides, so it may get opposite sides and not a corner.
- Either side of a booth may face the aisle, so `6x2; open 1` can get a frontage of 2.
- The edge of the drawing is a wall, not an aisle.
- Usable floor has no limit on depth, so a strip 2 wide and 30 deep counts.
- A request may be smaller than `smallest`, and may then use scrap.
- A request that can't be placed still counts toward the default `smallest`.
- A rival with no place restricts nobody.
- Of the places that leave as much usable floor, the one with the fewest open sides ranks first,
  then the one that borders the least free floor, then the northmost, then the westmost, and then
  the one whose long side runs east to west. Unbooked floor is free here, even if it's reserved.

### Sponsors
- A sponsor that finds no place gets another chance like any other request, but only once the others
  have been planned. If that takes a move, an earlier sponsor may be the rival that moves.
- A sponsor that was moved, or let in late, still has the status `sponsor`.
- `sponsor` is written once and in lower case, and makes no difference to a confirmed booth.

### Reading a file
- Names are unique, ignoring case, and can't have a `;` or a control character. That goes for zones
  too, though a zone may have a booth's name.
- Lines end with LF or CR LF. A file is refused if a line, even a comment, has another kind of line
  break in the middle of it.
- A file is refused whole, with the line, if a confirmed booth breaks a rule or a rival isn't in it.
  So is one with a zone that reaches outside the drawing, or an unknown zone after `in`. Of two
  zones that have one name, or that reserve the same floor, the later line is given.
- A confirmed booth that breaks several zone rules is told of one zone: the first of its own that
  it isn't wholly in, or else one whose reserved floor it uses.
- A request may name zones that have no floor in common, such as two reserved ones, and a zone may
  have no floor at all. The file is read, and the request is turned away.

### What's printed
- A request that's turned away gets the first reason that applies: the hall has no place even
  without zones, none lies in all its zones, those that do are all reserved for others, they're
  taken, or they're too near a rival. The last two count only the places that the zones allow.
- The totals give a default `smallest` long side first, and a `smallest` line as it was written.
- Zones are always listed in the order of the `zone` lines, spelled as there, and each once. A
  square that's in two zones is counted in the totals of both.
- `options` refuses a confirmed booth.
- `confirm` puts `at` straight after a line's last part, before any space or break that ends it. It
  leaves the requests that it can't place as they were.
