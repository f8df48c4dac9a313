# booths

Finds places for exhibition booths by size and number of open sides, keeps each to its zones and
rivals apart, and avoids leaving scraps of floor that nobody could use. `stet build` builds it as
tmp/main.

    tmp/main plan examples/fair.hall                       # place every request, and draw the plan
    tmp/main options examples/fair.hall Umbrella --top 5   # rank the places for one request
    tmp/main confirm examples/fair.hall > tmp/next.hall    # the same file, with the plan confirmed

It never changes a file. Send `confirm` to a new one, since the shell empties its target first. A
file named `-` is standard input. The exit code is 0 if everything asked for has a place, 1 if a
request has none, 2 for bad input and 3 if the output couldn't be written. A closed pipe ends it
quietly with 141.

## A hall's file

```
# A small trade fair. One square is a meter across.
smallest 2x2

floor
.........##.........
.........##.........
====================
=.......=....=.....=
=.......=....=.....=
=...#...=....=.....=
=.......======.....=
=.......=....=..#..=
=.......=....=.....=
====================
end

booth Acme;      4x3; open 4; at J4:M6
booth Globex;    3x3; open 2; 4 from Acme
booth Initech;   5x2; open 3
booth Umbrella;  3x2; open 1
booth Hooli;     4x4; open 4
booth Stark;     4x2; open 2+
booth Wayne;     3x2; open 1; 8 from Umbrella
booth Tyrell;    2x2; open 1; 12 from Acme
booth Wonka;     4x3; open 4
```

- Between `floor` and `end`, `.` is floor, `=` is an aisle and `#` is a column or a wall. North is
  up. The rows have to be equally long and indented alike, so draw what's outside the hall as `#`.
  Elsewhere, a line that begins with `#` is a comment.
- `smallest` is the smallest booth that's worth renting out. Free floor is *usable* if a booth of
  that size or more could cover it and have an open side. The rest is *scrap*.
- If you leave `smallest` out, it comes from the file's booths, confirmed or not: the shortest of
  their long sides by the shortest of their short sides, each raised to 2 if it's less. So 4x3 and
  2x6 give 4x2. With no booths it's 2x2. The plan's totals say which size was used.
- **One small booth lowers that default for the whole hall,** and the plan may then save strips that
  nobody else can use. Write a `smallest` line if a few booths are smaller than those that you
  mostly sell, if you expect smaller requests later, or to keep the size fixed as you add booths.
- A `booth` has a name, a size, which may be turned either way, and its open sides. `open 2` is
  exactly two, and `open 2+` is two or more.
- `4 from Acme` keeps the two booths at least 4 squares apart, in a straight line between their
  nearest points. A booth may have several rivals.
- `at J4:M6` confirms a booth, by its north-west and south-east squares.

### Zones

```
zone Food; A4:H6; K2:L3; reserved
zone Power; F1:L6
booth Bakery; 2x2; open 1; in Food; in Power
```

- A `zone` has a name and one or more rectangles, and is all of their squares. It may come before or
  after the floor and the booths. It may cover aisles and columns, and its edge is never an aisle.
- `in Food` goes anywhere after `open`. The booth lies wholly in every zone that it names.
- A `reserved` zone is only for the booths that name it. **Others may fill a zone that isn't
  reserved,** even if that leaves no room for a request that names it.
- Zones may overlap, but two reserved ones can't share a square of floor.
- Nobody can rent a booth that straddles a reserved zone's edge, so floor that only such a booth
  could cover is scrap, even if nobody names the zone. Other zones don't affect scrap.
- Separations hold across zones.

`plan` ends with a line for each zone, which counts its floor whoever holds it:

```
Zone Food (reserved): 14 squares of floor, 10 booked, 4 usable, 0 scrap.
```

### Sponsors

```
booth Globex; 3x2; open 1; sponsor
```

- `sponsor` goes anywhere after `open`, once. `confirm` keeps the word, and `options` ignores it.
- Sponsors that aren't confirmed choose before everybody else, in the file's order. Each takes the
  place that `options` would rank first if the sponsors before it were confirmed. Its status in the
  plan is `sponsor`.
- **Sponsors can make a plan book less floor,** since nobody goes ahead of them to get a better fit.
- **An earlier sponsor can crowd out a later one,** even if another choice would have fitted both.
- **A sponsor can still be moved for a rival** who would otherwise be turned away, as described
  below. It keeps a place, but may lose the one that it chose.

After its table, `plan` lists each sponsor that chose a place and ended up in another:

```
Moved for a rival:
  1. Acme chose A2:B3, and is now at F2:G3.
```

To pin such a sponsor, type the place that it chose on its line, as in `at A2:B3`. **`confirm`
writes the new place,** so do that first.

## The plan

```
    A B C D E F G H I J K L M N O P Q R S T
 1  4 4 4 . . . . . . # # 7 7 7 . . . . . .
 2  4 4 4 . . . . . . # # 7 7 7 . . . . . .
 3  = = = = = = = = = = = = = = = = = = = =
 4  = 2 2 2 6 6 6 6 = 1 1 1 1 = 3 3 3 3 3 =
 5  = 2 2 2 6 6 6 6 = 1 1 1 1 = 3 3 3 3 3 =
 6  = 2 2 2 # . . . = 1 1 1 1 = . . . . . =
 7  = . . . . . . . = = = = = = . . . . . =
 8  = . . . . . . . = . . . . = . . # . . =
 9  = . . . . . . . = . . . . = . . x . . =
10  = = = = = = = = = = = = = = = = = = = =

Each booth's squares show its number.  = aisle  # column  . usable  x scrap

No.  Exhibitor  Size  Place  Status     Frontage
  1  Acme       4x3   J4:M6  confirmed  14 (north 4, east 3, south 4, west 3)
  2  Globex     3x3   B4:D6  new        6 (north 3, west 3)
  3  Initech    5x2   O4:S5  new        9 (north 5, east 2, west 2)
  4  Umbrella   3x2   A1:C2  new        3 (south 3)
  6  Stark      4x2   E4:H5  new        6 (north 4, east 2)
  7  Wayne      3x2   L1:N2  new        3 (south 3)

Not placed:
  5. Hooli (4x4, 4 open sides)
    In this hall, a 4x4 booth can only have 2 open sides.
  8. Tyrell (2x2, 1 open side)
    The 21 free places that suit it are too near a rival. It has to be at least 12 from Acme (confirmed).
  9. Wonka (4x3, 4 open sides)
    The only place that suits it, J4:M6, is taken by Acme (confirmed).

Placed 6 of 9 booths.
Of 126 squares of floor: 51 booked, 74 usable, 1 scrap (no use to a booth of 2x2 or more).
```

Once the sponsors have chosen, the requests with the fewest valid places left go first, and each
takes the place that leaves the most usable floor. If some are crowded out, it starts again from the
sponsors' choices with those first, for as long as that books more floor.

Then it goes through the requests that are left out, in the file's order, until a whole round places
nobody. Two booths are rivals if either asks for a distance from the other.
1. A request that now has a valid place takes its best one.
2. Otherwise each of its rivals that's placed, and is neither confirmed nor a sponsor, is tried in
   the file's order. With that rival off the floor, the request takes its highest ranked place that
   still leaves the rival one, and the rival then takes its own best. The first rival for which that
   works is the one that moves, even if it has only just been moved or let in.

If somebody is still left out whom an unconfirmed sponsor's move would let in, the rounds go on, and
now such sponsors are tried too, after a request's other rivals. The sponsors that are left out go
first in each round. If a move gives one of them a valid place after its turn, a new round begins.

Only one booth moves for a request, and only its rival. A request that would need more stays out, so
another arrangement may fit more. `options` ranks a request's places among the confirmed booths
alone.

A hall of 300x300 squares with 3,000 requests takes a few seconds, however deep its blocks are and
even if hundreds are left out. With 4,500 it can take 10 to 15, if it has to start again several
times. One of 1,000x1,000 with 5,000 takes a minute or two, or longer if it has to start again. Many
rivals or a large `smallest` slow it down: the first takes up to 30 seconds if each request has 50
rivals, and usually about 10, whether or not they all fit. With 30 zones, 3,000 requests still take
a few seconds, or up to 10 seconds and 600 MB if nearly every one names a different set of large
zones.

## What's proved and what's tested

Proved, for every hall as it has been read:
- No two booths overlap, and none stands on an aisle, on a column or outside the hall.
- Each booth has the size and the open sides that were asked for, counting only sides whose whole
  length meets an aisle.
- Each booth lies wholly in every zone that it names, and has no square in a reserved zone that it
  doesn't name. No two reserved zones share a square of floor.
- Every separation is kept, whichever of the two booths asked for it.
- Confirmed booths are refused only if they break one of those rules, and a plan has each of them
  where it was confirmed.
- A request is left out only if the finished plan has no valid place for it, and would have none
  if any one of its unconfirmed rivals moved to another valid place.
- A square is counted as usable exactly if a booth of the `smallest` size or more could still cover
  it, have an open side, and lie wholly inside one reserved zone or outside them all.
  src/ground.stet has that definition.
- A ranking has every valid place once, and no other. Each place's score is the usable floor that it
  would leave, and none is ranked above one that leaves more.
- The sponsors that aren't confirmed choose first, in the file's order. The others are then planned
  with every sponsor where it chose.
- In the first try, those others go in order of fewest valid places left, and then in the file's
  order. The final plan is that first try, or else it books more floor.
- On its turn, each booth takes a place that leaves as much usable floor as any it could have had.
  If a rival moves for it, that's the best of the places that let both fit, and the rival then has a
  turn like any other.
- A booth is only moved to let in a rival who had no valid place. It's the one booth that moves for
  that request, and the first in the file whose move would do, counting sponsors last.
- Making room never drops a booth from the plan, and moves nobody if a try placed everybody.
- Sponsors stay where they chose, unless the plan around them leaves out a request that would fit if
  a sponsor who is its rival moved. A sponsor never moves if it names no rival and nobody names it.
- A sponsor is listed as moved exactly if it chose a place and ends up in another, and the list has
  those two places. Its order and its wording are only tested.
- A request isn't let in late while a sponsor that goes before it is left out and already has a
  valid place. That doesn't cover the floor that a rival gives up for the request: the request picks
  from it first, even if a sponsor was turned away for want of it.

The proofs start from the hall that was read, and stop at the plan or the ranking that's handed over
to be printed. So reading the file is only tested, including `at`, `sponsor`, the default `smallest`
and matching the names of rivals and zones. So is all that's printed, including the file that
`confirm` writes, and so is the choice between places that leave equally much floor. The proofs are
about runs that finish, and don't say how long one takes, or that a plan is the best possible.

Only tested, against a slow model on random halls. Small ones are up to 10x8, with 6 requests and a
`smallest` of up to 3x3, and large ones up to 32x20, with 14 requests and up to 6x6. Both have
confirmed booths, and requests with several rivals. Each is drawn with no zones, and with up to 3 or
5 that may overlap or be reserved. In further halls, about half of the requests are sponsors.
- On small halls: which of two places that leave as much floor ranks first and is taken, who goes
  first when the planner starts again, and when it stops, and the order in which those left out are
  let in. Further small halls are drawn so that rivals are often in each other's way.
- On both: reading the file, every word of why a request is left out, and all that the three
  commands print, including the drawing, the frontage, the totals, each zone's line and "New scrap".

Random files also check that a floor is refused unless its rows line up, that a comment never hides
the line after it, and that a refusal over zones gives the right line or zone. They check that a
hall with no `smallest` gets what it would with its default written in, and that what `confirm`
writes reads back, whatever space is around a line. The messages for bad input, and how the tables
line up, are tested only on fixed cases. On halls of 300x300, scripts check the built program's
drawing and totals, that it explains a waiting list of 10,000 alike requests about as fast as it
plans them, and that making room stays quick when the hall is full or 600 requests ask for too great
a distance. With 30 zones, they check its time, that each booth keeps to the zones, and each zone's
totals. With sponsors, they check its time, and that the plan is the one that you'd get by
confirming each sponsor's first option by hand. They also time halls whose blocks are 4 to 20 deep,
and trades of 30 or 50 that keep apart and don't all fit.

Overflow and indexes are checked at run time where they aren't proved safe.
