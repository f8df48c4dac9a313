# booths

This command lays out an exhibit hall for its organizer. You draw the floor in a text file and list
the booths that exhibitors have asked for. It finds each one a place of the right size on the right
number of aisles, keeps rivals apart, and avoids leaving scraps of floor that nobody could rent. If
it can't place a request, it says why.

## A first plan

The file examples/small.hall has a strip of floor (`.`) with an aisle (`=`) on two sides, and four
requests. `open 2` asks for two sides on an aisle.

```
floor
============
=...........
=...........
end

booth Acme;    3x2; open 2
booth Globex;  3x2; open 1; 2 from Acme
booth Initech; 2x2; open 1
booth Hooli;   2x2; open 4
```

Build the program, which writes tmp/main, and ask it for a plan:

```
stet build
tmp/main plan examples/small.hall
```

```
   A B C D E F G H I J K L
1  = = = = = = = = = = = =
2  = 1 1 1 3 3 . . . 2 2 2
3  = 1 1 1 3 3 . . . 2 2 2

Each booth's squares show its number.  = aisle  # column  . usable  x scrap

No.  Exhibitor  Size  Place  Status  Frontage
  1  Acme       3x2   B2:D3  new     5 (north 3, west 2)
  2  Globex     3x2   J2:L3  new     3 (north 3)
  3  Initech    2x2   E2:F3  new     2 (north 2)

Not placed:
  4. Hooli (2x2, 4 open sides)
    In this hall, a 2x2 booth can only have 1 or 2 open sides.

Placed 3 of 4 booths.
Of 22 squares of floor: 16 booked, 6 usable, 0 scrap (no use to a booth of 2x2 or more).
```

Acme has the only corner, and Globex is well away from it. *Frontage* is the length of a booth's
open sides. Free floor is *usable* if another booth could still be put on it, and *scrap* if not.
There's a larger hall to try in examples/fair.hall.

## The commands

- `tmp/main plan FILE` places every request that it can, and draws the plan.
- `tmp/main options FILE NAME` ranks the places for one request by the usable floor that they leave,
  counting only the confirmed booths as taken. It lists 10, or as many as you ask for with `--top`.
- `tmp/main confirm FILE > NEW_FILE` prints the same file with the plan confirmed. You can then add
  requests to it, and no confirmed booth will move.

The program never changes a file. **Send `confirm` to a new file,** since the shell empties its
target first. A file named `-` is standard input.

The exit code is 0 if everything asked for has a place, 1 if a request has none, 2 for bad input and
3 if the output couldn't be written. A closed pipe ends the program quietly with 141.

## Writing a hall's file

Between `floor` and `end`, `.` is floor, `=` is an aisle and `#` is a column or a wall. North is up.
The rows have to be equally long and indented alike, so draw what's outside the hall as `#`.
Elsewhere, a line that begins with `#` is a comment.

### Booths

```
booth Globex; 3x3; open 2; 4 from Acme; at B4:D6
```

A booth has a name, a size, which may be turned either way, and its open sides. A side is open if
its whole length meets an aisle. `open 2` is exactly two sides, and `open 2+` is two or more. Any of
these parts may follow, in any order:

- `4 from Acme` keeps the two booths at least 4 squares apart, in a straight line between their
  nearest points. The two are then *rivals*, whichever of them asked. A booth may have several.
- `at B4:D6` confirms the booth there, by its north-west and south-east squares.
- `in Food` keeps it wholly inside a zone. A booth may name several.
- `sponsor` lets it choose its place first.

### The smallest booth

```
smallest 2x2
```

This line gives the smallest booth that's worth renting out. Free floor is usable if a booth of that
size or more could cover it and have an open side.

If you leave the line out, the size comes from the file's booths, confirmed or not. It's the
shortest of their long sides by the shortest of their short sides, each raised to 2 if it's less. So
4x3 and 2x6 give 4x2, and a file with no booths gets 2x2. The plan's totals say which size was used.

**One small booth lowers that default for the whole hall,** and the plan may then save strips that
nobody else can use. Write a `smallest` line if a few booths are smaller than those that you mostly
sell, if you expect smaller requests later, or to keep the size fixed as you add booths.

### Zones

```
zone Food; A4:H6; K2:L3; reserved
zone Power; F1:L6
booth Bakery; 2x2; open 1; in Food; in Power
```

- A `zone` has a name and one or more rectangles, and is all of their squares. It may come before or
  after the floor and the booths. It may cover aisles and columns, and its edge is never an aisle.
- A `reserved` zone is only for the booths that name it. **Others may fill a zone that isn't
  reserved,** even if that leaves no room for a request that names it.
- Zones may overlap, but two reserved ones can't share a square of floor.
- Nobody can rent a booth that straddles a reserved zone's edge, so floor that only such a booth
  could cover is scrap, even if nobody names the zone. Other zones don't affect scrap.
- Rivals keep their distance across zones too.

`plan` ends with a line for each zone, which counts its floor whoever holds it:

```
Zone Food (reserved): 14 squares of floor, 10 booked, 4 usable, 0 scrap.
```

### Sponsors

Sponsors that aren't confirmed choose before everybody else, in the file's order. Each takes the
place that `options` would rank first if the sponsors before it were confirmed, and has the status
`sponsor` in the plan. `confirm` keeps the word, and `options` ignores it.

**A sponsor can still be moved for a rival** who would otherwise be turned away. It keeps a place,
but may lose the one that it chose. `plan` lists such sponsors after its table:

```
Moved for a rival:
  1. Acme chose A2:B3, and is now at F2:G3.
```

To pin such a sponsor, type the place that it chose on its line, as in `at A2:B3`. **`confirm`
writes the new place,** so do that first.

## How a plan is made

A place is *valid* for a request if it's free, and has the size, the open sides, the zones and the
distances that were asked for. The best place is the valid one that leaves the most usable floor.

The sponsors choose first. The other requests then take their best places, beginning with those that
have the fewest valid places left, and otherwise in the file's order. That's the first *try*. If
some are crowded out, the program tries again from the sponsors' choices with those first, for as
long as that books more floor.

Then it makes room. It goes through the requests that are left out, in the file's order, until a
whole round places nobody:

1. A request that now has a valid place takes its best one.
2. Otherwise each of its rivals that's placed, and is neither confirmed nor a sponsor, is tried in
   the file's order. With that rival off the floor, the request takes its highest ranked place that
   still leaves the rival one, and the rival then takes its own best. The first rival for which that
   works is the one that moves, even if it has only just been moved or let in.

If somebody is still left out whom an unconfirmed sponsor's move would let in, the rounds go on, and
now such sponsors are tried too, after a request's other rivals. The sponsors that are left out go
first in each round. If a move gives one of them a valid place after its turn, a new round begins.

## Limits

- **A plan isn't always the best possible.** Only one booth moves for a request, and only its rival,
  so another arrangement may fit more.
- **A sold-out block may not be filled.** Of four `2x5; open 1+` in an 8x5 island, three are placed.
- **A full hall isn't first come, first served,** except among sponsors. The try that books the most
  floor wins, so one large booth can displace two small ones.
- **Sponsors can make a plan book less floor,** since nobody goes ahead of them to get a better fit.
  An earlier sponsor can also crowd out a later one, even if another choice would have fitted both.
- **A request that a sponsor moves for may get floor that another sponsor was refused.** That
  request picks first from the floor that the move frees.
- **Every `=` is an aisle, even if it's walled in.**
- **Deleting a booth's line renumbers those below it, even confirmed ones.** A booth's number is its
  position among the file's booths, placed or not, so add new requests at the end.
- **In a full hall, a reason may say "taken" where a distance also keeps the request out.** Reasons
  describe the finished plan. `options` names the distance if confirmed rivals rule out every place
  that the confirmed booths leave free.

Large halls take time, and a large `smallest` adds to it:

| Hall | Requests | Time for a plan |
|-|-|-|
| 300x300 | 3,000 | A few seconds, however deep the blocks are and even if hundreds are left out |
| 300x300 | 4,500 | Up to 15 seconds, if it takes several tries |
| 300x300 | 3,000, with 50 rivals each | About 10 seconds and up to 30, whether or not they all fit |
| 300x300 | 3,000, in 30 zones | A few seconds, or up to 10 seconds and 600 MB if nearly every request names a different set of large zones |
| 1,000x1,000 | 5,000 | A minute or two, or longer if it takes several tries |

## What's proved and what's only tested

These promises to an exhibitor are proved, for every hall as it has been read:

- **Your booth is what you asked for.** It has its size and its open sides, and lies wholly in every
  zone that you named.
- **Its floor is yours alone.** It's never on another booth, an aisle, a column or floor that's
  reserved for a zone that you didn't name, and never outside the hall.
- **Your rivals keep their distance,** whichever of you asked for it.
- **A confirmed booth never moves,** and is only refused if it breaks one of the promises above.
- **You aren't turned away needlessly.** You're only left out if the finished plan has no valid
  place for you, and would have none if any one of your unconfirmed rivals moved to another.
- **Making room never costs you your place in the plan.** You're only moved to let in a rival who
  had no valid place, and nobody is moved if a try placed everybody.
- **As a sponsor, you choose first,** in the file's order. You stay where you chose, unless the plan
  around the sponsors leaves out a request that a sponsor's move would let in. You're listed as
  moved exactly if you end up elsewhere, and the list has both places.

For the organizer, it's also proved that:

- Floor is counted as usable exactly if a booth of the `smallest` size or more could cover it, have
  an open side, and lie wholly inside one reserved zone or outside them all. No two reserved zones
  share a square of floor.
- A ranking has every valid place once, with the usable floor that it would leave, and none is
  ranked above one that leaves more.
- On its turn, each booth takes a best place. If a rival moves for it, that's the best of the places
  that let both fit, and the rival is the first whose move would do, counting sponsors last.
- The first try goes in the order described above, and the final plan is that try or books more
  floor. No request is let in late while a sponsor that goes before it is left out and already has a
  valid place.

The proofs start from the hall that was read, and stop at the plan or the ranking that's handed over
to be printed. They cover the runs that finish, and don't say how long one takes. Overflow and
indexes are checked at run time where they aren't proved safe.

The rest is only tested:

- **Reading the file** is tested on random and fixed files. That includes matching the names of
  rivals and zones, and the default `smallest`. The messages for bad input have fixed cases.
- **All that's printed,** including each reason and the file that `confirm` writes, is compared with
  a slow model on random halls of up to 32x20 with 14 requests, which may have rivals, zones and
  sponsors. How the tables line up has only fixed cases.
- **The planner's remaining choices** are compared with that model on halls of up to 10x8 with 6
  requests. They are how ties between places are settled, the order and the number of the later
  tries, and the order in which requests are let in.
- **Speed** is tested by scripts that run the built program on halls of 300x300. Some of them also
  check the plan without the program's help.

To check all of it, run `stet prove --thorough` and then `stet test --thorough --scripts`. NOTES.md
has the finer rules, and AGENTS.md says where things are in the code.
