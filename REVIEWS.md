# Reviews

## 2027-01-09, after sponsors (fea238f)

Two bugs: one of speed, and a small one in `confirm`. I found no booth placed against the rules.

### What I tried
- A brute-force model of my own, on 6,000 random halls with zones, rivals, sponsors and confirmed
  booths. It agreed on places, statuses, frontage, drawings, totals, exit codes and rankings. A
  sponsor was moved in 155 of them. `confirm` changed nothing when given its own output.
- All 24 given cases, which match.
- Odd text: names such as `sponsor`, `at A2:B3` and `--help`, other scripts, a byte order mark,
  CR LF, other line endings, and sizes and distances up to 2^63 - 1. Nothing panicked.
- A file that's empty, cut short, a link, a folder or UTF-16, and output to a full disk.
- About 40 halls of 300x300 to 1,000x1,000, with various blocks, booths, rivals and sponsors.

### Bug 1: planning takes up to 22 minutes if the blocks are a square deeper than the booths
These halls have no rivals, zones or sponsors, and the default `smallest`:

```sh
hall() {  # the hall's size, the depth of its blocks, and the number of requests
  awk -v size=$1 -v deep=$2 -v count=$3 'BEGIN {
    print "floor"
    for (y = 0; y < size; y++) {
      row = ""
      for (x = 0; x < size; x++) row = row (y % (deep + 3) < 3 || x % 43 < 3 ? "=" : ".")
      print row
    }
    print "end"
    for (n = 1; n <= count; n++) print "booth B" n "; " (n % 3 ? "3x3" : "6x3") "; open 1"
  }'
}
hall 300 4 3000 | tmp/main plan -
```

| Hall | Requests | Blocks 6 deep | Blocks 4 deep |
|-|-|-|-|
| 300x300 | 3,000 | 2 s | **57 s** (388 left out) |
| 300x300 | 4,500 | 4 s | **58 s** (2,388 left out) |
| 1,000x1,000 | 5,000 | 81 s | **22 minutes** (nobody left out) |

**Right answer:** about the same time for both depths. README.md says that the smaller hall "takes a
few seconds, even if hundreds are left out", and the larger "a minute or two". Booths that don't
divide their blocks evenly are ordinary, and are the reason to count scrap at all.

**It did:** the times in the table. `hall 300 4 2000`, where everybody fits, takes 27 s, and so does
`hall 300 7 4500`.

### Bug 2: `confirm` can write a file that the program then refuses
The booth's line ends with a vertical tab, which some word processors use for a line break. U+0085,
U+2028 and U+2029 do the same.

```sh
printf 'floor\n====\n....\n....\nend\nbooth Acme; 2x2; open 1\v\n' > show.hall
tmp/main confirm show.hall > next.hall
tmp/main plan next.hall
```

**Right answer:** next.hall reads back with Acme confirmed at A2:B3, since `plan` accepts show.hall
and README.md calls the output "the same file, with the plan confirmed". Or else show.hall is
refused in the first place.

**It did:** `confirm` ended with 0, and wrote `open 1`, the vertical tab, and then `; at A2:B3`.
`plan next.hall` ended with 2: "line 6: this line has a line break in it".

### For the owner to decide
README.md or NOTES.md allows each of these, but they could hurt somebody.

1. **Anybody can take a sponsor's place by naming it as a rival, even ahead of another sponsor.**
   This bears on the open question in NOTES.md.

   ```
   floor
   ========
   ....#...
   ....#...
   end
   booth Acme; 2x2; open 1; sponsor
   booth Globex; 4x2; open 1; sponsor
   booth Initech; 4x2; open 1; 1 from Acme
   ```

   Acme chooses A2:B3, which crowds Globex out. Then Acme is moved to F2:G3, and Initech, who isn't
   a sponsor, gets A2:D3. Globex asked for the same booth, and is told that it's "taken by Initech".
   If Globex is the one that says `1 from Acme`, it takes the floor from the earlier sponsor.
   - The sponsors' ticket gives each its first choice "even if a later sponsor needed that floor",
     and has sponsors choose before everybody else. By that, Acme stays at A2:B3 and both others are
     left out. The program follows the earlier rule 7 instead.
   - The plan doesn't say that Acme was moved.
   - "To pin it, confirm it" doesn't work with the `confirm` command, which writes F2:G3. It takes
     `options` and an `at` typed by hand, which is the chore that the ticket wanted to end.
2. **`confirm show.hall > show.hall` loses the hall.** The shell empties the file, as README.md
   warns, and the program says "there's no `floor`". There's no command that updates it safely.
3. **An aisle that nobody can reach still counts.** A booth that faces a walled-in `===` is sold as
   open on that side, with no warning.
4. **Deleting a cancelled booth's line renumbers every booth below it,** even confirmed ones, whose
   numbers may have been printed already.

## 2027-01-09, a second look (c3f1446)

One more bug, of speed, and two more things for the owner to decide. The code hasn't changed, so all
of the above still stands. I found no wrong answer.

### What I tried
- The wording of reasons, which the model above left out. On 5,000 random halls of up to 34x12, with
  zones, rivals, sponsors and confirmed booths, my own check agreed with all 53,280 reasons from
  `plan` and 8,433 from `options`.
- The same halls with the floor and zones last, each line's parts shuffled, sizes turned and rivals
  and zones named in lower case, and again once confirmed. No booth's place changed.
- A file cut at every byte, and 6,000 with a few bytes changed. Nothing panicked, and what `confirm`
  wrote always read back. Also a file given twice, a plan fed back in, and columns past ZZZ.
- Names with joiners, zero-width spaces or accents typed two ways, and a zone named `reserved`.
- Blocks that the requests fill exactly, so that the best plan is known.
- About 55 halls of 300x300 to 1,000x1,000: rivals in pairs, chains and whole trades, 6,000
  sponsors, 297 reserved zones, a round hall, many sizes of booth, and halls measured in feet.

### Bug 3: planning takes minutes if each trade's booths keep apart, and they don't all fit
The hall is 300x300, with 3,000 requests, and each names the earlier ones in its own trade. Unlike
in bug 1, the booths divide their blocks evenly.

```sh
trades() {  # the size of a trade, and the distance between its booths
  awk -v group=$1 -v apart=$2 'BEGIN {
    print "floor"
    for (y = 0; y < 300; y++) {
      row = ""
      for (x = 0; x < 300; x++) row = row (y % 9 < 3 || x % 33 < 3 ? "=" : ".")
      print row
    }
    print "end"
    for (n = 0; n < 3000; n++) {
      rivals = ""
      for (r = n - n % group; r < n; r++) rivals = rivals "; " apart " from B" r
      print "booth B" n "; " (n % 3 == 2 ? "6x3" : "3x3") "; open 1" rivals
    }
  }'
}
trades 50 40 | tmp/main plan -
```

| Booths in a trade | Distance | Left out | Time |
|-|-|-|-|
| 30 | 30 | 0 | 8 s |
| 30 | 60 | 951 | **79 s** |
| 50 | 30 | 0 | 11 s |
| 50 | 40 | 682 | **131 s** |

**Right answer:** a plan within about 30 seconds. README.md says that such a hall takes "10 to 30
seconds if each request names 50 rivals", and here none has more than 49, whoever asks. With 50
rivals each picked at random, it does take 16 to 31 s, even with 2,199 left out. But real rivals come
in trades, and an organizer only learns that a distance is too great by trying it.

**It did:** the times in the table. `confirm` is as slow.

### For the owner to decide
README.md or NOTES.md allows both of these.

5. **With the default `smallest`, booths that would fill a block exactly are turned away.**

   ```
   floor
   ===========
   =.........=
   =.........=
   =.........=
   ===========
   end
   booth Acme; 3x3; open 1+
   booth Globex; 3x3; open 1+
   booth Initech; 3x3; open 1+
   ```

   Acme gets D2:F4 and Globex G2:I4, and Initech is left out, though all three fit side by side. Ties
   go to the place with the fewest open sides, and the strip 2 wide that Acme leaves counts as usable,
   though no request could use it. In the hall of bug 3, 5,940 such requests would fill the floor, and
   594 are left out. `smallest 3x3` places everybody in both, but neither the plan nor README.md
   suggests it. Should `smallest` default to the smallest size that's requested?
6. **A request can be told that its places are taken, when it was its distance that kept it out.**

   ```
   floor
   ======
   ......
   ......
   end
   booth Acme; 2x2; open 1; at A2:B3
   booth Globex; 2x2; open 1; 5 from Acme; sponsor
   booth Initech; 4x2; open 1
   ```

   Globex is told "The 5 places that suit it are taken". But it chose first, when three were free and
   all too near Acme. Dropping Initech wouldn't let it in, and dropping `5 from Acme` would. Reasons
   describe the finished plan, so a full hall hides the distance. Only `options` mentions it.
