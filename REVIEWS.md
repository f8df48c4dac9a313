# Reviews

## 2027-01-09, after sponsors (fea238f)

Two bugs: one of speed, and a small one in `confirm`. I found no booth placed against the rules.

### What I tried
- A brute-force model of my own, on 6,000 random halls with zones, rivals, sponsors and confirmed
  booths. It agreed on places, statuses, frontage, drawings, totals, exit codes and rankings. A
  sponsor was moved in 155 of them. `confirm` changed nothing when given its own output.
- All 24 given cases, which match.
- Odd text: names such as `sponsor`, `at A2:B3` and `--help`, other scripts, a byte order mark,
  CR LF, other line endings, and sizes and distances up to 2^63 - 1. Nothing panicked.
- A file that's empty, cut short, a link, a folder or UTF-16, and output to a full disk.
- About 40 halls of 300x300 to 1,000x1,000, with various blocks, booths, rivals and sponsors.

### Bug 1: planning takes up to 22 minutes if the blocks are a square deeper than the booths
These halls have no rivals, zones or sponsors, and the default `smallest`:

```sh
hall() {  # the hall's size, the depth of its blocks, and the number of requests
  awk -v size=$1 -v deep=$2 -v count=$3 'BEGIN {
    print "floor"
    for (y = 0; y < size; y++) {
      row = ""
      for (x = 0; x < size; x++) row = row (y % (deep + 3) < 3 || x % 43 < 3 ? "=" : ".")
      print row
    }
    print "end"
    for (n = 1; n <= count; n++) print "booth B" n "; " (n % 3 ? "3x3" : "6x3") "; open 1"
  }'
}
hall 300 4 3000 | tmp/main plan -
```

| Hall | Requests | Blocks 6 deep | Blocks 4 deep |
|-|-|-|-|
| 300x300 | 3,000 | 2 s | **57 s** (388 left out) |
| 300x300 | 4,500 | 4 s | **58 s** (2,388 left out) |
| 1,000x1,000 | 5,000 | 81 s | **22 minutes** (nobody left out) |

**Right answer:** about the same time for both depths. README.md says that the smaller hall "takes a
few seconds, even if hundreds are left out", and the larger "a minute or two". Booths that don't
divide their blocks evenly are ordinary, and are the reason to count scrap at all.

**It did:** the times in the table. `hall 300 4 2000`, where everybody fits, takes 27 s, and so does
`hall 300 7 4500`.

### Bug 2: `confirm` can write a file that the program then refuses
The booth's line ends with a vertical tab, which some word processors use for a line break. U+0085,
U+2028 and U+2029 do the same.

```sh
printf 'floor\n====\n....\n....\nend\nbooth Acme; 2x2; open 1\v\n' > show.hall
tmp/main confirm show.hall > next.hall
tmp/main plan next.hall
```

**Right answer:** next.hall reads back with Acme confirmed at A2:B3, since `plan` accepts show.hall
and README.md calls the output "the same file, with the plan confirmed". Or else show.hall is
refused in the first place.

**It did:** `confirm` ended with 0, and wrote `open 1`, the vertical tab, and then `; at A2:B3`.
`plan next.hall` ended with 2: "line 6: this line has a line break in it".

### For the owner to decide
README.md or NOTES.md allows each of these, but they could hurt somebody.

1. **Anybody can take a sponsor's place by naming it as a rival, even ahead of another sponsor.**
   This bears on the open question in NOTES.md.

   ```
   floor
   ========
   ....#...
   ....#...
   end
   booth Acme; 2x2; open 1; sponsor
   booth Globex; 4x2; open 1; sponsor
   booth Initech; 4x2; open 1; 1 from Acme
   ```

   Acme chooses A2:B3, which crowds Globex out. Then Acme is moved to F2:G3, and Initech, who isn't
   a sponsor, gets A2:D3. Globex asked for the same booth, and is told that it's "taken by Initech".
   If Globex is the one that says `1 from Acme`, it takes the floor from the earlier sponsor.
   - The sponsors' ticket gives each its first choice "even if a later sponsor needed that floor",
     and has sponsors choose before everybody else. By that, Acme stays at A2:B3 and both others are
     left out. The program follows the earlier rule 7 instead.
   - The plan doesn't say that Acme was moved.
   - "To pin it, confirm it" doesn't work with the `confirm` command, which writes F2:G3. It takes
     `options` and an `at` typed by hand, which is the chore that the ticket wanted to end.
2. **`confirm show.hall > show.hall` loses the hall.** The shell empties the file, as README.md
   warns, and the program says "there's no `floor`". There's no command that updates it safely.
3. **An aisle that nobody can reach still counts.** A booth that faces a walled-in `===` is sold as
   open on that side, with no warning.
4. **Deleting a cancelled booth's line renumbers every booth below it,** even confirmed ones, whose
   numbers may have been printed already.
