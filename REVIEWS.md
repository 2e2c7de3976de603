# Reviews

## 2027-01-09, at e5f22d5
One bug, on the command line. I found no wrong limit, and no wrong verdict on a part that was read.

### What I tried
All of it was on the built program.
- 20,000 random drawings of up to 11 features, in mm and inches, with loops, mins, maxes and mixed
  holds, against a model of my own. It agreed on which 8,223 to refuse. For the rest it agreed on the
  limits, nominals, tighter features and Unused, and on 25 parts each, on or just past their limits.
- About 130 odd lines and files: number forms, keywords as names, case in several alphabets, byte
  order marks, line endings, quoting, the same content twice, and files that are cut short.
- Links, pipes, a full disk, closed streams, repeated arguments, and its own output as its input.
- 13 large drawings, most of 1,000 features, each in three orders: 4.3 s at worst. 10,000 parts of
  50 readings took 0.5 s, and 5,000 axes 0.2 s.

### Bugs
**1. A second `--parts` silently drops the first file, so a bad part can get exit code 0.**

    drawing.txt              morning.csv                       evening.csv
    hold ±0.01               part,axis,feature,measured_mm     part,axis,feature,measured_mm
    axis X from left         p1,X,hole,25                      p2,X,hole,20
    left to hole 20 ±0.1

    tmp/main --parts morning.csv --parts evening.csv drawing.txt

- **Right answer:** exit code 2, as for a second drawing, or else a verdict on both parts and exit
  code 4. `p1` is 4.9 mm out. Rule 12 gives every part in the readings a verdict, and README.md gives
  exit code 4 if any is `reject`. Many commands let the last option win, but here that passes parts
  that were never looked at, and a second `hold`, row or column is refused for just that reason.
- **What it did:** it printed `p2: pass` and `1 part: 1 pass, 0 usable, 0 reject, 0 incomplete`, with
  nothing on standard error and exit code 0. It does the same if morning.csv doesn't exist.

### For the owner to decide
These follow the rules as they're written, but could hurt a user.
1. **A `max` whose features are the wrong way round checks nothing, with no warning.** Take `face to
   step 10 ±0.1` and `face to groove 10.4 ±0.1`, and a part at 9.9 and 10.5, whose gap is 0.6. With
   `step to groove 0.5 max` it's `reject`. With `groove to step 0.5 max` it's `pass`. The same slip in
   a `min` or an ordinary dimension is refused as a conflict. The only sign is `-0.600 to -0.200` in
   the report's last table. Should a `max` get a warning when every accepted size is negative?
2. **A readings file that's cut off in its last number is taken as whole.** Against `20 ±0.05`, a
   last row that ends in `20.09` is `reject`, but cut to `20.0` it's `pass`. CSV needs no final line
   ending, so the program can't be sure. Should a missing one get a warning?
3. **`units inch` carries on into the next axis.** If a mm drawing with no `units` line is added to
   the end of an inch one, its `20 ±0.1` becomes 505.460 to 510.540, with no warning.
4. **A part's name can be a spreadsheet formula.** `--csv` writes `=1+1` unaltered, as NOTES.md says.
   That matters if the readings come from outside the shop.
5. **An empty `nominal_mm`** is written as NOTES.md's open question says, with no warning.

A misspelled name still takes a dimension away from the real feature, as the owner has accepted.

### Seen, but not counted
A band of about 140 million km stops the program with exit code 101. In inches, chain 62 dimensions
of `92000000000 ±0.1` from `left` to `a`, and add `a to z 0 max` and `left to z 0 min`. Each number is
allowed, but no real drawing is like that.

## 2027-01-09, a second review, at c9ec576
No new bug. The code hasn't changed since the review above, so its bug with a second `--parts` is
still there.

### What I tried
All of it was on the built program, and chosen for what the review above left out.
- 12,000 random drawings of up to 7 features, against a model of my own, for the explanations. It
  agreed on the lines and figures of 221 conflicts and 774 reports of tight work, on the open sides,
  on 52,000 causes of a tighter limit, on which drawings get a warning, and on shares and centering.
- "A drawing that's converted today gets exactly the same output." The 6,018 of those drawings that
  were drawn without mins and maxes got the same output, messages and exit code from a build of
  172f4bf, with and without `--csv`.
- 10,000 random readings files, with shuffled columns, cells of several lines, mixed line endings
  and odd names. In the 6,086 with faults, the first was reported on the right line. The rest got
  the right verdicts.
- About 80 odd inputs: holds that overlap or are out of place, stray quotes, wide and very long
  names, empty options, slow pipes that don't block, and a limit on the size of the output file.
- 32 large drawings, each in three orders: chains of mins or maxes, many conflicts, and a dimension
  between every pair of features. Those of 1,000 features took 4.3 s at worst. A readings file of
  2 million parts took 1.4 s, and the reject in its last row was found.

### For the owner to decide
These follow the rules as they're written, but could hurt a user.
1. **Ditto marks in an ignored column can hide a bad part, with exit code 0.** Against `left to hole
   20 ±0.1`, this file gets `2 parts: 2 pass` and no warning. `p3` is 4.9 mm out, and has no verdict.

       part,axis,feature,measured_mm,note
       p1,X,hole,20,new probe
       p2,X,hole,20,"
       p3,X,hole,25,"

   It's valid CSV, in which all that's between the two marks is one note, so I didn't count it. It
   takes a file that's edited by hand, since a spreadsheet would escape the marks. Should a cell get
   a warning if it has a line that reads as a row?
2. **A `hold` above `units inch` is in mm, so work that's too tight gets through.** Take `hold ±.001`,
   `units inch`, `axis X from left` and `left to bore 1 ±.0002`. That's converted with no warning,
   though a shop that meant inches can't hold it. With the first two lines swapped, it's refused. The
   only sign is the report's Shop holds column, which the CSV lacks. Should a hold in mm get a
   warning when every dimension is in inches?
3. **A hold for a feature beats a looser one for its axis.** With `hold ±0.005 for bore` under axis X
   and `hold ±0.05 on Y` under axis Y, `base to bore 12 ±0.01` on Y is converted with no warning.
   NOTES.md gives that order, and says that a hold covers the whole file. README.md says neither, so
   a user could take the first line to be for X alone. Should the looser one win, or the pair be
   refused until a `for bore on Y` settles it?

### Seen, but not counted
Refusing is slow when there are tens of thousands of conflicts. With a dimension between every pair
of 300 features, and those from the edge 25.4 times too large, it took up to 50 s and wrote 18 MB of
messages. With 100 features it took 0.3 s. A real drawing is unlikely to have 44,850 dimensions.
