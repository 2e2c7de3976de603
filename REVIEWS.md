# Reviews

## 2027-01-09, at e5f22d5
One bug, on the command line. I found no wrong limit, and no wrong verdict on a part that was read.

### What I tried
All of it was on the built program.
- 20,000 random drawings of up to 11 features, in mm and inches, with loops, mins, maxes and mixed
  holds, against a model of my own. It agreed on which 8,223 to refuse. For the rest it agreed on the
  limits, nominals, tighter features and Unused, and on 25 parts each, on or just past their limits.
- About 130 odd lines and files: number forms, keywords as names, case in several alphabets, byte
  order marks, line endings, quoting, the same content twice, and files that are cut short.
- Links, pipes, a full disk, closed streams, repeated arguments, and its own output as its input.
- 13 large drawings, most of 1,000 features, each in three orders: 4.3 s at worst. 10,000 parts of
  50 readings took 0.5 s, and 5,000 axes 0.2 s.

### Bugs
**1. A second `--parts` silently drops the first file, so a bad part can get exit code 0.**

    drawing.txt              morning.csv                       evening.csv
    hold ±0.01               part,axis,feature,measured_mm     part,axis,feature,measured_mm
    axis X from left         p1,X,hole,25                      p2,X,hole,20
    left to hole 20 ±0.1

    tmp/main --parts morning.csv --parts evening.csv drawing.txt

- **Right answer:** exit code 2, as for a second drawing, or else a verdict on both parts and exit
  code 4. `p1` is 4.9 mm out. Rule 12 gives every part in the readings a verdict, and README.md gives
  exit code 4 if any is `reject`. Many commands let the last option win, but here that passes parts
  that were never looked at, and a second `hold`, row or column is refused for just that reason.
- **What it did:** it printed `p2: pass` and `1 part: 1 pass, 0 usable, 0 reject, 0 incomplete`, with
  nothing on standard error and exit code 0. It does the same if morning.csv doesn't exist.

### For the owner to decide
These follow the rules as they're written, but could hurt a user.
1. **A `max` whose features are the wrong way round checks nothing, with no warning.** Take `face to
   step 10 ±0.1` and `face to groove 10.4 ±0.1`, and a part at 9.9 and 10.5, whose gap is 0.6. With
   `step to groove 0.5 max` it's `reject`. With `groove to step 0.5 max` it's `pass`. The same slip in
   a `min` or an ordinary dimension is refused as a conflict. The only sign is `-0.600 to -0.200` in
   the report's last table. Should a `max` get a warning when every accepted size is negative?
2. **A readings file that's cut off in its last number is taken as whole.** Against `20 ±0.05`, a
   last row that ends in `20.09` is `reject`, but cut to `20.0` it's `pass`. CSV needs no final line
   ending, so the program can't be sure. Should a missing one get a warning?
3. **`units inch` carries on into the next axis.** If a mm drawing with no `units` line is added to
   the end of an inch one, its `20 ±0.1` becomes 505.460 to 510.540, with no warning.
4. **A part's name can be a spreadsheet formula.** `--csv` writes `=1+1` unaltered, as NOTES.md says.
   That matters if the readings come from outside the shop.
5. **An empty `nominal_mm`** is written as NOTES.md's open question says, with no warning.

A misspelled name still takes a dimension away from the real feature, as the owner has accepted.

### Seen, but not counted
A band of about 140 million km stops the program with exit code 101. In inches, chain 62 dimensions
of `92000000000 ±0.1` from `left` to `a`, and add `a to z 0 max` and `left to z 0 min`. Each number is
allowed, but no real drawing is like that.
