# Notes

## Rules that must always hold
1. A part that's within all the new limits meets every dimension of the drawing.
2. Every limit is a whole micrometer, and rounding never lets in a size that the drawing rules out.
3. No feature is given a narrower band than the shop can hold.
4. A feature with no chain to the reference edge, a conflicting loop, or work that's too tight is
   reported, and then no limits are written. A feature needs a chain that limits it from below, and
   one that limits it from above.
5. A drawing that can be read is refused only if no limits could keep the rules above.
6. No tolerance is wasted: no limit could be a micrometer wider without breaking a dimension.
7. Every limit that's tighter than the drawing is shown, with its cause.
8. No `hold` line quietly replaces another that covers exactly the same.
9. No drawing is converted if two of its features, or two of its axes, have names that differ only
   in case.
10. A measured part is `pass` or `usable` exactly when it has every reading and meets every
    dimension of the drawing.
11. `pass` uses the very limits that the inspection tables give.
12. Every part in the readings gets one verdict, which depends only on its own rows.
13. A `min` never limits its size from above, and a `max` never limits it from below.
14. When parts are judged, no readings file that was given is left out, and no whole row of it is
    taken for part of a cell.

## Other rules
These are the rules that neither SPEC.md nor README.md gives.

### Reading a drawing
- A name is one word, and can't begin with `#`. A comment needs a space after its `#`, so that
  `#1 to #2 …` is refused and not skipped.
- Two names that differ only in invisible characters, or in the form of a letter (`ﬁ` and `fi`, `²`
  and `2`), are refused, even if one is an axis and the other a feature. Two features, or two axes,
  are refused if they differ in case as well. `Maße` and `Masse` differ only in case, since both are
  `MASSE` in capitals, and so do Greek `ς` and `σ`, and the Turkish pairs `ı` and `I`, and `i` and
  `İ`. But `ı` and `i` are different letters, and so are `I` and `İ`.
- A number has at most 8 decimal places and goes up to 92 billion. It's never rounded as it's read.
  Its digits can't be grouped, so `1 000 +0.1` is refused.
- A size, or one of two limits, can't have a minus sign, so the feature that's lower on the axis
  comes first. A tolerance may still reach below zero, so `a to b 0.01 +0 -0.1` accepts `b` as far
  as 0.09 before `a`.
- Apart from its reference edge, an axis has just the features that its dimensions name. A `hold`
  line that names an unknown feature or axis is refused, and so is one that covers exactly what an
  earlier one does, even with the same tolerance.

### Limits
- The reference edge takes no share of a tolerance, and a feature that's before it has a negative
  position. A `hold` for the edge is accepted, and has no effect on that axis.
- A hold's band is rounded up to a whole micrometer before it's used.
- When micrometers don't divide evenly, the features that are named first get the odd ones.
- A band with room to move is put halfway between its lowest and highest places, rounding down,
  since a machinist aims at the middle of a tolerance.
- A limit is "tighter" if it's inside the range that the feature has on parts that meet the drawing.
- A nominal position is the sum along the shortest chain that has no `min` or `max`, and is shown
  unrounded. A dimension with two limits counts as their middle. A feature with no such chain gets
  no nominal, since an invented one would pass for the drawing's. A nominal can be outside the new
  limits, which the report says and the CSV doesn't.

### Refusals and warnings
- Every feature with no chain, every side that nothing limits, and every dimension that's too tight
  by itself, is reported in one run. A loop that runs through the last line of a reported one may
  only show up once that's mended.
- A loop gets the warning about its nominal sizes even if its features have no nominal position. A
  `min` or a `max` never gets that warning.
- Warnings come in the order of their lines. A drawing that's refused gets none.

### Readings
- Nothing in a readings file is trimmed. So `p1`, `P1` and `p1 ` are three parts, a reading with a
  space in or around it is a bad number, and a line of spaces or commas isn't empty.
- A control character in a part's name is any that a drawing refuses, or a tab. That includes line
  separators and marks that change the direction of text, which could disguise a verdict. With
  `--csv`, a name is written unaltered, even if a spreadsheet would take it for a formula.
- A carriage return by itself counts as a line break in a cell that has enough commas for a row.
- A column that's ignored may be repeated, or have no name.
- A reference edge's row may be empty. A part that has only such rows, or only empty readings, is
  still in the batch, and is `incomplete`.
- Only the first fault in a readings file is reported, though bytes that aren't UTF-8 come before
  any other. Lines are counted as an editor shows them. A row that spans several is known by its
  first, but a broken quote by the line that it's on.
