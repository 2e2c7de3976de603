# Notes

## Open questions about the spec
- Should more cells of several lines be refused? Ditto marks that pair up across different columns
  can still join two rows, by a cell with too few commas to be refused. Under the header
  `part,a,b,c,axis,feature,measured_mm`, the lines `p2,",",",X,hole,25` and `p3,x,",x,X,hole,20` are
  one row, so `p2` passes with the reading 20, and `p3` is lost. Parts can also be lost if marks
  join the header to a row. For now such files are accepted, since the owner has said that other
  cells of several lines are. Refusing every line break in a cell would end it.

## Rules that must always hold
1. A part that's within all the new limits meets every dimension of the drawing.
2. Every limit is a whole micrometer, and rounding never lets in a size that the drawing rules out.
3. No feature is given a narrower band than the shop can hold.
4. A feature with no chain to the reference edge, a conflicting loop, or work that's too tight is
   reported, and then no limits are written. A feature needs a chain that limits it from below, and
   one that limits it from above.
5. A drawing that can be read is refused only if no limits could keep the rules above.
6. No tolerance is wasted: no limit could be a micrometer wider without breaking a dimension.
7. Every limit that's tighter than the drawing is shown, with its cause.
8. No `hold` line quietly replaces another that covers exactly the same.
9. No drawing is converted if two of its features, or two of its axes, have names that differ only
   in case.
10. A measured part is `pass` or `usable` exactly when it has every reading and meets every
    dimension of the drawing.
11. `pass` uses the very limits that the inspection tables give.
12. Every part in the readings gets one verdict, which depends only on its own rows.
13. A `min` never limits its size from above, and a `max` never limits it from below.
14. When parts are judged, no readings file that was given is left out, and no whole row of it is
    taken for part of a cell.

## Other rules
- Each feature gets what the shop can hold, and the rest of a tolerance is shared equally.
- A loop whose nominal sizes disagree, but whose tolerances overlap, is converted with a warning.
- A problem on one axis withholds every table, since a table with a gap could accept a bad part.
- Bands stay centered, even where that leaves out the nominal position, since a machinist aims at
  the middle of a tolerance. The report says so, and the CSV has no column for it.
- A drawing doesn't list its features.
- A tolerance may reach below zero, and is taken as written. So `a to b 0.01 +0 -0.1` accepts `b` as
  far as 0.09 before `a`.
- A name is one word. It can't begin with `#`, and a comment needs a space after its `#`, so that
  `#1 to #2 …` is refused and not skipped.
- A name has to be typed the same way all through a file. Two that differ only in invisible
  characters, or in the form of a letter (`ﬁ` and `fi`, `²` and `2`), are refused, even if one is
  an axis and the other a feature. Two features, or two axes, that also differ in case are refused.
- The Turkish pairs `ı` and `I`, and `i` and `İ`, differ only in case, as `i` and `I` do. But `ı`
  and `i` are different letters, and so are `I` and `İ`.
- `Maße` beside `Masse` is refused, since both are `MASSE` in capitals. So is Greek `ς` beside `σ`.
- A size, or one of two limits, can't have a minus sign, so the feature that's lower on the axis
  comes first. A feature that's before the reference edge has a negative position.
- A number has at most 8 decimal places and goes up to 92 billion. It's never rounded as it's read.
  Its digits can't be grouped, so `1 000 +0.1` is refused.
- A feature is on an axis only if a dimension there names it.
- The reference edge is at exactly 0, takes no share of a tolerance, and isn't in the tables.
  A `hold` for it is accepted, and has no effect on that axis.
- A `hold` line that names an unknown feature or axis is refused. So is one that covers exactly what
  an earlier one does, even with the same tolerance.
- A hold's band is rounded up to a whole micrometer before it's used.
- When micrometers don't divide evenly, the features that are named first get the odd ones.
- A band with room to move is put halfway between its lowest and highest places, rounding down.
- A nominal position is the sum along the shortest chain that has no `min` or `max`, and is shown
  unrounded. A dimension with two limits counts as their middle. The nominal can be outside the new
  limits.
- A `min` or a `max` has no nominal size, so it never gets the warning about those. A loop of other
  dimensions gets it even if its features have no nominal position.
- A feature whose every chain runs through a `min` or a `max` is given no nominal, since an invented
  one would pass for the drawing's.
- `units` lasts into the next axis.
- A `max` doesn't stop at zero. So `a to b 0.5 max` accepts `b` anywhere before `a`.
- A feature that could be any distance up or down the axis, as with only `left to bore 45 min`, is
  refused with exit code 1, since its band has no middle. Each side that's open is reported.
- A limit is "tighter" if it's inside the range that the feature has on parts that meet the drawing.
- Every feature with no chain, and every dimension that's too tight by itself, is reported in one
  run. A loop that runs through the last line of a reported one may only show up once that's mended.
- Warnings come in the order of their lines. A drawing that's refused gets none.
- Nothing in a readings file is trimmed, and case counts. So `p1`, `P1` and `p1 ` are three parts,
  a reading with a space in or around it is a bad number, and a line of spaces or commas isn't empty.
- A control character in a part's name is any that a drawing refuses, or a tab. That includes line
  separators and marks that change the direction of text, which could disguise a verdict.
- A carriage return by itself counts as a line break in a cell that has enough commas for a row.
- A column that's ignored may be repeated, or have no name.
- A reference edge's row may be empty. A part that has only such rows, or only empty readings, is
  still in the batch, and is `incomplete`.
- Only the first fault in a readings file is reported, though bytes that aren't UTF-8 come before
  any other. Lines are counted as an editor shows them. A row that spans several is known by its
  first, but a broken quote by the line that it's on.
- With `--csv`, a part's name is written unaltered, even if a spreadsheet would take it for a formula.
