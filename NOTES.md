# Notes

## Open questions about the spec
- **How should a tolerance be divided?** The spec only says to respect what the shop can hold. Each
  feature gets that much first, and what's left is shared equally.
- **Does a loop conflict when its nominal sizes don't add up, but its tolerances overlap?** Parts
  can meet such a drawing, so it's converted, with a warning.
- **Should the sound features get limits when another has a problem?** They don't, on any axis,
  since a table with a gap in it could accept a bad part.
- **Should the limits include a feature's nominal position where they can?** Bands are centered, so
  they may not. With `left to a 20 ±0.1` and two steps of `30 +0.2 -0.1`, the last feature gets
  80.025 to 80.175, and a part that's exactly nominal is rejected. The report says so, but the CSV
  doesn't.
- **Should a drawing have to list its features?** It doesn't, so a misspelled name (`Hole` for
  `hole`, or a Cyrillic `а` for a Latin one) is a new feature. If it has a chain, the only sign is
  an extra row, and the real feature isn't held to that dimension.
- **May a tolerance reach below zero?** It may, and the two features can then be in either order, as
  `0 ±0.03` needs. So `a to b 0.01 +0 -0.1` accepts `b` as far as 0.09 before `a`.

## Rules that must always hold
1. A part that's within all the new limits meets every dimension of the drawing.
2. Every limit is a whole micrometer, and rounding never lets in a size that the drawing rules out.
3. No feature is given a narrower band than the shop can hold.
4. A feature with no chain to the reference edge, a conflicting loop, or work that's too tight is
   reported, and then no limits are written.
5. A drawing that can be read is refused only if no limits could keep the rules above.
6. No tolerance is wasted: no limit could be a micrometer wider without breaking a dimension.
7. Every limit that's tighter than the drawing is shown, with its cause.

## Other rules
- A name is one word, and case matters. It can't begin with `#`, and a comment needs a space after
  its `#`, so that `#1 to #2 …` is refused and not skipped.
- A name has to be typed the same way all through a file. Two that differ only in invisible
  characters, or in the form of a letter (`ﬁ` and `fi`, `²` and `2`), are refused.
- A size, or one of two limits, can't have a minus sign, so the feature that's lower on the axis
  comes first. A feature that's before the reference edge has a negative position.
- A number has at most 8 decimal places and goes up to 92 billion. It's never rounded as it's read.
  Its digits can't be grouped, so `1 000 +0.1` is refused.
- A feature is on an axis only if a dimension there names it.
- The reference edge is at exactly 0, takes no share of a tolerance, and isn't in the tables.
  A `hold` for it is accepted, and has no effect on that axis.
- A `hold` line covers the whole file, wherever it is. The most specific wins: feature and axis,
  then feature, then axis, then neither. One that names an unknown feature or axis is refused.
- A hold's band is rounded up to a whole micrometer before it's used.
- When micrometers don't divide evenly, the features that are named first get the odd ones.
- A band with room to move is put halfway between its lowest and highest places, rounding down.
- A nominal position is the sum along the shortest chain, and is shown unrounded. A dimension with
  two limits counts as their middle. The nominal can be outside the new limits.
- A limit is "tighter" if it's inside the range that the feature has on parts that meet the drawing.
- Every feature with no chain, and every dimension that's too tight by itself, is reported in one
  run. A loop that runs through the last line of a reported one may only show up once that's mended.
- Warnings go to standard error, and don't change the exit code.
