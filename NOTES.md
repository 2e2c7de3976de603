# Notes

## Open questions about the spec
- **How should a tolerance be divided?** The spec only says to respect what the shop can hold. Each
  feature gets that much first, and what's left is shared equally.
- **Does a loop conflict when its nominal sizes don't add up, but its tolerances overlap?** Parts
  can meet such a drawing, so it's converted, with a warning.
- **Should the sound features get limits when another has a problem?** They don't, on any axis,
  since a table with a gap in it could accept a bad part.

## Rules that must always hold
1. A part that's within all the new limits meets every dimension of the drawing.
2. Every limit is a whole micrometer, and rounding never lets in a size that the drawing rules out.
3. No feature is given a narrower band than the shop can hold.
4. A feature with no chain to the reference edge, a conflicting loop, or work that's too tight is
   reported, and then no limits are written.
5. A drawing is refused only if no limits could keep the rules above.
6. No tolerance is wasted: no limit could be a micrometer wider without breaking a dimension.
7. Every limit that's tighter than the drawing is shown, with its cause.
