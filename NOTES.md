# Notes

## Open questions
None.

## Rules that always hold
1. The two pieces of a cut fill the original exactly: no space is lost and none is added.
2. The two pieces of a cut share no interior. All that they have in common is the face of the cut.
3. Touching is never mistaken for overlapping or for standing apart, however thin the overlap or
   the gap.
4. A corner is never put on the wrong side of a plane.
5. Any number of cuts fits the same integer widths, so nothing overflows and nothing is rounded.
6. A plane with a coefficient beyond ±10^18 is refused, and so is a move that would make one.
7. What's left of a property after taking another away, and what the two have in common, fill the
   first exactly and share no interior.
8. A plan is called sound only if its properties fill the building exactly, however thin the gap or
   the overlap, and one that does so is always called sound.
9. A property's parts share no interior, and use only the planes that were given, either way round,
   or those planes moved along with it.
10. Only a volume's numbers may outgrow the widths of rule 5, and no solid or property stores one.
11. Moving keeps a shape and its volume exactly, and moving it back by the opposite offset gives the
    planes that it began with.
12. Things that have been moved by the same offset overlap, touch or stand apart just as they did
    before, so a sound plan is still sound.

## Other rules
- A plane whose a, b and c are all zero is refused with `:no_normal`, as are three points in a line.
- A point's coordinates have the same limit as a coefficient.
- `Plane(a, b, c, d)` doesn't reduce its coefficients, and `==` compares them as they were given.
  `Plane.through` reduces them before it checks their size.
- A solid leaves out any plane that carries no face, and may reorder the rest.
- Planes that leave no volume are refused with `:no_volume`, even if what's left is also unbounded.
- A box that's both flat and oversized may be refused for either reason.
- A face's corners run counterclockwise seen from above its plane. If two solids share a face, the
  first is below it.
- `==` on corners compares their planes, in order. Only `is_at` says whether they're the same point.
- A solid overlaps itself, and any solid that it holds.
- Where the solids of one property overlap, the earlier one keeps the space. So a joined property
  begins with the first one's parts, as they were.
- Cutting a property leaves whole each part that the plane misses or only touches.
- One party wall may be listed as several faces, which depend on how the properties are divided.
- Two empty properties are the same space, though they stand apart.
- An empty property in a plan is never reported, and the others keep their indexes.
- A volume prints as `1968/7`, or as `144` if it's whole.
- An offset has no limit of its own. A move is refused, with `:oversized`, only if it takes the `d`
  of one of the thing's own planes beyond ±10^18, even one that's only a seam between two parts. A
  property moves whole or not at all.
- A moved corner has the original's three planes, each moved. If one of those no longer bounds the
  solid and would be oversized, the corner gets three of the solid's own planes instead.
