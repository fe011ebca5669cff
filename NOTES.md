# Notes

## Open questions
None.

## Rules that always hold
1. Dividing a space loses none of it and adds none, and the shares have no interior in common. That
   goes for the two pieces of a cut, which share just the face of the cut. It also goes for what's
   left of a property after taking another away, and what the two have in common.
2. A corner is never put on the wrong side of a plane, and touching is never mistaken for
   overlapping or for standing apart, however thin the overlap or the gap.
3. A plan is called sound exactly when its properties fill the building, with no gap, overlap or
   overhang, however thin.
4. Any number of cuts fits the same integer widths, so nothing overflows and nothing is rounded.
   Only a volume's numbers may outgrow them, and no solid or property stores one.
5. A plane with a coefficient beyond ±10^18 is refused, and so is a move that would make one.
6. A property's parts share no interior, and use only the planes that were given, either way round,
   or those planes moved along with it.
7. Moving keeps a shape and its volume exactly, and moving it back gives the planes that it began
   with. Things that are moved by the same offset overlap, touch or stand apart just as they did
   before, so a sound plan is still sound.

## Other rules
- A plane whose a, b and c are all zero is refused with `:no_normal`, as are three points in a line.
- A point's coordinates have the same limit as a coefficient, but an offset has no limit of its own.
- `Plane.through` reduces its coefficients before it checks their size.
- `==` on planes compares their coefficients as they were given, and on corners it compares their
  planes, in order.
- A solid leaves out any plane that carries no face, and may reorder the rest.
- Planes that leave no volume are refused with `:no_volume`, even if what's left is also unbounded.
- A box that's both flat and oversized may be refused for either reason.
- A face's corners run counterclockwise seen from above its plane. If two solids share a face, the
  first is below it.
- Where the solids of one property overlap, the earlier one keeps the space. So a joined property
  begins with the first one's parts.
- Cutting a property divides only the parts that the plane goes through.
- One party wall may be listed as several faces, which depend on how the properties are divided.
- Two empty properties are the same space.
- An empty property in a plan is never reported, and the others keep their indexes.
- A moved corner has the original's three planes, each moved. If one of those no longer bounds the
  solid and would be oversized, the corner gets three of the solid's own planes instead.
