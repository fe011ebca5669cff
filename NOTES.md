# Notes

## Open questions
- SPEC.md doesn't say which coefficients are oversized. Here a coefficient may be from -10^18 to
  10^18. Is that wide enough for the registry's units and origin? In millimeters, `Plane.through`
  accepts a sloping roof 200 m wide at the origin, but can refuse the same roof at easting 530 km
  and northing 180 km. The alternatives are an origin for each site, or wider and slower integers.

## Rules that always hold
1. The two pieces of a cut fill the original exactly: no space is lost and none is added.
2. The two pieces of a cut share no interior. All that they have in common is the face of the cut.
3. Touching is never mistaken for overlapping or for standing apart, however thin the overlap or
   the gap.
4. A corner is never put on the wrong side of a plane.
5. Any number of cuts fits the same integer widths, so nothing overflows and nothing is rounded.
6. A plane with an oversized coefficient is refused.

## Other rules
- A plane whose a, b and c are all zero is refused with `:no_normal`, as are three points in a line.
- A point's coordinates have the same limit as a coefficient.
- `Plane(a, b, c, d)` doesn't reduce its coefficients, and `==` compares them as they were given.
  `Plane.through` reduces them before it checks their size.
- A solid leaves out any plane that carries no face, and may reorder the rest.
- Planes that leave no volume are refused with `:no_volume`, even if what's left is also unbounded.
- A box that's both flat and oversized may be refused for either reason.
- A face's corners run counterclockwise seen from above its plane. If two solids share a face, the
  first is below it.
- `==` on corners compares their planes, in order. Only `is_at` says whether they're the same point.
- A solid overlaps itself, and any solid that it holds.
