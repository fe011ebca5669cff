# solids

Cuts convex solids by planes with integer coefficients, without rounding. It returns the pieces and
the faces that they share, and tells whether any two solids overlap, touch or stand apart. It suits
work where a hairline gap or overlap matters, such as a land registry's stacked properties.

Add it to a program with `stet add PATH/TO/THIS/FOLDER land/solids`.

```stet
import land/solids { Plane, Solid }

fn main() {
  building = Solid.box([0, 0, 0], [12_000, 8000, 6000])

  // Cut it along 7x + y = 45000. The new corners are at sevenths, and are kept exactly.
  :split(flats) = building.cut(Plane(7, 1, 0, 45_000)) else return
  Console.print("{flats.face.corners.size} corners")  // 4 corners
  Console.print("{flats.below.relation(flats.above)}")  // touching
  Console.print("{flats.below.relation(building)}")  // overlapping
}
```

demo/main.stet is a longer example. Build it with `stet build demo/main.stet -o tmp/demo`.

## Calls
| Call | What it returns |
|-|-|
| `Plane(a, b, c, d)` | The plane ax + by + cz = d. A point is *below* it if that sum is less than d. |
| `Plane.through(p, q, r)` | The plane through three points, which run counterclockwise seen from above it. |
| `plane.flipped()` | The same plane, with above and below exchanged. |
| `Solid(planes)` | The solid on or below all the planes. It fails with `:unbounded` or `:no_volume`. |
| `Solid.box(low, high)` | The box between two points. |
| `solid.cut(plane)` | `:split(pieces)`, with `below`, `above` and their shared `face`. If the plane misses or only touches, `:all_below` or `:all_above`. |
| `solid.cut_all(planes)` | The pieces that are left after cutting by every plane. |
| `solid.relation(other)` | `:overlapping` if they share volume, `:touching` if they share only a face, a segment or a point, or else `:apart`. |
| `solid.intersection(other)` | What they share: `:solid`, `:face`, `:segment`, `:point` or `:empty`. |
| `region.relation()` | What `relation` says of two solids, given their intersection. |
| `solids.contacts(list)` | Every pair in a list that touches or overlaps. |
| `solid.planes`, `solid.corners`, `solid.faces()` | Its parts. To save a solid, save its planes' `a`, `b`, `c` and `d`. |
| `Corner.of(p, q, r)` | The one point where three planes meet, or none. `corner.planes` has them. |
| `corner.side(plane)`, `corner.is_at(other)` | `:below`, `:on` or `:above`, and whether two corners are the same point. |
| `corner.approximate_position()` | Its x, y and z as floats, for drawing. |

Each coefficient must be between -10^18 and 10^18, or the plane is refused with `:oversized`. A
plane through three points can need three times their digits. It always fits if no coordinate is
beyond ±500,000, so put the origin near the site if you have sloping planes.

## How it works
A corner is stored as three planes and nothing else. A cut makes its new corners from the solid's
planes and never from other corners, so the numbers don't grow. Four 3 by 3 determinants locate a
corner, and each has up to three 64-bit words. Its side of a fourth plane is the sign of a 4 by 4
determinant, which is worked out from the leading word down, and only until the sign is certain.

Two shortcuts save most of those tests.
- Each solid has a box around it, in floats with a margin. That only rules out a plane or a solid
  that's clearly apart from it, and never decides that two things touch or overlap.
- Pieces of one building have the very same planes where they meet, so what they share is read from
  their lists of faces and corners.

It's quickest when normals have up to six digits, solids have up to ten faces, and neighbors are
near each other in the list that `contacts` is given. `contacts` and a large `cut_all` use every
core, and give the same answers on any number of them.

bench/register.stet models a city district on a national grid. It peaks at 890 MB, and took these
times on four cores:

| Work | Time |
|-|-|
| Cutting 3,000 buildings into 630,000 pieces, which take about 1.2 KB each | 0.3 s |
| Finding the 5.4 million pairs that touch. On one core it takes 0.23 s. | 0.06 s |
| Getting what each of those pairs shares | 0.25 s |
| Checking each of 1,000 proposals against 2,000 pieces | 0.04 s |

bench/main.stet has other shapes of work:

| Work | Time |
|-|-|
| A million cuts of one solid, with 18-digit coefficients | 0.35 s |
| Cutting a tower into 250,000 rooms | 0.1 s |
| Finding the 3.1 million pairs of those rooms that touch | 0.04 s |
| Building a solid with 10,000 faces, and listing them. This grows with the square of that number. | 1 s |

Two other kinds of work grow with the square of their size, though the answers stay exact.
- `cut_all` tries each plane on every piece so far, so 40,000 parallel planes take 5 s.
- `contacts` tries every pair whose boxes meet. That can be nearly every pair if the solids are thin
  slanted slices, are smaller than about 10^-11 of their distance from the origin, or lie beyond
  5 × 10^17 on every axis. 64,000 unit cubes take 0.02 s at the origin, and over 40 s at 10^12.

## What's proved
These hold for every input, at any width and after any number of cuts, whenever the call returns.
They're stated in the unlimited integers of geometry/exact.stet, so a corner's side means its true
side.

**Planes and corners**
- `Plane(a, b, c, d)` refuses every oversized coefficient. It accepts all others unchanged, unless
  a, b and c are all zero.
- A plane from `Plane.through` holds its three points, and they run counterclockwise seen from above
  it. Any three that aren't in a line are accepted, if no coordinate is beyond ±500,000.
- The arithmetic on planes and corners never overflows, and the determinants that locate a corner
  are exactly those of its planes.
- `Corner.of` makes a corner whenever the determinant of the normals isn't zero, and that corner is
  on its three planes.
- `side` gives the true side, even when the leading words settle it, and `is_at` says truly whether
  two corners are the same point. That covers the corners from `Corner.of`, and those of any solid,
  face or intersection.

**Every solid, however it was made**
- It has corners, and none is above any of its planes. Some point is strictly below them all.
- Its box holds its corners, whatever the floats round to. If a plane clears the box, every corner
  is strictly on that side. If two boxes don't meet, a plane passes between the solids' corners and
  touches none.
- The corners of `solid.face(i)` are the solid's own, and so are the planes that border it. Each
  step from one corner to the next goes counterclockwise along its border.
- `Solid(planes)` only succeeds if the planes leave some volume, and has no corner above any of
  them.
- `Solid.box` accepts every box that has volume and no oversized coordinate, and no other. It holds
  exactly the points between `low` and `high`, and has their eight corners.

**`cut`**
- It returns `:all_below` exactly when no corner is above the plane, and splits exactly when there
  are corners on both sides.
- Each piece keeps all of the original's corners that are on its side or on the plane. Its other
  corners are on the plane and in the original. So no corner is across the plane.
- No space is lost: every point of the original is on or below all the planes of one of the pieces.
- Any point that's in both pieces is on the plane, and `relation` never says that they overlap.
- The two pieces have the very same corners on the plane, and the face's corners are among those.

**`cut_all`**
- No space is lost, and no piece has a corner outside the solid.
- No piece has corners on both sides of one of the planes.
- No point is strictly inside the hulls of two pieces' corners.

**`relation` and `intersection`**
- Touching is never taken for overlapping: if the answer is `:overlapping` or `:solid`, some point
  is strictly inside both solids.
- If the answer is `:touching`, the solids have a point in common, and every corner of an
  intersection is in both. These two leave out any pair that has the very same plane from opposite
  sides, however far apart they are, such as two rooms on adjoining floors. For those it's only
  proved that they aren't said to overlap, and that the intersection's corners are in the first.

**`contacts`**
- It gives what asking `relation` about every pair would: each pair that isn't `:apart` is listed
  once, in order, with that answer, and nothing else is.

## Where the proofs stop
- **Nothing proves that a solid's lists are complete.** Its corners are proved to lie within its
  planes, but not to reach all that those enclose. A piece that lost one of its new corners, or a
  plane that it needs, could still meet the claims. So "no space is added" is proved of a piece's
  corners, and only tested of its planes. For the same reason, it's only tested that a face has all
  of its corners, and that `relation` never says two pieces of `cut_all` overlap.
- **`Solid(planes)` isn't proved to build all that was asked for.** Code that refused every list, or
  that built too small a solid, would meet its claim.
- **The claims on `relation` and `intersection` go one way.** Code that always answered `:apart` or
  `:empty` would meet them, and so would code that called every overlap `:touching`. The boxes are
  proved to rule out only what a plane separates, but it's only tested that the exact steps after
  them find every touch and every overlap. `contacts` has the same limit, since it's proved against
  `relation`.

## What's checked at run time
A call panics, and gives no answer, if one of these fails.
- The edges around a face make a closed ring, of at least three corners.
- A solid that's being trimmed doesn't lie flat in one plane.
- The indexes that link a solid's edges to its corners and faces are in range.

## What's only tested
These are compared with a slow model in unlimited integers, on ties and near misses of every width.
- The pieces of a cut have exactly the right corners, edges and faces, their volumes add up exactly
  to the original's, and they share the whole face of the cut.
- `Solid(planes)` builds the right solid, or refuses for the right reason.
- `relation` and `intersection` miss nothing, so solids that touch are never said to stand apart,
  and those that overlap are never said to only touch.
- `approximate_position` is good to 14 digits.

Also only tested are the order of the pieces of `cut_all`, that `Plane.through` reduces its
coefficients, and the shortcut for neighbors that have the very same planes.
geometry/plain.tests has a version of the package with no shortcuts, and the tests compare the two
down to the order of each list.

If your own program has claims, its first `stet prove` also proves much of this package again, which
takes about 50 seconds on four cores, or a minute if it calls `contacts`. test/importing.sh and
slow/importing-contacts.sh try those.
