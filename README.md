# solids

Cuts convex solids by planes with integer coefficients, without rounding. It returns the pieces and
the faces that they share, and tells whether any two solids overlap, touch or stand apart. It suits
work where a hairline gap or overlap matters, such as a land registry's stacked properties.

Add it to a program with `stet add PATH/TO/THIS/FOLDER land/solids`.

```stet
import land/solids { Plane, Solid }

fn main() {
  building = Solid.box([0, 0, 0], [12_000, 8000, 6000])

  // Cut it along 7x + y = 45000. The new corners are at sevenths, and are kept exactly.
  :split(flats) = building.cut(Plane(7, 1, 0, 45_000)) else return
  Console.print("{flats.face.corners.size} corners")  // 4 corners
  Console.print("{flats.below.relation(flats.above)}")  // touching
  Console.print("{flats.below.relation(building)}")  // overlapping
}
```

demo/main.stet is a longer example. Build it with `stet build demo/main.stet -o tmp/demo`.

## Calls
| Call | What it returns |
|-|-|
| `Plane(a, b, c, d)` | The plane ax + by + cz = d. A point is *below* it if that sum is less than d. |
| `Plane.through(p, q, r)` | The plane through three points, which run counterclockwise seen from above it. |
| `plane.flipped()` | The same plane, with above and below exchanged. |
| `Solid(planes)` | The solid on or below all the planes. It fails with `:unbounded` or `:no_volume`. |
| `Solid.box(low, high)` | The box between two points. |
| `solid.cut(plane)` | `:split(pieces)`, with `below`, `above` and their shared `face`. If the plane misses or only touches, `:all_below` or `:all_above`. |
| `solid.cut_all(planes)` | The pieces that are left after cutting by every plane. |
| `solid.relation(other)` | `:overlapping` if they share volume, `:touching` if they share only a face, a segment or a point, or else `:apart`. |
| `solid.intersection(other)` | What they share: `:solid`, `:face`, `:segment`, `:point` or `:empty`. |
| `solids.contacts(list)` | Every pair in a list that touches or overlaps. |
| `solid.planes`, `solid.corners`, `solid.faces()` | Its parts. To save a solid, save its planes' `a`, `b`, `c` and `d`. |
| `Corner.of(p, q, r)` | The one point where three planes meet, or none. `corner.planes` has them. |
| `corner.side(plane)`, `corner.is_at(other)` | `:below`, `:on` or `:above`, and whether two corners are the same point. |
| `corner.approximate_position()` | Its x, y and z as floats, for drawing. |

Each coefficient must be between -10^18 and 10^18, or the plane is refused with `:oversized`. A
plane through three points can need three times their digits. It always fits if no coordinate is
beyond ±500,000, so put the origin near the site if you have sloping planes.

## How it works
A corner is stored as three planes and nothing else. A cut makes its new corners from the solid's
planes and never from other corners, so the numbers don't grow. Four 3 by 3 determinants locate a
corner, and each has up to three 64-bit words. Its side of a fourth plane is the sign of a 4 by 4
determinant, which is worked out from the leading word down, and only until the sign is certain.

Two shortcuts save most of those tests.
- Each solid has a box around it, in floats with a margin. That only rules out a plane or a solid
  that's clearly apart from it, and never decides that two things touch or overlap.
- Pieces of one building have the very same planes where they meet, so what they share is read from
  their lists of faces and corners.

It's quickest when normals have up to six digits, solids have up to ten faces, and neighbors are
near each other in the list that `contacts` is given. `contacts` and a large `cut_all` use every
core, and give the same answers on any number of them.

bench/register.stet models a city district on a national grid. It peaks at 890 MB, and took these
times on four cores:

| Work | Time |
|-|-|
| Cutting 3,000 buildings into 630,000 pieces, which take about 1.2 KB each | 0.3 s |
| Finding the 5.4 million pairs that touch. On one core it takes 0.23 s. | 0.06 s |
| Getting what each of those pairs shares | 0.25 s |
| Checking each of 1,000 proposals against 2,000 pieces | 0.04 s |

bench/main.stet has other shapes of work:

| Work | Time |
|-|-|
| A million cuts of one solid, with 18-digit coefficients | 0.35 s |
| Cutting a tower into 250,000 rooms | 0.1 s |
| Finding the 3.1 million pairs of those rooms that touch | 0.04 s |
| Building a solid with 10,000 faces, and listing them. This grows with the square of that number. | 1 s |

## What's proved
- `Plane(a, b, c, d)` refuses every oversized coefficient. It accepts all others unchanged, unless
  a, b and c are all zero.
- The arithmetic on planes and corners never overflows, and the determinants that locate a corner
  are exactly those of its planes, however many cuts led to it.
- `Corner.of` makes a corner whenever the determinant of the normals isn't zero. That corner is on
  its three planes, and its side of any other plane is the true one, even when the leading words
  settle it.

## What's only tested
These are compared with a slow model in unlimited integers, on ties and near misses of every width.
- `cut` splits a solid exactly when it has corners on both sides of the plane, and no corner of
  either piece is across the plane.
- The pieces of a cut have exactly the right corners, edges and faces, their volumes add up exactly
  to the original's, and all that they share is the face of the cut.
- A solid's own corners have their planes in the order that `side` relies on.
- `Solid(planes)` builds the right solid, or refuses for the right reason.
- `relation` and `intersection` are right, so touching isn't mistaken for overlapping.
- `approximate_position` is good to 14 digits.

`Plane.through`, `is_at`, `cut_all` and `contacts` are also only tested, as are both shortcuts and
the boxes' margins. geometry/plain.tests has a version without them, and the tests compare the two
down to the order of each list. The indexes that link a solid's edges to its corners and faces are
checked at run time.
