# solids

Cuts convex solids by planes with integer coefficients, without rounding. It returns the pieces and
the faces that they share, and tells whether any two solids overlap, touch or stand apart. It suits
work where a hairline gap or overlap matters, such as a land registry's stacked properties.

Add it to a program with `stet add PATH/TO/THIS/FOLDER land/solids`.

```stet
import land/solids { Plane, Solid }

fn main() {
  building = Solid.box([0, 0, 0], [12_000, 8000, 6000])

  // Cut it along 7x + y = 45000. The new corners are at sevenths, and are kept exactly.
  :split(flats) = building.cut(Plane(7, 1, 0, 45_000)) else return
  Console.print("{flats.face.corners.size} corners")  // 4 corners
  Console.print("{flats.below.relation(flats.above)}")  // touching
  Console.print("{flats.below.relation(building)}")  // overlapping
}
```

demo/main.stet is a longer example. Build it with `stet build demo/main.stet -o tmp/demo`.

## Calls
| Call | What it returns |
|-|-|
| `Plane(a, b, c, d)` | The plane ax + by + cz = d. A point is *below* it if that sum is less than d. |
| `Plane.through(p, q, r)` | The plane through three points, which run counterclockwise seen from above it. |
| `plane.flipped()` | The same plane, with above and below exchanged. |
| `Solid(planes)` | The solid on or below all the planes. It fails with `:unbounded` or `:no_volume`. |
| `Solid.box(low, high)` | The box between two points. |
| `solid.cut(plane)` | `:split(pieces)`, with `below`, `above` and their shared `face`. If the plane misses or only touches, `:all_below` or `:all_above`. |
| `solid.cut_all(planes)` | The pieces that are left after cutting by every plane. |
| `solid.relation(other)` | `:overlapping` if they share volume, `:touching` if they share only a face, a segment or a point, or else `:apart`. |
| `solid.intersection(other)` | What they share: `:solid`, `:face`, `:segment`, `:point` or `:empty`. |
| `solids.contacts(list)` | Every pair in a list that touches or overlaps. |
| `solid.planes`, `solid.corners`, `solid.faces()` | Its parts. To save a solid, save its planes' `a`, `b`, `c` and `d`. |
| `Corner.of(p, q, r)` | The one point where three planes meet, or none. `corner.planes` has them. |
| `corner.side(plane)`, `corner.is_at(other)` | `:below`, `:on` or `:above`, and whether two corners are the same point. |
| `corner.approximate_position()` | Its x, y and z as floats, for drawing. |

Each coefficient must be between -10^18 and 10^18, or the plane is refused with `:oversized`. A
plane through three points can need three times their digits. It always fits if no coordinate is
beyond ±500,000, so put the origin near the site if you have sloping planes.

## How it works
A corner is stored as three planes, along with the four 3 by 3 determinants that locate it. Each of
those has three 64-bit words. A cut makes its new corners from the solid's planes and never from
other corners, so the numbers don't grow. A corner's side of a fourth plane is the sign of a 4 by 4
determinant, which is worked out from the leading word down, and only until the sign is certain.

bench/main.stet took these times on one core:

| Work | Time |
|-|-|
| A million cuts of one solid, with 18-digit coefficients | 0.35 s |
| Cutting a tower into 250,000 rooms, which take about 2 KB each | 0.8 s |
| Finding the 3.1 million pairs of those rooms that touch | 1.3 s |
| Building a solid with 10,000 faces, and listing them. This grows with the square of that number. | 1 s |

## What's proved
- `Plane(a, b, c, d)` refuses every oversized coefficient. It accepts all others unchanged, unless
  a, b and c are all zero.
- The arithmetic on planes and corners never overflows, and every corner holds its planes' exact
  determinants, however many cuts led to it.
- `Corner.of` makes a corner whenever the determinant of the normals isn't zero. That corner is on
  its three planes, and its side of any other plane is the true one, even when the leading words
  settle it.
- `cut` splits a solid exactly when `side` finds corners on both sides of the plane, and `side`
  finds no corner of either piece across the plane.

## What's only tested
These are compared with a slow model in unlimited integers, on ties and near misses of every width.
- The pieces of a cut have exactly the right corners, edges and faces, their volumes add up exactly
  to the original's, and all that they share is the face of the cut.
- A solid's own corners have their planes in the order that `side` relies on.
- `Solid(planes)` builds the right solid, or refuses for the right reason.
- `relation` and `intersection` are right, so touching isn't mistaken for overlapping.
- `approximate_position` is good to 14 digits.

`Plane.through`, `is_at`, `cut_all` and `contacts` are also only tested. `contacts` uses floats,
with a margin, to skip pairs that are clearly apart, and decides all the others exactly. The indexes
that link a solid's edges to its corners and faces are checked at run time.
