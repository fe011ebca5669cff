# solids

Cuts convex solids by planes with integer coefficients, without rounding. It returns the pieces and
the faces that they share, and tells whether any two solids overlap, touch or stand apart. It suits
work where a hairline gap or overlap matters, such as a land registry's stacked properties. Solids
make up properties of any shape, and it checks that a plan's properties fill a building exactly.

Add it to a program with `stet add PATH/TO/THIS/FOLDER land/solids`.

```stet
import land/solids { Plane, Solid }

fn main() {
  building = Solid.box([0, 0, 0], [12_000, 8000, 6000])

  // Cut it along 7x + y = 45000. The new corners are at sevenths, and are kept exactly.
  :split(flats) = building.cut(Plane(7, 1, 0, 45_000)) else return
  Console.print("{flats.face.corners.size} corners")  // 4 corners
  Console.print("{flats.below.relation(flats.above)}")  // touching
  Console.print("{flats.below.relation(building)}")  // overlapping
}
```

demo/main.stet is a longer example. Build it with `stet build demo/main.stet -o tmp/demo`.

## Calls
| Call | What it returns |
|-|-|
| `Plane(a, b, c, d)` | The plane ax + by + cz = d. A point is *below* it if that sum is less than d. |
| `Plane.through(p, q, r)` | The plane through three points, which run counterclockwise seen from above it. |
| `plane.flipped()` | The same plane, with above and below exchanged. |
| `plane.moved(offset)`, `solid.moved(offset)` | A copy with every point shifted by `[x, y, z]`. See Moving, below. |
| `Solid(planes)` | The solid on or below all the planes. It fails with `:unbounded` or `:no_volume`. |
| `Solid.box(low, high)` | The box between two points. |
| `solid.cut(plane)` | `:split(pieces)`, with `below`, `above` and their shared `face`. If the plane misses or only touches, `:all_below` or `:all_above`. |
| `solid.cut_all(planes)` | The pieces that are left after cutting by every plane. |
| `solid.relation(other)` | `:overlapping` if they share volume, `:touching` if they share only a face, a segment or a point, or else `:apart`. |
| `solid.intersection(other)` | What they share: `:solid`, `:face`, `:segment`, `:point` or `:empty`. |
| `region.relation()` | What `relation` says of two solids, given their intersection. |
| `solids.contacts(list)` | Every pair in a list that touches or overlaps. |
| `solid.volume()` | Its exact `Volume`. |
| `solid.planes`, `solid.corners`, `solid.faces()` | Its parts. To save a solid, save its planes' `a`, `b`, `c` and `d`. |
| `Corner.of(p, q, r)` | The one point where three planes meet, or none. `corner.planes` has them. |
| `corner.side(plane)`, `corner.is_at(other)` | `:below`, `:on` or `:above`, and whether two corners are the same point. |
| `corner.approximate_position()` | Its x, y and z as floats, for drawing. |

Each coefficient must be between -10^18 and 10^18, or the plane is refused with `:oversized`. A
plane through three points can need three times their digits. It always fits if no coordinate is
beyond ±500,000, so put the origin near the site if you have sloping planes.

## Properties
A property is a space of any shape, and may be hollow, in separate pieces or empty. Only volume
counts, so properties that only touch have nothing in common.

| Call | What it returns |
|-|-|
| `Property(solids)` | The space of the solids, which may overlap, repeat or stand apart. |
| `property.parts`, `property.is_empty()` | Solids that share no interior. Save these, and `Property(parts)` has them again, in order. |
| `property.union(other)`, `property.intersection(other)` | The space that's in either, or in both. |
| `property.difference(other)` | What's left after taking the other away. A part that isn't overlapped stays whole. |
| `property.cut(plane)` | The properties `below` and `above` it. Either may be empty. |
| `property.moved(offset)` | A copy with each part moved, in the same order. |
| `property.is_same_space(other)` | Whether they're the same space, however they're divided. |
| `property.relation(other)` | `:overlapping`, `:touching` or `:apart`. The empty property is apart from everything. |
| `property.locate(point)`, `property.locate_corner(corner)` | `:inside`, `:boundary` or `:outside`. A seam between parts is inside. A point beyond ±10^18 is refused with `:oversized`. |
| `property.party_walls(other)` | The faces that they share, with the first below each. There are none if they overlap anywhere. |
| `property.volume()` | Its exact `Volume`. |
| `building.check_plan(properties)` | A `PlanReport`, as below. |

A `Volume` is a fraction in lowest terms, whose `numerator` and `denominator` are `big.Integer`s. It
prints as `1968/7` or `144`, and has `==`, `add(other)`, `to_float()` and `compare(other)`, which
returns -1, 0 or 1. To make one, write `Volume(1968, 7)` or `Volume(0)`.

## Checking a plan
A building is a property too. `building.check_plan(properties)` reports:
- `gap`: all of the building that none of them holds, as one property.
- `overlaps`: each pair that overlaps, in the building or not, once and in order. It has their
  indexes, `first` and `second`, and the `space` that they have in common.
- `overhangs`: each one that reaches outside the building, in order. It has its `index`, and the
  `space` that's outside.

`is_sound()` says that there's nothing to report, so the properties fill the building exactly.

```stet
import land/solids { Property, Solid }

fn main() {
  building = Property([Solid.box([0, 0, 0], [12_000, 8000, 6000])])
  west = Property([Solid.box([0, 0, 0], [6000, 8000, 3000])])
  east = Property([Solid.box([6001, 0, 0], [12_000, 8000, 3000])])
  balcony = Solid.box([12_000, 0, 3000], [13_000, 2000, 6000])
  upper = Property([Solid.box([0, 0, 2999], [12_000, 8000, 6000]), balcony])

  report = building.check_plan([west, east, upper])
  Console.print("sound: {report.is_sound()}")  // sound: false
  Console.print("gap: {report.gap.volume()}")  // gap: 23992000
  for overlap in report.overlaps {
    // 0 and 2 share 48000000, and then 1 and 2 share 47992000
    Console.print("{overlap.first} and {overlap.second} share {overlap.space.volume()}")
  }

  for overhang in report.overhangs {
    // 2 has 6000000000 outside
    Console.print("{overhang.index} has {overhang.space.volume()} outside")
  }
}
```

bench/plans.stet checks plans of 10,000 flats, with three or four parts each, in a shuffled order.
It took these times on four cores:

| Plan | Time |
|-|-|
| A tower, upright or turned, with or without a gap round every flat | 0.3 s |
| The same near 10^18, or with 18-digit normals | 0.5 to 0.8 s |
| Thin slanted slices, a fan of wedges, or floors whose walls all cross | 0.5 to 0.7 s |
| A tower in which 112,000 pairs overlap | 1.1 s |
| Rings, each of which goes all round the last | 5 s |

Flats that wrap each other are the slowest that were tried, since no plane parts many of them:
10,000 nested hollow boxes of six parts each take 9 s. A report that's very large takes longer too.

## Round shapes
A round shaft, ball or cone is a solid with many sides, and what's left around it has a thin part
for each. These times are on four cores, and are much the same for parts that have been saved and
loaded, in any order. bench/rounds.stet has the shapes.

| Work | Time |
|-|-|
| Checking a tower of 100 floors round a core of 360 sides | 1 s |
| Checking a shaft or a ball of 2,000 faces, with the rest of its plot | 0.4 s |
| Combining or comparing that rest with the plot, whichever is named first | 0.3 s |
| Locating the tip of a cone of 3,600 sides, in the plot less the cone | 0.7 s |

Those grow with the square of the number of sides, as making the solid does. What the plot has in
common with that rest has 2,000 parts, either way round. It can have more if the parts weren't cut
off one after another: about 2,600 for a ring of 2,000 wedges, or 14,000 if neighbors also write the
plane between them with different numbers.

A tunnel's exact volume has very long terms, since each ring adds its own fractions:

| Rings of 32 sides | The tunnel's volume | The volume of the ground around it |
|-|-|-|
| 1,000 | 0.4 s | 1.5 s, for 94,000 parts |
| 6,000 | 6 s | 17 to 21 s, for 570,000 parts. It takes longer if they're shuffled. |

## What's still slow
The answers are exact, but these take a long time on four cores:

| Work | Time |
|-|-|
| Making a property of one square turned to 3,600 angles | 30 s |
| The `relation` of two fans of 3,600 wedges that meet along one edge | 15 s |
| Comparing a property of 7,200 nested boxes with the outermost | 10 s |
| Checking the plan of a tunnel of 1,000 rings and the ground around it | 8 s |
| Checking two shafts of 2,000 sides and the rest of their plot, if that has 125,000 parts | 5 s |

The last arises when the parts around one shaft run across the other, whose sides then slice each
of them.

## Moving
`moved(offset)` gives a new plane, solid or property, with every point shifted. An `Offset` is three
whole numbers, along x, y and z. A plane keeps its a, b and c, and a solid's planes, corners and
faces keep their order, as do a property's parts. What's been moved can be used like anything else.

```stet
import land/solids { Property, Solid }

fn main() {
  // The plot was surveyed from the site's own origin, and the tunnel is on the national grid.
  plot = Property([Solid.box([0, 0, -30_000], [20_000, 20_000, 0])])
  bore = Solid.box([529_995_000, 180_008_000, -20_000], [530_025_000, 180_012_000, -16_000])
  tunnel = Property([bore])

  on_grid = plot.moved([530_000_000, 180_000_000, 0])
  Console.print("{plot.relation(tunnel)}")  // apart
  Console.print("{on_grid.intersection(tunnel).volume()}")  // 320000000000
}
```

Moving adds ax + by + cz to a plane's `d`, and fails with `:oversized` if that takes `d` beyond
±10^18. A solid or a property is refused if any of its planes is. So the longer a normal, the less
far it can go: the offset above leaves room for an a and b of up to 10^9, and a sloping plane from
`Plane.through` can have more than that. So a large sloping site should keep an origin of its own,
and what has to be compared with it should be moved there.

A plane counts even if it's only a seam between two parts. So a box that's been cut by a sloping
plane and joined again may be refused a move that the box is allowed, though it's the same space.

Moving the 10,000 flats of bench/plans.stet takes 0.03 s.

## How it works
A corner is stored as three planes and nothing else. A cut makes its new corners from the solid's
planes and never from other corners, so the numbers don't grow. Four 3 by 3 determinants locate a
corner, and each has up to three 64-bit words. Its side of a fourth plane is the sign of a 4 by 4
determinant, which is worked out from the leading word down, and only until the sign is certain.

Two shortcuts save most of those tests.
- Each solid has a box around it, in floats with a margin. That only rules out a plane or a solid
  that's clearly apart from it, and never decides that two things touch or overlap.
- Pieces of one building have the very same planes where they meet, so what they share is read from
  their lists of faces and corners.

It's quickest when normals have up to six digits, solids have up to ten faces, and neighbors are
near each other in the list that `contacts` is given. `contacts` and a large `cut_all` use every
core, and give the same answers on any number of them.

A property's parts are only ever cut, by the planes of the solids that it's combined with. Among
many solids, the pairs that matter are found by dividing them with their own planes. Where no plane
has many on each side, as around a round shaft, they're cut off one at a time, in an order that
slices few of the others. That uses every core, and gives the same parts on any number of them.

Only a volume uses integers of unlimited width. It's added up plane by plane, so that seams cancel
first. It's worked out on each call, and takes seconds if thousands of parts have unrelated 18-digit
planes.

bench/register.stet models a city district on a national grid. It peaks at 890 MB, and took these
times on four cores:

| Work | Time |
|-|-|
| Cutting 3,000 buildings into 630,000 pieces, which take about 1.2 KB each | 0.3 s |
| Finding the 5.4 million pairs that touch. On one core it takes 0.23 s. | 0.06 s |
| Getting what each of those pairs shares | 0.25 s |
| Checking each of 1,000 proposals against 2,000 pieces | 0.04 s |

bench/main.stet has other shapes of work:

| Work | Time |
|-|-|
| A million cuts of one solid, with 18-digit coefficients | 0.35 s |
| Cutting a tower into 250,000 rooms | 0.1 s |
| Finding the 3.1 million pairs of those rooms that touch | 0.04 s |
| Building a solid with 10,000 faces, and listing them. This grows with the square of that number. | 1 s |

Two other kinds of work grow with the square of their size, though the answers stay exact.
- `cut_all` tries each plane on every piece so far, so 40,000 parallel planes take 5 s.
- `contacts` tries every pair whose boxes meet. That can be nearly every pair if the solids are thin
  slanted slices, are smaller than about 10^-11 of their distance from the origin, or lie beyond
  5 × 10^17 on every axis. 64,000 unit cubes take 0.02 s at the origin, and over 40 s at 10^12.

## What's proved
These hold for every input, at any width and after any number of cuts, whenever the call returns.
They're stated in the unlimited integers of geometry/exact.stet, so a corner's side means its true
side. Read them with "Where the proofs stop", below. Above all, it's proved that an overlap that's
reported is real, but it's only tested that every overlap is found.

**Planes and corners**
- `Plane(a, b, c, d)` refuses every oversized coefficient. It accepts all others unchanged, unless
  a, b and c are all zero.
- A plane from `Plane.through` holds its three points, and they run counterclockwise seen from above
  it. Any three that aren't in a line are accepted, if no coordinate is beyond ±500,000.
- The arithmetic on planes and corners never overflows, and the determinants that locate a corner
  are exactly those of its planes.
- `Corner.of` makes a corner whenever the determinant of the normals isn't zero, and that corner is
  on its three planes.
- `side` gives the true side, even when the leading words settle it, and `is_at` says truly whether
  two corners are the same point. That covers the corners from `Corner.of`, and those of any solid,
  face or intersection.

**Every solid, however it was made**
- It has corners, and none is above any of its planes. Some point is strictly below them all.
- The box of floats around it holds its corners, however they round. If a plane clears that box,
  every corner is strictly on one side. If two such boxes don't meet, a plane passes between the
  solids' corners and touches none.
- The corners of `solid.face(i)` are the solid's own, and so are the planes that border it. Each
  step from one corner to the next goes counterclockwise along its border.
- `Solid(planes)` only succeeds if the planes leave some volume, and has no corner above any of
  them.
- `Solid.box` accepts every box that has volume and no oversized coordinate, and no other. It holds
  exactly the points between `low` and `high`, and has their eight corners.

**`cut`**
- It returns `:all_below` exactly when no corner is above the plane, and splits exactly when there
  are corners on both sides.
- Each piece keeps all of the original's corners that are on its side or on the plane. Its other
  corners are on the plane and in the original. So no corner is across the plane.
- No space is lost: every point of the original is on or below all the planes of one of the pieces.
- Any point that's in both pieces is on the plane, and `relation` never says that they overlap.
- The two pieces have the very same corners on the plane, and the face's corners are among those.

**`cut_all`**
- No space is lost, and no piece has a corner outside the solid.
- No piece has corners on both sides of one of the planes.
- No point is strictly inside the hulls of two pieces. A *hull* is the smallest convex shape that
  holds all of a piece's corners.

**`relation` and `intersection`**
- Touching is never taken for overlapping: if the answer is `:overlapping` or `:solid`, some point
  is strictly inside both solids.
- If the answer is `:touching`, the solids have a point in common.
- Every corner of an intersection is in both solids.

The last two aren't proved of solids that have the very same plane from opposite sides, as most
neighbors do, such as any two rooms on adjoining floors. For those, it's only proved that they
aren't said to overlap, and that the intersection's corners are in the first solid.

**`contacts`**
- It gives what asking `relation` about every pair would: each pair that isn't `:apart` is listed
  once, in order, with that answer, and nothing else is.

**Properties**

A piece *lies in* a property if all of its corners are in one part of that property. Two solids are
*clear* of each other if their hulls share no interior, or if `relation` says that they don't
overlap.
- `a.difference(b)` and `a.intersection(b)` lose no space: every point of `a` is in one of them.
- Their parts all lie in `a`. If the hulls of `a`'s parts share no interior, neither do theirs.
- The intersection's parts lie in `b` too, and the difference's parts are clear of `b`'s.
- `cut` loses no space, and neither side has a corner across the plane.
- If `relation` says that two properties overlap, some point is strictly inside a part of each.
- If it says that they stand apart, so does each pair of their parts: either the two hulls have no
  point in common, or `relation` says `:apart` of the two solids.

**`check_plan`**
- Every point of the building is in the gap, or in a piece that lies in one of the properties. The
  gap's parts lie in the building, and are clear of every property's.
- Every point of a property is in its overhang, or in a piece that lies in the building. An overhang
  isn't empty, and its parts lie in the property and are clear of the building's.
- Each pair that's listed truly overlaps, and the parts of its `space` lie in both.
- If a pair isn't listed, each part of one is clear of each part of the other.
- Both lists are in order, with nothing listed twice.

**`moved`**
- A plane, a solid or a property is refused exactly when one of its own planes would be oversized.
- A plane keeps its a, b and c, and a point that's moved with it stays on its side.
- A solid has the original's planes, corners and edges, each moved and in the same order. A property
  has the original's parts in the same way. Both hold exactly the original's points, moved.
- Moving a solid back is never refused, and gives the planes that it began with.
- Two solids that are moved by the same offset share a point exactly if they did before, and share
  some volume exactly if they did before.

It's only tested that `volume`, `relation`, `contacts` and `check_plan` give the same answers after
a move, and that each face keeps its corners in the same order.

## Where the proofs stop
- **Nothing proves that a solid's lists are complete.** Its corners are proved to lie within its
  planes, but not to reach all that those enclose. A piece that lost one of its new corners, or a
  plane that it needs, could still meet the claims. So "no space is added" is proved of a piece's
  corners, and only tested of its planes. For the same reason, it's only tested that a face has all
  of its corners, and that `relation` never says two pieces of `cut_all` overlap.
- **`Solid(planes)` isn't proved to build all that was asked for.** Code that refused every list, or
  that built too small a solid, would meet its claim.
- **The claims on `relation` and `intersection` go one way.** Code that always answered `:apart` or
  `:empty` would meet them, and so would code that called every overlap `:touching`. The boxes are
  proved to rule out only what a plane separates, but it's only tested that the exact steps after
  them find every touch and every overlap. `contacts` has the same limit, since it's proved against
  `relation`.
- **It isn't proved that a plan is sound exactly when it fills the building.** The claims on
  properties have the limits above, since "lies in" is only about a piece's corners, and "clear" may
  rest on `relation`. And they describe a report's gap and lists, while `is_sound()` is only tested.
- **Making and joining properties have no claims.** So it's only tested that a property from
  `Property(solids)` or `union` has the right space, in parts that share no interior.
- **A call isn't proved to return.** Only the arithmetic on planes and corners is proved never to
  panic.

## What's checked at run time
A call panics, and gives no answer, if one of these fails.
- The edges around a face make a closed ring, of at least three corners.
- A solid that's being trimmed doesn't lie flat in one plane.
- The indexes that link a solid's edges to its corners and faces are in range.
- A part that holds a point has some volume close around it.
- If a moved corner has to be made again from its solid's planes, three of those meet there.

## What's only tested
These are compared with a slow model in unlimited integers, on ties and near misses of every width.
- The pieces of a cut have exactly the right corners, edges and faces, their volumes add up exactly
  to the original's, and they share the whole face of the cut.
- `Solid(planes)` builds the right solid, or refuses for the right reason.
- `relation` and `intersection` miss nothing, so solids that touch are never said to stand apart,
  and those that overlap are never said to only touch.
- `approximate_position` is good to 14 digits.

Also only tested are the order of the pieces of `cut_all`, that `Plane.through` reduces its
coefficients, and the shortcut for neighbors that have the very same planes.
geometry/plain.tests has a version of the package with no shortcuts, and the tests compare the two
down to the order of each list.

These are compared with a model that divides a block into cells, and says which cells a property
has.
- `Property(solids)` and `union` have the right space, in parts that share no interior. `cut` adds
  none, and an overlap's `space` is all that the two have in common.
- Parts use only the planes that were given, and those that aren't overlapped stay whole and in
  order.
- `is_same_space`, `locate`, `party_walls`, and that `relation` tells touching from the other two.

Volumes are only tested too, against a sum that the slow model works out.

Nothing is proved about time, or about how many parts an answer has. Both are tested on round
shapes, as is that the parts are the same on one core as on several.

If your own program has claims, its first `stet prove` also proves much of this package again, which
takes about 50 seconds on four cores, or a minute if it calls `contacts`. test/importing.sh and
the scripts in slow/ try those, and calls of `check_plan` and `moved`.
