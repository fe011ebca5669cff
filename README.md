# solids

This package divides space exactly. It cuts convex solids by planes with integer coefficients and
never rounds, so it suits work where a hairline gap or overlap matters, such as a land registry's
stacked properties. It tells whether two spaces overlap, touch or stand apart, measures their exact
volumes, and checks that the properties of a plan fill a building.

A corner is stored as the three planes that meet there. A cut makes its new corners from the solid's
planes and never from other corners, so the numbers never grow. A corner's side of another plane is
the sign of a determinant, which is worked out from its leading word down until the sign is certain.

## Dividing a building and checking a plan
Add the package to a program with `stet add PATH/TO/THIS/FOLDER land/solids`. It has three main
types.
- `Plane(a, b, c, d)` is the plane ax + by + cz = d. A point is *below* it if that sum is under d.
- A `Solid` is a convex space, which is on or below all of its planes.
- A `Property` is a space of any shape, made of solids that are called its *parts*. It may be
  hollow, in separate pieces or empty. A building is a property too.

```stet
import land/solids { Plane, Property, Solid }

fn main() {
  // Cut a block into two floors, and the lower floor into two flats. Lengths are in millimeters.
  block = Solid.box([0, 0, 0], [12_000, 8000, 6000])
  :split(floors) = block.cut(Plane(0, 0, 1, 3000)) else return
  :split(flats) = floors.below.cut(Plane(7, 1, 0, 45_000)) else return

  // The corners between the flats are at sevenths, and are kept exactly.
  Console.print("the flats are {flats.below.relation(flats.above)}")
  Console.print("they share {flats.face.corners.size} corners")
  Console.print("a flat and the block are {flats.below.relation(block)}")

  (building, west, east) = (Property([block]), Property([flats.below]), Property([flats.above]))
  upper = Property([floors.above])
  Console.print("first plan sound: {building.check_plan([west, east, upper]).is_sound()}")

  // Now the east flat is a little short, and the upper one is a little low and has a balcony.
  short = east.cut(Plane(1, 0, 0, 11_999)).below
  balcony = Solid.box([12_000, 0, 3000], [13_000, 2000, 6000])
  low = Property([Solid.box([0, 0, 2999], [12_000, 8000, 6000]), balcony])

  report = building.check_plan([west, short, low])
  Console.print("second plan sound: {report.is_sound()}")
  Console.print("gap: {report.gap.volume()}")
  for overlap in report.overlaps {
    Console.print("{overlap.first} and {overlap.second} share {overlap.space.volume()}")
  }

  for overhang in report.overhangs {
    Console.print("{overhang.index} has {overhang.space.volume()} outside")
  }
}
```

It prints this:

```text
the flats are touching
they share 4 corners
a flat and the block are overlapping
first plan sound: true
second plan sound: false
gap: 23992000
0 and 2 share 328000000/7
1 and 2 share 343944000/7
2 has 6000000000 outside
```

A plan *is sound* if its report has nothing in it, so that the properties fill the building exactly.
- The `gap` is all of the building that no property holds, as one property.
- The `overlaps` list each pair that overlaps, in the building or not, once and in order. Each has
  their indexes, `first` and `second`, and the `space` that they have in common.
- The `overhangs` list each property that reaches outside the building, in order. Each has its
  `index`, and the `space` that's outside.

demo/main.stet is another example. Build it with `stet build demo/main.stet -o tmp/demo`.

### Calls on planes and solids
| Call | What it returns |
|-|-|
| `Plane.through(p, q, r)` | The plane through three points, which run counterclockwise seen from above it. |
| `plane.flipped()` | The same plane, with above and below exchanged. |
| `plane.moved(offset)`, `solid.moved(offset)` | A copy with every point shifted by `[x, y, z]`. |
| `Solid(planes)` | The solid on or below all the planes. It fails with `:unbounded` or `:no_volume`. |
| `Solid.box(low, high)` | The box between two points. |
| `solid.cut(plane)` | `:split(pieces)`, with `below`, `above` and their shared `face`. If the plane misses or only touches, `:all_below` or `:all_above`. |
| `solid.cut_all(planes)` | The pieces that are left after cutting by every plane. |
| `solid.relation(other)` | `:overlapping` if they share volume, `:touching` if they share only a face, a segment or a point, or else `:apart`. |
| `solid.intersection(other)` | What they share: `:solid`, `:face`, `:segment`, `:point` or `:empty`. |
| `region.relation()` | What `relation` says of two solids, given their intersection. |
| `solids.contacts(list)` | Every pair in a list that touches or overlaps. |
| `solid.volume()` | Its exact `Volume`. |
| `solid.planes`, `solid.corners`, `solid.faces()` | What it's made of. To save a solid, save its planes' `a`, `b`, `c` and `d`. |
| `Corner.of(p, q, r)` | The one point where three planes meet, or none. `corner.planes` has them. |
| `corner.side(plane)`, `corner.is_at(other)` | `:below`, `:on` or `:above`, and whether two corners are the same point. |
| `corner.approximate_position()` | Its x, y and z as floats, for drawing. |

### Calls on properties
Only volume counts here, so properties that only touch have nothing in common.

| Call | What it returns |
|-|-|
| `Property(solids)` | The space of the solids, which may overlap, repeat or stand apart. |
| `property.parts`, `property.is_empty()` | Solids that share no interior. Save these, and `Property(parts)` has them again, in order. |
| `property.union(other)`, `property.intersection(other)` | The space that's in either, or in both. |
| `property.difference(other)` | What's left after taking the other away. A part that isn't overlapped stays whole. |
| `property.cut(plane)` | The properties `below` and `above` it. Either may be empty. |
| `property.moved(offset)` | A copy with each part moved, in the same order. |
| `property.is_same_space(other)` | Whether they're the same space, however they're divided. |
| `property.relation(other)` | `:overlapping`, `:touching` or `:apart`. The empty property is apart from everything. |
| `property.locate(point)`, `property.locate_corner(corner)` | `:inside`, `:boundary` or `:outside`. A seam between parts is inside. A point beyond ±10^18 is refused with `:oversized`. |
| `property.party_walls(other)` | The faces that they share, with the first below each. There are none if they overlap anywhere. |
| `property.volume()` | Its exact `Volume`. |
| `building.check_plan(properties)` | A `PlanReport`, as above. |

A `Volume` is a fraction in lowest terms, whose `numerator` and `denominator` are `big.Integer`s. It
prints as `1968/7` or `144`, and has `==`, `add(other)`, `to_float()` and `compare(other)`, which
returns -1, 0 or 1. To make one, write `Volume(1968, 7)` or `Volume(0)`.

### Limits, origins and seams
Each coefficient must be between -10^18 and 10^18, or the plane is refused with `:oversized`. A
plane through three points can need three times their digits. It always fits if no coordinate is
beyond ±500,000, so put the origin near the site if you have sloping planes.

To compare things that have different origins, move one of them. `moved` takes an `Offset` of three
whole numbers, along x, y and z, and gives a copy that can be used like anything else. A plane keeps
its a, b and c, and a solid's planes, corners and faces keep their order, as do a property's parts.

```stet
import land/solids { Property, Solid }

fn main() {
  // The plot was surveyed from the site's own origin, and the tunnel is on the national grid.
  plot = Property([Solid.box([0, 0, -30_000], [20_000, 20_000, 0])])
  bore = Solid.box([529_995_000, 180_008_000, -20_000], [530_025_000, 180_012_000, -16_000])
  tunnel = Property([bore])

  on_grid = plot.moved([530_000_000, 180_000_000, 0])
  Console.print("{plot.relation(tunnel)}")
  Console.print("{on_grid.intersection(tunnel).volume()}")
}
```

It prints this:

```text
apart
320000000000
```

Moving adds ax + by + cz to a plane's `d`, and fails with `:oversized` if that takes `d` beyond
±10^18. A solid or a property is refused if any of its planes is. So the longer a normal, the less
far it can go: the offset above leaves room for an a and b of up to 10^9, and a sloping plane from
`Plane.through` can have more than that. So a large sloping site should keep an origin of its own,
and what has to be compared with it should be moved there.

A plane counts even if it's only a seam between two parts. So a box that's been cut by a sloping
plane and joined again may be refused a move that the box is allowed, though it's the same space.

## What's proved and what's only tested
In short, it's proved that the arithmetic on planes and corners never overflows, that a corner is
never put on the wrong side of a plane, and that oversized planes are refused. It's also proved that
a cut loses no space, that its two pieces share no interior, and that any overlap that's reported is
real.

It's only tested that a cut adds no space, that every overlap and every touch is found, and that
volumes are right. So it's also only tested that a plan is called sound exactly when it fills the
building. The tests compare the package with slow models, on ties and near misses of every width.

### What's proved
These hold for every input, at any width and after any number of cuts, whenever the call returns.
They're stated in the unlimited integers of geometry/exact.stet, so a corner's side means its true
side. Read them with "Where the proofs stop", below.

**Planes and corners**
- `Plane(a, b, c, d)` refuses every oversized coefficient. It accepts all others unchanged, unless
  a, b and c are all zero.
- A plane from `Plane.through` holds its three points, and they run counterclockwise seen from above
  it. Any three that aren't in a line are accepted, if no coordinate is beyond ±500,000.
- The arithmetic on planes and corners never overflows, and the determinants that locate a corner
  are exactly those of its planes.
- `Corner.of` makes a corner whenever the determinant of the normals isn't zero, and that corner is
  on its three planes.
- `side` gives the true side, even when the leading words settle it, and `is_at` says truly whether
  two corners are the same point. That covers the corners from `Corner.of`, and those of any solid,
  face or intersection.

**Every solid, however it was made**
- It has corners, and none is above any of its planes. Some point is strictly below them all.
- It has a box of floats around it, which only rules out what's clearly apart from it. The box holds
  its corners, however they round. If a plane clears the box, every corner is strictly on one side.
  If two such boxes don't meet, a plane passes between the solids' corners and touches none.
- The corners of `solid.face(i)` are the solid's own, and so are the planes that border it. Each
  step from one corner to the next goes counterclockwise along its border.
- `Solid(planes)` only succeeds if the planes leave some volume, and has no corner above any of
  them.
- `Solid.box` accepts every box that has volume and no oversized coordinate, and no other. It holds
  exactly the points between `low` and `high`, and has their eight corners.

**`cut`**
- It returns `:all_below` exactly when no corner is above the plane, and splits exactly when there
  are corners on both sides.
- Each piece keeps all of the original's corners that are on its side or on the plane. Its other
  corners are on the plane and in the original. So no corner is across the plane.
- No space is lost: every point of the original is on or below all the planes of one of the pieces.
- Any point that's in both pieces is on the plane, and `relation` never says that they overlap.
- The two pieces have the very same corners on the plane, and the face's corners are among those.

**`cut_all`**
- No space is lost, and no piece has a corner outside the solid.
- No piece has corners on both sides of one of the planes.
- No point is strictly inside the hulls of two pieces. A *hull* is the smallest convex shape that
  holds all of a piece's corners.

**`relation` and `intersection`**
- Touching is never taken for overlapping: if the answer is `:overlapping` or `:solid`, some point
  is strictly inside both solids.
- If the answer is `:touching`, the solids have a point in common.
- Every corner of an intersection is in both solids.

The last two aren't proved of solids that have the very same plane from opposite sides, as most
neighbors do, such as any two rooms on adjoining floors. For those, it's only proved that they
aren't said to overlap, and that the intersection's corners are in the first solid.

**`contacts`**
- It gives what asking `relation` about every pair would: each pair that isn't `:apart` is listed
  once, in order, with that answer, and nothing else is.

**Properties**

A piece *lies in* a property if all of its corners are in one part of that property. Two solids are
*clear* of each other if their hulls share no interior, or if `relation` says that they don't
overlap.
- `a.difference(b)` and `a.intersection(b)` lose no space: every point of `a` is in one of them.
- Their parts all lie in `a`. If the hulls of `a`'s parts share no interior, neither do theirs.
- The intersection's parts lie in `b` too, and the difference's parts are clear of `b`'s.
- `cut` loses no space, and neither side has a corner across the plane.
- If `relation` says that two properties overlap, some point is strictly inside a part of each.
- If it says that they stand apart, so does each pair of their parts: either the two hulls have no
  point in common, or `relation` says `:apart` of the two solids.

**`check_plan`**
- Every point of the building is in the gap, or in a piece that lies in one of the properties. The
  gap's parts lie in the building, and are clear of every property's.
- Every point of a property is in its overhang, or in a piece that lies in the building. An overhang
  isn't empty, and its parts lie in the property and are clear of the building's.
- Each pair that's listed truly overlaps, and the parts of its `space` lie in both.
- If a pair isn't listed, each part of one is clear of each part of the other.
- Both lists are in order, with nothing listed twice.

**`moved`**
- A plane, a solid or a property is refused exactly when one of its own planes would be oversized.
- A plane keeps its a, b and c, and a point that's moved with it stays on its side.
- A solid has the original's planes, corners and edges, each moved and in the same order. A property
  has the original's parts in the same way. Both hold exactly the original's points, moved.
- Moving a solid back is never refused, and gives the planes that it began with.
- Two solids that are moved by the same offset share a point exactly if they did before, and share
  some volume exactly if they did before.

It's only tested that `volume`, `relation`, `contacts` and `check_plan` give the same answers after
a move, and that each face keeps its corners in the same order.

### Where the proofs stop
- **Nothing proves that a solid's lists are complete.** Its corners are proved to lie within its
  planes, but not to reach all that those enclose. A piece that lost one of its new corners, or a
  plane that it needs, could still meet the claims. So "no space is added" is proved of a piece's
  corners, and only tested of its planes. For the same reason, it's only tested that a face has all
  of its corners, and that `relation` never says two pieces of `cut_all` overlap.
- **`Solid(planes)` isn't proved to build all that was asked for.** Code that refused every list, or
  that built too small a solid, would meet its claim.
- **The claims on `relation` and `intersection` go one way.** Code that always answered `:apart` or
  `:empty` would meet them, and so would code that called every overlap `:touching`. The boxes are
  proved to rule out only what a plane separates, but it's only tested that the exact steps after
  them find every touch and every overlap. `contacts` has the same limit, since it's proved against
  `relation`.
- **It isn't proved that a plan is sound exactly when it fills the building.** The claims on
  properties have the limits above, since "lies in" is only about a piece's corners, and "clear" may
  rest on `relation`. And they describe a report's gap and lists, while `is_sound()` is only tested.
- **Making and joining properties have no claims.** So it's only tested that a property from
  `Property(solids)` or `union` has the right space, in parts that share no interior.
- **A call isn't proved to return.** Only the arithmetic on planes and corners is proved never to
  panic.

### What's checked at run time
A call panics, and gives no answer, if one of these fails.
- The edges around a face make a closed ring, of at least three corners.
- A solid that's being trimmed doesn't lie flat in one plane.
- The indexes that link a solid's edges to its corners and faces are in range.
- A part that holds a point has some volume close around it.
- If a moved corner has to be made again from its solid's planes, three of those meet there.

### What's only tested
These are compared with a slow model in unlimited integers, on ties and near misses of every width.
- The pieces of a cut have exactly the right corners, edges and faces, their volumes add up exactly
  to the original's, and they share the whole face of the cut.
- `Solid(planes)` builds the right solid, or refuses for the right reason.
- `relation` and `intersection` miss nothing, so solids that touch are never said to stand apart,
  and those that overlap are never said to only touch.
- `approximate_position` is good to 14 digits.

Also only tested are the order of the pieces of `cut_all`, that `Plane.through` reduces its
coefficients, and the shortcut for neighbors that have the very same planes.
geometry/plain.tests has a version of the package with no shortcuts, and the tests compare the two
down to the order of each list.

These are compared with a model that divides a block into cells, and says which cells a property
has.
- `Property(solids)` and `union` have the right space, in parts that share no interior. `cut` adds
  none, and an overlap's `space` is all that the two have in common.
- Parts use only the planes that were given, and those that aren't overlapped stay whole and in
  order.
- `is_same_space`, `locate`, `party_walls`, and that `relation` tells touching from the other two.

Volumes are only tested too, against a sum that the slow model works out.

Nothing is proved about time, or about how many parts an answer has. Both are tested on round
shapes, as is that the parts are the same on one core as on several.

## Speed
The package is quickest when normals have up to six digits, solids have up to ten faces, and
neighbors are near each other in the list that `contacts` is given. `contacts`, a large `cut_all`
and large work on properties use every core, and give the same answers on any number of them.

These times are on four cores, and the programs in bench/ measure them. The times for round shapes
are much the same for parts that have been saved and loaded, in any order.

| Work | Time |
|-|-|
| Cutting one solid a million times, with 18-digit coefficients | 0.35 s |
| Cutting a tower into 250,000 rooms | 0.1 s |
| Finding the 3.1 million pairs of those rooms that touch | 0.04 s |
| Cutting 3,000 buildings into 630,000 pieces of about 1.2 KB each, with a peak of 890 MB | 0.3 s |
| Finding the 5.4 million pairs of those pieces that touch | 0.06 s, or 0.23 s on one core |
| Getting what each of those pairs shares | 0.25 s |
| Checking each of 1,000 proposals against 2,000 pieces | 0.04 s |
| Moving 10,000 flats of three or four parts each | 0.03 s |
| Checking a tower of those flats, shuffled, upright or turned, with or without gaps | 0.3 s |
| Checking the same near 10^18, or with 18-digit normals | 0.5 to 0.8 s |
| Checking 10,000 thin slanted slices, wedges in a fan, or flats whose walls cross | 0.5 to 0.7 s |
| Checking a tower in which 112,000 pairs overlap | 1.1 s |
| Checking a tower of 100 floors round a core of 360 sides | 1 s |
| Checking a shaft or a ball of 2,000 faces, with the rest of its plot | 0.4 s |
| Combining or comparing that rest with the plot, whichever is named first | 0.3 s |
| Locating the tip of a cone of 3,600 sides, in the plot less the cone | 0.7 s |
| Measuring a tunnel of 1,000 rings of 32 sides, and the 94,000 parts around it | 0.4 s and 1.5 s |

Some inputs are slow, though their answers are still exact.
- **Round shapes** are solids with many sides, and what's left around one has a thin part for each.
  Work on them grows with the square of the number of sides. Building a solid of 10,000 faces and
  listing them takes 1 s. A plot has 2,000 parts in common with what's left around a shaft of 2,000
  sides, either way round. That becomes about 2,600 if the parts are a ring of wedges that weren't
  cut off one after another, or 14,000 if neighbors also write their plane with different numbers.
- **Two round shafts** of 2,000 sides can leave 125,000 parts, if those around one run across the
  other, whose sides then slice each of them. Checking that plan takes 5 s.
- **Flats that wrap each other** are slow to check, since no plane parts many of them. 10,000 rings
  take 5 s, and 10,000 nested hollow boxes take 9 s. A very large report takes longer too.
- **Many solids in one place** are slow too. Making a property of one square turned to 3,600 angles
  takes 30 s. The `relation` of two fans of 3,600 wedges that meet along one edge takes 15 s, and
  comparing a property of 7,200 nested boxes with the outermost takes 10 s.
- **A volume** is worked out on each call, in integers of unlimited width. It takes seconds if
  thousands of parts have unrelated 18-digit planes. A tunnel of 6,000 rings takes 6 s, and the
  570,000 parts around it take 17 to 21 s, or longer if they're shuffled.
- **A long tunnel** is slow to check. The plan of 1,000 rings and the ground around them takes 8 s.
- **`cut_all`** tries each plane on every piece so far, so 40,000 parallel planes take 5 s.
- **`contacts`** tries every pair whose boxes meet. That can be nearly every pair if the solids are
  thin slanted slices, are smaller than about 10^-11 of their distance from the origin, or lie
  beyond 5 × 10^17 on every axis. 64,000 unit cubes take 0.02 s at the origin, and over 40 s at
  10^12.
- **Your own program's claims** make its first `stet prove` prove much of this package again. That
  takes about 50 s, or a minute if it calls `contacts`. test/importing.sh and slow/importing.sh try
  that, with calls of `check_plan` and `moved` too.
