# Reviews

## 2027-01-09, at fdbd3e7
One bug, of speed. No wrong answer and no panic was seen.

### Bug: a plan with a finely rounded shaft takes minutes to check
**Input.** A 60 m cube, and a round shaft of 4,000 sides through it. The plan has two properties:
the shaft, and the plot less the shaft, which has 4,000 parts of at most six faces.

```stet
import math { tau }
import land/solids { Plane, Property, Solid }

fn main() {
  n = 4000
  sides = List.filled_by(n, k => {
    t = tau * F64(k) / F64(n)
    (a, b) = ((1e5 * t.cos()).round(), (1e5 * t.sin()).round())
    whole = [a, b, (2e4 * (a * a + b * b).sqrt()).round()].map(x => x.to_int() else panic("fits"))
    Plane(whole[0], whole[1], 0, whole[2])
  })
  box = Solid.box([-30_000; 3], [30_000; 3])
  (plot, shaft) = (Property([box]), Property([Solid(box.planes + sides)]))
  rest = plot.difference(shaft)
  Console.print("{plot.check_plan([shaft, rest]).is_sound()}")
}
```

**Right answer.** `true`, in a few seconds at most. That's what the ticket for `check_plan` allows
for 10,000 flats of a few parts each, and this plan has far fewer parts. Dividing the plot into
those same parts takes half a second. README.md's slowest plan takes 9 s, for 60,000 parts.

**What it did.** It answered `true` after 163 s, built by `stet build` and run on four cores.

| Sides | `plot.difference(shaft)` | `check_plan` |
|-|-|-|
| 360 | 0.005 s | 0.6 s |
| 1,000 | 0.05 s | 6 s |
| 2,000 | 0.12 s | 24 s |
| 4,000 | 0.46 s | 163 s |

- With 2,000 sides, it's as slow if each part of `rest` is a flat of its own, or if the shaft is
  left out of the plan. So is `rest.union(shaft).is_same_space(plot)`. A ball of 2,000 faces in
  place of the shaft takes 18 s.
- Fewer sides are enough in a tower. Take 100 floors, each 60 m square and 3 m high, less a core of
  radius 5 m. The plan of those and the core takes 13 s if the core has 360 sides, and 71 s and
  2.5 GB if it has 720.

### For the owner to decide
- **Ordinary sloping ground can't be put on the grid.** This is the open question in NOTES.md, and a
  real site meets it. The plane through (0,0,0), (200003,11,27001) and (7,150001,12) is a 200 m by
  150 m site that rises 27 m. The box (0,0,-30000)-(200000,150000,30000), cut by it, is refused with
  `:oversized` when it's moved by (530000000, 180000000, 0). `Plane.through` refuses the moved
  points too. Whether a site fits depends on a common factor: with 27000 for 27001, it moves.
- **Whether a property can move depends on how it's divided.** Cut that box by that plane, and join
  the halves. The result is the same space as the box, but the box moves and the result is refused,
  because of a seam that's inside it. That follows NOTES.md, but a user may not expect it.

### What was tried
All of it was through a program that imports the package, and none of it is committed.
- 2,600 random scenes against a separate model in exact fractions, with ties, near misses, planes
  that are written two ways, and every width. They covered building, cutting, faces, volumes,
  `relation`, `intersection`, `contacts` and moving. Half also covered combining properties,
  `locate_corner`, `party_walls` and `check_plan`. So they tried what README.md says isn't proved:
  that a solid's lists are complete, and that no touch or overlap is missed.
- 60 plans of 40 properties, in a building of 300 overlapping boxes, against a count of unit cubes.
  They were moved by nothing, to the grid, and to 9 × 10^17. Offsets and points at the ends of Int.
- Times for round and twisted towers, surveyed plots, terrain, 10,000 piles, 1,000 crossing tunnels,
  a plan that's listed twice, and common parts that overlap every flat. Each call took under 7 s.
- These were slower, but aren't counted as bugs, since their input is unlikely or a quicker call
  does the job. `Property(solids)` takes 46 s for one square turned to 3,600 angles. `relation`
  takes 20 s for two properties of 5,000 wedges that all meet along one edge. `is_same_space` takes
  13 s for a property of 10,000 nested boxes. Joining 10,000 flats one at a time takes 7 s, and
  taking them away one at a time takes 12 s.

## 2027-01-09, second review, at b422482
Three bugs, all of speed. No wrong answer and no panic was seen. The code is as it was for the review
above, so its bug and its questions are still open. Times are from `stet build`, on four cores.

### Bug 1: locating one point, at the tip of a cone, takes minutes
**Input.** A 60 m cube less a cone of 3,600 sides, and the point at the cone's tip.

```stet
import math { tau }
import land/solids { Plane, Property, Solid }

fn whole(x: F64) -> Int { x.round().to_int() else panic("fits") }

fn main() {
  n = 3600
  sides = List.filled_by(n, k => {
    t = tau * F64(k) / F64(n)
    Plane(whole(1e6 * t.cos()), whole(1e6 * t.sin()), 1_000_000, 0)
  })
  cone = Property([Solid(sides + [Plane(0, 0, -1, 10_000)])])
  rest = Property([Solid.box([-30_000; 3], [30_000; 3])]).difference(cone)
  Console.print("{rest.locate([0, 0, 0])}")
}
```

**Right answer.** `boundary`, in a second or so. Making `rest` takes 0.6 s, and so does locating the
same point in `cone`. A point 1 mm above or below it takes under a millisecond. README.md gives no
warning about `locate`.

**What it did.** It answered `boundary` after 449 s. That's 1 s with 360 sides, 5 s with 720 and 28 s
with 1,440. It's as slow on `rest.union(cone)`, where the answer is `inside`.

### Bug 2: `a.intersection(b)` can take 15,000 times as long as `b.intersection(a)`
**Input.** `plot.intersection(rest)`, from the program in the first review, with 2,000 sides.

**Right answer.** The space of `rest`, in well under a second. `rest.intersection(plot)` gives it in
3 ms, as 2,000 parts.

**What it did.** It took 41 s, and gave that space as 78,404 parts. `plot.difference(rest)` took 34 s
to give the shaft back, as one part. So the shape that slows `check_plan` slows these calls too.

### Bug 3: the volume of the ground around a round tunnel takes two minutes
**Input.** A curved, gently rising tunnel that's 6 km long and 6 m wide, in rings of 1 m with 32 sides
each. No normal has a coefficient beyond 100,000.

```stet
import math { tau }
import land/solids { Plane, Property, Solid }

fn whole(x: F64) -> Int { x.round().to_int() else panic("fits") }

// The plane with this unit normal that's `reach` beyond the point.
fn facing(normal: [F64; 3], point: [F64; 3], reach: F64) -> Plane {
  [a, b, c] = [whole(1e5 * normal[0]), whole(1e5 * normal[1]), whole(1e5 * normal[2])]
  Plane(a, b, c, whole(F64(a) * point[0] + F64(b) * point[1] + F64(c) * point[2] + 1e5 * reach))
}

fn main() {
  n = 6000
  rings = List.filled_by(n, k => {
    (c, s) = ((F64(k) / 1000.0).cos(), (F64(k) / 1000.0).sin())
    center = [1e6 * c, 1e6 * s, -40_000.0 + 5.0 * F64(k)]
    sides = List.filled_by(32, side => {
      t = tau * F64(side) / 32.0
      facing([c * t.cos(), s * t.cos(), t.sin()], center, 3000.0)
    })
    Solid(sides + [facing([-s, c, 0.0], center, 510.0), facing([s, -c, 0.0], center, 510.0)])
  })
  tunnel = Property(rings)
  plot = Property([Solid.box([-1_100_000, -1_100_000, -50_000], [1_100_000, 1_100_000, 0])])
  Console.print("{plot.difference(tunnel).volume().to_float()}")
}
```

**Right answer.** About 2.418 × 10^17, in seconds. It's the plot's volume less the tunnel's, and
`tunnel.volume()` takes 14 s. Making the tunnel and the difference takes 10 s. README.md warns only
of "seconds", and only for 18-digit planes. This is the least of the three, since the input is large:
the difference has 572,499 parts, and the exact answer's denominator has over a million digits.

**What it did.** `volume()` alone took 119 s, mostly on one core. That's 7 s for 1 km and 38 s for
3 km. There's no quicker call for a user who only wants the float.

### What was tried
All of it was through programs that import the package, and none of it is committed.
- 200 large random scenes, of two properties with 40 to 79 solids each and up to 5,000 parts. The
  solids had up to 45 planes, with many ties, and some planes were scaled by up to 10^12. Volumes
  added up, and points were on the side that the given planes say. Every part of the union had
  proper faces and borders, and loaded again from its planes. Intersections agreed both ways round,
  and `party_walls` and `relation` agreed with trying every pair of parts.
- Those scenes' volumes were printed, added, compared and turned into floats, and checked against
  Python's fractions. The first 25 scenes gave the same parts on one core as on four.
- 2.1 million pairs of neighboring boxes, both ways round, so that planes' short hashes would collide.
- A program that makes nearly every public call, and has a claim of its own, passes `stet prove` and
  `stet release`. Its first proof takes two minutes.
- Times for a round tunnel, overlapping round piles, 300 piles taken away one at a time, two balls,
  and one terrain less another. Apart from the bugs, the slowest was `check_plan` on a tunnel and the
  ground around it: 13 s for 173,000 parts, and 22 s for 153,000 with 96 sides to a ring.
