# Reviews

## 2027-01-09, at fdbd3e7
One bug, of speed. No wrong answer and no panic was seen.

### Bug: a plan with a finely rounded shaft takes minutes to check
**Input.** A 60 m cube, and a round shaft of 4,000 sides through it. The plan has two properties:
the shaft, and the plot less the shaft, which has 4,000 parts of at most six faces.

```stet
import math { tau }
import land/solids { Plane, Property, Solid }

fn main() {
  n = 4000
  sides = List.filled_by(n, k => {
    t = tau * F64(k) / F64(n)
    (a, b) = ((1e5 * t.cos()).round(), (1e5 * t.sin()).round())
    whole = [a, b, (2e4 * (a * a + b * b).sqrt()).round()].map(x => x.to_int() else panic("fits"))
    Plane(whole[0], whole[1], 0, whole[2])
  })
  box = Solid.box([-30_000; 3], [30_000; 3])
  (plot, shaft) = (Property([box]), Property([Solid(box.planes + sides)]))
  rest = plot.difference(shaft)
  Console.print("{plot.check_plan([shaft, rest]).is_sound()}")
}
```

**Right answer.** `true`, in a few seconds at most. That's what the ticket for `check_plan` allows
for 10,000 flats of a few parts each, and this plan has far fewer parts. Dividing the plot into
those same parts takes half a second. README.md's slowest plan takes 9 s, for 60,000 parts.

**What it did.** It answered `true` after 163 s, built by `stet build` and run on four cores.

| Sides | `plot.difference(shaft)` | `check_plan` |
|-|-|-|
| 360 | 0.005 s | 0.6 s |
| 1,000 | 0.05 s | 6 s |
| 2,000 | 0.12 s | 24 s |
| 4,000 | 0.46 s | 163 s |

- With 2,000 sides, it's as slow if each part of `rest` is a flat of its own, or if the shaft is
  left out of the plan. So is `rest.union(shaft).is_same_space(plot)`. A ball of 2,000 faces in
  place of the shaft takes 18 s.
- Fewer sides are enough in a tower. Take 100 floors, each 60 m square and 3 m high, less a core of
  radius 5 m. The plan of those and the core takes 13 s if the core has 360 sides, and 71 s and
  2.5 GB if it has 720.

### For the owner to decide
- **Ordinary sloping ground can't be put on the grid.** This is the open question in NOTES.md, and a
  real site meets it. The plane through (0,0,0), (200003,11,27001) and (7,150001,12) is a 200 m by
  150 m site that rises 27 m. The box (0,0,-30000)-(200000,150000,30000), cut by it, is refused with
  `:oversized` when it's moved by (530000000, 180000000, 0). `Plane.through` refuses the moved
  points too. Whether a site fits depends on a common factor: with 27000 for 27001, it moves.
- **Whether a property can move depends on how it's divided.** Cut that box by that plane, and join
  the halves. The result is the same space as the box, but the box moves and the result is refused,
  because of a seam that's inside it. That follows NOTES.md, but a user may not expect it.

### What was tried
All of it was through a program that imports the package, and none of it is committed.
- 2,600 random scenes against a separate model in exact fractions, with ties, near misses, planes
  that are written two ways, and every width. They covered building, cutting, faces, volumes,
  `relation`, `intersection`, `contacts` and moving. Half also covered combining properties,
  `locate_corner`, `party_walls` and `check_plan`. So they tried what README.md says isn't proved:
  that a solid's lists are complete, and that no touch or overlap is missed.
- 60 plans of 40 properties, in a building of 300 overlapping boxes, against a count of unit cubes.
  They were moved by nothing, to the grid, and to 9 × 10^17. Offsets and points at the ends of Int.
- Times for round and twisted towers, surveyed plots, terrain, 10,000 piles, 1,000 crossing tunnels,
  a plan that's listed twice, and common parts that overlap every flat. Each call took under 7 s.
- These were slower, but aren't counted as bugs, since their input is unlikely or a quicker call
  does the job. `Property(solids)` takes 46 s for one square turned to 3,600 angles. `relation`
  takes 20 s for two properties of 5,000 wedges that all meet along one edge. `is_same_space` takes
  13 s for a property of 10,000 nested boxes. Joining 10,000 flats one at a time takes 7 s, and
  taking them away one at a time takes 12 s.
