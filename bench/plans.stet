// Times the check of plans that have 10,000 flats of three or four parts each, in a shuffled order.
// It prints what each report holds, and logs the times.

import random
import solids { Plane, Point, Property, Solid }
import ./timing { timed }

// A box's three pairs of sides have these normals, and are measured from `offset`.
data Frame { normals: [Point; 3] = [[1, 0, 0], [0, 1, 0], [0, 0, 1]], offset: Int = 0 }

// A tower of 100 floors of 10 by 10 units, which are each 6 by 6 by 3 meters. A flat is `slack`
// millimeters larger than its unit each way.
data Tower { frame: Frame = Frame {}, slack: Int = 0 }

const turned = Frame { normals: [[4, 3, 0], [-3, 4, 0], [0, 0, 1]] }
const far_away = Frame { offset: 900_000_000_000_000_000 }

const wide = Frame {
  normals: [
    [999_999_999_999_999_989, 700_000_000_000_000_003, 11],
    [-600_000_000_000_000_007, 999_999_999_999_999_967, 300_000_000_000_000_001],
    [13, -200_000_000_000_000_009, 999_999_999_999_999_877],
  ],
}

fn main() {
  time_tower("upright", Tower {})
  time_tower("gaps between all", Tower { slack: -1 })
  time_tower("overlaps between all", Tower { slack: 1 })
  time_tower("turned", Tower { frame: turned })
  time_tower("far away", Tower { frame: far_away })
  time_tower("18-digit normals", Tower { frame: wide })
  time_moved_tower()
  time_slices()
  time_fan()
  time_crossed_floors()
  time_rings()

  flats = Tower {}.flats()
  time_plan("building of 30,000 parts", Property(flats.flat_map(flat => flat.parts)), flats)

  common = Property(flats.map(flat => flat.parts[0]))
  time_plan(
    "one that overlaps all",
    Property([Solid.box([0; 3], [60_000, 60_000, 300_000])]),
    flats + [common],
  )
}

fn time_tower(name: Literal, tower: Tower) {
  shell = tower.frame.box([0, 0, 0], [60_000, 60_000, 300_000])
  time_plan(name, Property([shell]), tower.flats())
}

// Only the flats are moved. Their building is made on the grid.
fn time_moved_tower() {
  (flats, x, y) = (Tower {}.flats(), 530_000_000, 180_000_000)
  moved = timed("moving the flats", () => flats.map(flat => flat.moved([x, y, 0])))
  shell = Solid.box([x, y, 0], [x + 60_000, y + 60_000, 300_000])
  time_plan("moved to the grid", Property([shell]), moved)
}

fn Frame.box(self, low: Point, high: Point) -> Solid {
  var planes = List<Plane>()
  for axis, [a, b, c] in @normals {
    planes.push(Plane(a, b, c, @offset + low[axis]).flipped())
    planes.push(Plane(a, b, c, @offset + high[axis]))
  }

  Solid(planes)
}

// Each flat has its inner walls in places of its own.
fn Tower.flats(self) -> List<Property> {
  var rng = random.new(1)
  List.filled_by(10_000, at => {
    (x, y) = (6000 * (at % 10), 6000 * (at / 10 % 10))
    (z, far) = (3000 * (at / 100), 6000 + @slack)
    (u, v, top) = (x + 1000 + rng.below(4000), y + 1000 + rng.below(4000), z + 3000 + @slack)
    Property([
      @frame.box([x, y, z], [u, y + far, top]),
      @frame.box([u, y, z], [x + far, v, top]),
      @frame.box([u, v, z], [x + far, y + far, top]),
    ])
  })
}

// Thin slanted slices, nearly all of whose boxes meet.
fn time_slices() {
  frame = Frame { normals: [[1, 1, 1], [1, -1, 0], [1, 1, -2]] }
  flats = List.filled_by(10_000, at => {
    Property(List.filled_by(3, step => {
      frame.box([at + 10_000 * step, 0, 0], [at + 10_000 * step + 1, 900_000, 900_000])
    }))
  })

  time_plan("slices", Property([frame.box([0, 0, 0], [30_000, 900_000, 900_000])]), flats)
}

// Wedges that all touch each other, along one edge.
fn time_fan() {
  shell = Solid.box([0, 0, 0], [10_000, 10_000, 9000])
  flats = List.filled_by(10_000, at => {
    sides = [Plane(at, at - 10_000, 0, 0), Plane(at + 1, at + 1 - 10_000, 0, 0).flipped()]
    Property(Solid(copy shell.planes + sides).cut_all([Plane(0, 0, 1, 3000), Plane(0, 0, 1, 6000)]))
  })

  time_plan("fan", Property([shell]), flats)
}

// Each floor's walls run their own way, so any of them would cut through all the other floors.
fn time_crossed_floors() {
  var flats = List<Property>()
  for floor in 0..100 {
    slab = Solid.box([-50_000, -50_000, 3000 * floor], [50_000, 50_000, 3000 * floor + 3000])
    walls = List.filled_by(299, at => Plane(floor - 50, 100, 0, 30_000 * (at - 149)))
    for strips in slab.cut_all(walls).chunks(3) { flats.push(Property(strips)) }
  }

  shell = Solid.box([-50_000, -50_000, 0], [50_000, 50_000, 300_000])
  time_plan("crossed floors", Property([shell]), flats)
}

// Each flat goes all round the one before, so no plane parts many of them.
fn time_rings() {
  flats = List.filled_by(10_000, at => {
    (inner, outer) = (at + 1, at + 2)
    hole = Property([turned.box([-inner, -inner, 0], [inner, inner, 1])])
    Property([turned.box([-outer, -outer, 0], [outer, outer, 1])]).difference(hole)
  })

  time_plan("rings", Property([turned.box([-10_001, -10_001, 0], [10_001, 10_001, 1])]), flats)
}

fn time_plan(name: Literal, building: Property, take flats: List<Property>) {
  var rng = random.new(1)
  rng.shuffle(edit flats)

  report = timed("{name}", () => building.check_plan(flats))
  (overlaps, overhangs) = (report.overlaps.size, report.overhangs.size)
  Console.print("{name}: gap {report.gap.volume()}, {overlaps} overlaps, {overhangs} overhangs")
}
