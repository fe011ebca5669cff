import big { Integer }
import random { Rng }
import solids { Corner, Offset, Plane, Property, Solid, Volume, max_coefficient }
import ../bench/numbers { signed }
import ./checks { expect_solid, solid_if_any, spots }
import ./samples { Warp, cube, large_plane, small_plane, small_solid }
import ./sites { Site, box, building, l_shape, layouts }

// From a site's own origin to the national grid.
const grid: Offset = [530_000_000, 180_000_000, 0]

fn flat() -> Solid { Solid.box([0, 0, 0], [6000, 8000, 3000]) }

fn opposite(offset: Offset) -> Offset { [-offset[0], -offset[1], -offset[2]] }

// Solids near the origin that often touch or overlap, with coefficients of any width.
fn some_solids(count: Int, edit rng: Rng) -> List<Solid> {
  small = List.filled_by(count, _ => small_solid(edit rng))
  if rng.below(2) == 0 { return small }

  warp = Warp(edit rng)
  small.map(solid => solid_if_any(warp.planes(solid, edit rng)) else solid)
}

// An offset of any size that the planes have room for. Half of them are near the largest.
fn offset_for(planes: [Plane], edit rng: Rng) -> Offset {
  var reach = max_coefficient
  for plane in planes {
    weight = plane.a.abs() + plane.b.abs() + plane.c.abs()
    reach = min(reach, (max_coefficient - plane.d.abs()) / weight)
  }

  if rng.below(2) == 0 { reach >>= rng.below(60) }
  [signed(edit rng, reach), signed(edit rng, reach), signed(edit rng, reach)]
}

fn expect_moved_corners(moved: [Corner], corners: [Corner], offset: Offset) {
  expect moved.size == corners.size
  expected = spots(corners).map(spot => spot.moved(offset))
  for at, spot in spots(moved) { expect spot.is_at(expected[at]) }
}

// Expects the solid's planes, corners and faces, each moved and in the same order.
fn expect_moved(moved: Solid, solid: Solid, offset: Offset) {
  expect moved.planes == solid.planes.map(plane => plane.moved(offset))
  expect_moved_corners(moved.corners, solid.corners, offset)
  for at, face in solid.faces() {
    expect moved.face(at).borders == face.borders.map(border => border.moved(offset))
    expect_moved_corners(moved.face(at).corners, face.corners, offset)
  }

  expect moved.volume() == solid.volume()
  expect moved.moved(opposite(offset)).planes == solid.planes
}

test "a moved plane keeps its normal" {
  expect Plane(7, 1, 0, 45).moved([10, -20, 5]) == Plane(7, 1, 0, 95)
  expect Plane(0, 0, -2, 6).moved([3, 4, 5]) == Plane(0, 0, -2, -4)
  expect Plane(2, 4, 6, 8).moved([0, 0, 0]) == Plane(2, 4, 6, 8)
}

test "a plane may be moved to the limit, but not past it" {
  (n, sign) = (max_coefficient, each(1, -1))
  expect Plane(1, 0, 0, -sign * n).moved([2 * sign * n, 0, 0]) == Plane(1, 0, 0, sign * n)
  expect Plane(1, 0, 0, -sign * n).moved([2 * sign * n + sign, 0, 0]) fails :oversized

  // It isn't reduced to make it fit.
  expect Plane(2, 0, 0, 0).moved([sign * n, 0, 0]) fails :oversized
}

test "any offset along a plane leaves it where it is, and none wraps round" {
  (n, far) = (max_coefficient, each(Int.min_value(), Int.max_value(), 1 << 46))
  expect Plane(n, -n, 0, 5).moved([far; 3]) == Plane(n, -n, 0, 5)
  expect Plane(n, n, n, n).moved([far; 3]) fails :oversized
}

test "a plane of any width is moved exactly, and back, or else is oversized" (seed: Int) {
  var rng = random.new(seed)
  plane = large_plane(edit rng, 10.pow(rng.below(19)))
  reach = 10.pow(rng.below(19))
  offset = [signed(edit rng, reach), signed(edit rng, reach), signed(edit rng, reach)]

  var sum = Integer.from_int(plane.d)
  for axis, coefficient in [plane.a, plane.b, plane.c] {
    sum = sum.add(Integer.from_int(coefficient).mul_int(offset[axis]))
  }

  if sum.to_int() is some(d) and -max_coefficient <= d <= max_coefficient {
    expect plane.moved(offset) == Plane(plane.a, plane.b, plane.c, d)
    expect plane.moved(offset).moved(opposite(offset)) == plane
  } else {
    expect plane.moved(offset) fails :oversized
  }
}

test "a flat touches its copy on the next floor, and no copy that's a unit higher or lower" {
  expect flat().relation(flat().moved([0, 0, 3000])) is :touching
  expect flat().relation(flat().moved([0, 0, 3001])) is :apart
  expect flat().relation(flat().moved([0, 0, 2999])) is :overlapping

  :solid(common) = flat().intersection(flat().moved([0, 0, 2999])) else panic("they overlap")
  expect common.volume() == Volume(48_000_000)
}

test "the pieces of a cut keep their volumes and their shared face on the grid" {
  whole = Solid.box([0, 0, 0], [12, 8, 6])
  :split(pieces) = whole.cut(Plane(7, 1, 0, 45)) else panic("the plane goes through it")
  (below, above) = (pieces.below.moved(grid), pieces.above.moved(grid))
  expect (below.volume(), above.volume()) == (Volume(1968, 7), Volume(2064, 7))

  :face(shared) = below.intersection(above) else panic("they share a face")
  expect shared.corners.size == 4 and shared.plane == Plane(7, 1, 0, 3_890_000_045)
  expect below.relation(whole) is :apart and above.relation(whole) is :apart
}

test "a solid may be moved from one limit to the other, but not past it" {
  n = max_coefficient
  start = Solid.box([-n; 3], [1 - n; 3])
  expect start.moved([2 * n - 1; 3]) == Solid.box([n - 1; 3], [n; 3])

  var offset = [0; 3]
  offset[each(0..3)] = each(-1, 2 * n, Int.min_value(), Int.max_value())
  expect start.moved(offset) fails :oversized
}

test "a steep plane that has since been cut away doesn't keep a solid off the grid" {
  // All of these go through (2, 0, 4), so up to four faces meet there.
  steep = Plane(1_000_000_000_000, 1, 0, 2_000_000_000_000)
  var solid = Solid.box([0, 0, 0], [4, 4, 4])
  for plane in [steep, Plane(1, 1, 0, 2), Plane(1, 2, 1, 6)][..each(2, 3)] {
    :split(pieces) = solid.cut(plane) else panic("each takes something away")
    solid = pieces.below
  }

  expect not solid.planes.has(steep) and solid.corners.any(corner => corner.planes.has(steep))
  expect steep.moved(grid) fails :oversized

  moved = solid.moved(grid)
  expect_moved(moved, solid, grid)
  expect_solid(moved, moved.planes)
  expect layouts([solid.moved([0; 3])]) == layouts([solid])
}

test "a solid of any width keeps its shape, and comes back as it was" (seed: Int) {
  var rng = random.new(seed)
  solid = some_solids(1, edit rng)[0]
  offset = offset_for(solid.planes + solid.corners.flat_map(corner => corner.planes), edit rng)
  moved = solid.moved(offset)
  expect_moved(moved, solid, offset)
  expect_solid(moved, moved.planes)
  expect layouts([moved.moved(opposite(offset)), solid.moved([0; 3])]) == layouts([solid, solid])
}

test "a solid goes as far as its own planes do, whichever others it was cut by" (seed: Int) {
  var rng = random.new(seed), solid = cube(1)
  for _ in 0..8 {
    if solid.cut(small_plane(edit rng)) is :split(pieces) { solid = pieces.below }
  }

  offset = [0, 0, max_coefficient - 3]
  if solid.planes.any(plane => plane.c.abs() > 1) {
    expect solid.moved(offset) fails :oversized
  } else {
    expect_moved(solid.moved(offset), solid, offset)
  }
}

test "a moved solid with few faces or many is cut as the original is" {
  var solid = cube(200)
  for x in 0..each(0, 4, 5, 12) {
    :split(pieces) = solid.cut(Plane(2 * x, -1, 0, x * x)) else panic("each adds a face")
    solid = pieces.below
  }

  expect_moved(solid.moved(grid), solid, grid)

  planes = [Plane(1, 1, 3, 50), Plane(1, 0, 0, 2)]
  found = solid.moved(grid).cut_all(planes.map(plane => plane.moved(grid)))
  expect layouts(found) == layouts(solid.cut_all(planes).map(piece => piece.moved(grid)))
}

test "solids that are moved together meet as they did" (seed: Int) {
  var rng = random.new(seed)
  all = some_solids(6, edit rng)
  offset = offset_for(all.flat_map(solid => solid.planes), edit rng)
  moved = all.map(solid => solid.moved(offset))
  expect solids.contacts(moved) == solids.contacts(all)

  // A solid that was loaded from the moved planes has never been moved itself.
  loaded = Solid(moved[0].planes)
  for at, solid in all { expect moved[at].relation(loaded) == solid.relation(all[0]) }
}

fn planes_of(property: Property) -> List<List<Plane>> { property.parts.map(part => part.planes) }

test "a moved L is the same space as one that's built there, and comes back as it was" {
  moved = l_shape().moved([100, 200, -3])
  built = box([100, 200, -3], [108, 204, 0]).union(box([100, 200, -3], [104, 208, 0]))
  expect moved.volume() == Volume(144) and moved.is_same_space(built)
  expect moved.locate([104, 202, -2]) is :inside
  expect moved.locate([104, 204, -2]) is :boundary
  expect moved.locate([4, 2, 1]) is :outside
  expect planes_of(moved.moved([-100, -200, 3])) == planes_of(l_shape())
}

test "a plot only meets the tunnel once it's on the grid" {
  plot = box([0, 0, -30_000], [20_000, 20_000, 0])
  tunnel = box([529_995_000, 180_008_000, -20_000], [530_025_000, 180_012_000, -16_000])
  expect plot.moved(grid).intersection(tunnel).volume() == Volume(320_000_000_000)
  expect plot.moved(grid).difference(tunnel).volume() == Volume(11_680_000_000_000)
  expect plot.relation(tunnel) is :apart
}

fn four_flats(last: Offset) -> List<Property> {
  [[0, 0, 0], [6000, 0, 0], [0, 0, 3000], last].map(offset => Property([flat()]).moved(offset))
}

test "four copies of a flat make a sound plan, on the site or on the grid" {
  flats = four_flats([6000, 0, 3000])
  expect building().check_plan(flats).is_sound()
  expect building().moved(grid).check_plan(flats.map(copied => copied.moved(grid))).is_sound()
}

test "a copy that's moved a unit too far leaves a gap and an overhang" {
  report = building().check_plan(four_flats([6001, 0, 3000]))
  expect report.gap.volume() == Volume(24_000_000) and report.overlaps.is_empty()
  expect report.overhangs.map(overhang => (overhang.index, overhang.space.volume()))
    == [(3, Volume(24_000_000))]
}

test "the empty property stays empty, however far it's moved" {
  moved = Property([]).moved(each(grid, [Int.max_value(); 3]))
  expect moved.is_empty() and moved.parts.size == 0
}

test "a box that's been cut and joined again is refused a move if its seam is" {
  site = box([0, 0, -30_000], [200_000, 150_000, 30_000])
  expect site.moved(grid).volume() == site.volume()

  halves = site.cut(Plane.through([0, 0, 0], [200_003, 11, 27_001], [7, 150_001, 12]))
  joined = halves.below.union(halves.above)
  expect joined.is_same_space(site)
  expect halves.below.moved(grid) fails :oversized
  expect joined.moved(grid) fails :oversized
}

test "a property is refused if just one of its parts would be oversized" {
  expect l_shape().moved([max_coefficient - 8, 0, 0]).volume() == Volume(144)
  expect l_shape().moved([max_coefficient - 7, 0, 0]) fails :oversized
  expect l_shape().moved([0, max_coefficient - 7, 0]) fails :oversized
}

test "a moved property has its parts in order, and can be saved and loaded" (seed: Int) {
  var rng = random.new(seed)
  site = Site(edit rng)
  property = Property(site.solids(3, edit rng))
  offset = offset_for(site.block.planes + site.cuts, edit rng)
  moved = property.moved(offset)
  expect layouts(moved.parts) == layouts(property.parts.map(part => part.moved(offset)))

  loaded = Property(planes_of(moved).map(planes => Solid(planes)))
  expect loaded.parts.size == moved.parts.size and loaded.is_same_space(moved)
}

test "a plan that's moved whole gets the same report, sound or not" (seed: Int) {
  var rng = random.new(seed)
  site = Site(edit rng)
  owners = site.cells.map(_ => rng.below(3))
  var plan = List.filled_by(3, owner => site.property(cell => owners[cell] == owner))
  var whole = Property([site.block])
  if rng.below(2) == 0 { plan[0] = Property(site.solids(2, edit rng)) }
  if rng.below(4) == 0 { whole = Property(site.solids(2, edit rng)) }

  offset = offset_for(site.block.planes + site.cuts, edit rng)
  moved = plan.map(property => property.moved(offset))
  expect moved[0].relation(moved[1]) == plan[0].relation(plan[1])

  (before, after) = (whole.check_plan(plan), whole.moved(offset).check_plan(moved))
  expect after.is_sound() == before.is_sound()
  expect after.gap.is_same_space(before.gap.moved(offset))
  expect after.overlaps.map(overlap => (overlap.first, overlap.second, overlap.space.volume()))
    == before.overlaps.map(overlap => (overlap.first, overlap.second, overlap.space.volume()))
  expect after.overhangs.map(overhang => (overhang.index, overhang.space.volume()))
    == before.overhangs.map(overhang => (overhang.index, overhang.space.volume()))
}
