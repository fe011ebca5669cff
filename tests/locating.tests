import random
import solids { Corner, Place, Plane, PlaneError, Property, Solid, max_coefficient }
import ./checks { spots }
import ./samples { cube }
import ./sites { Site, box, l_shape }

expect Property([]).locate([0, 0, 0]) is :outside

test "the seams of an L are inside it, but its inner corner isn't" {
  expect l_shape().locate([4, 2, 1]) is :inside and l_shape().locate([2, 4, 1]) is :inside
  expect l_shape().locate([4, 4, 1]) is :boundary and l_shape().locate([2, 2, 3]) is :boundary
  expect l_shape().locate([6, 6, 1]) is :outside
}

test "a point in a tunnel is outside the plot" {
  plot = box([0, 0, -30], [20, 20, 0]).difference(box([-5, 8, -20], [25, 12, -16]))
  expect plot.locate([10, 10, -18]) is :outside
}

test "a point on a cut is on the boundary of each half, and inside them when they're joined" {
  halves = box([0, 0, 0], [12, 8, 6]).cut(Plane(7, 1, 0, 45))
  expect halves.below.locate([6, 3, 2]) is :boundary and halves.above.locate([6, 3, 2]) is :boundary
  expect halves.below.union(halves.above).locate([6, 3, 2]) is :inside
}

test "it takes all eight cubes to surround a point" {
  var cubes = List.filled_by(8, at => {
    (x, y, z) = (at % 2, at / 2 % 2, at / 4)
    Solid.box([x, y, z], [x + 1, y + 1, z + 1])
  })

  expect Property(cubes).locate([1, 1, 1]) is :inside
  _ = cubes.remove(each(0..8))
  expect Property(cubes).locate([1, 1, 1]) is :boundary
}

test "the thinnest missing wedge puts a point on the boundary, but a gap beside it doesn't" {
  (n, whole) = (max_coefficient, Property([cube(1)]))
  below = whole.cut(Plane(n, n - 1, 0, 0)).below
  expect below.union(whole.cut(Plane(n - 1, n - 2, 0, 0)).above).locate([0, 0, 0]) is :boundary

  parted = whole.cut(Plane(n, 0, 0, 1)).below.union(whole.cut(Plane(n - 1, 0, 0, 1)).above)
  expect parted.locate([0, 0, 0]) is :inside
}

test "a point may reach the limit, but not pass it" {
  var point = [0, 0, 0]
  (axis, sign, whole) = (each(0..3), each(1, -1), Property([cube(max_coefficient)]))
  point[axis] = sign * max_coefficient
  expect whole.locate(point) is :boundary

  point[axis] += sign
  expect whole.locate(point) fails PlaneError.oversized
  expect Property([]).locate(point) fails PlaneError.oversized
}

test "a corner may be far beyond any coefficient" {
  n = max_coefficient
  sides = [Plane(-1, 0, 0, 0), Plane(2 - n, n - 1, 0, n), Plane(n - 1, -n, 0, n)]
  needle = Property(Solid(sides[..] + cube(1).planes[4..]).cut_all([Plane(0, 0, 1, 0)]))
  tip = Corner.of(sides[1], sides[2], Plane(0, 0, 1, 0)) else panic("they meet")
  within = Corner.of(Plane(2 - n, n - 1, 0, n - 1), Plane(n - 1, -n, 0, n - 1), Plane(0, 0, 1, 0))
  expect tip.approximate_position()[0] > 1e35
  expect needle.locate_corner(tip) is :boundary
  expect needle.locate_corner(within else panic("they meet")) is :inside
}

test "a corner of any width is inside just if all the cells around it are" (seed: Int) {
  var rng = random.new(seed)
  site = Site(edit rng)
  solids = site.solids(12, edit rng)
  (property, space) = (Property(solids), site.space(solids))
  for _ in 0..12 {
    corners = site.cells[rng.below(site.cells.size)].corners
    corner = corners[rng.below(corners.size)]
    spot = spots([corner])[0]

    var around = List<Bool>()
    for at, cell in site.cells {
      if cell.planes.all(plane => spot.side(plane) is not :above) { around.push(space[at]) }
    }

    if site.block.planes.any(plane => spot.side(plane) is :on) { around.push(false) }
    expected: Place = if not around.has(true) {
      :outside
    } else if around.has(false) {
      :boundary
    } else {
      :inside
    }

    expect property.locate_corner(corner) == expected
  }
}
