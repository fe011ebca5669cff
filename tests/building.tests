import random
import solids { Plane, PlaneError, Solid, SolidError, max_coefficient }
import ./checks { expect_solid }
import ./model
import ./samples { cube, small_plane }

test "a box has the six planes and eight corners that it should" {
  box = Solid.box([1, 2, 3], [4, 6, 8])
  lows = [Plane(-1, 0, 0, -1), Plane(0, -1, 0, -2), Plane(0, 0, -1, -3)]
  highs = [Plane(1, 0, 0, 4), Plane(0, 1, 0, 6), Plane(0, 0, 1, 8)]
  expect box.corners.size == 8
  expect_solid(box, lows[..] + highs)
}

test "a box may reach the limit, but not pass it" {
  box = Solid.box([-max_coefficient; 3], [max_coefficient; 3])
  expect_solid(box, box.planes)
  expect Solid.box([0, 0, 0], [1, max_coefficient + 1, 1]) fails PlaneError.oversized
  expect Solid.box([Int.min_value(), 0, 0], [1, 1, 1]) fails PlaneError.oversized
}

test "a box that's flat or inside out is refused" {
  var high = [1, 1, 1]
  high[each(0..3)] = each(0, -1)
  expect Solid.box([0, 0, 0], high) fails SolidError.no_volume
}

test "four faces meet at a pyramid's one apex, and spare planes are left out" {
  slopes = [Plane(1, 0, 1, 1), Plane(-1, 0, 1, 1), Plane(0, 1, 1, 1), Plane(0, -1, 1, 1)]
  spare = [Plane(0, 0, 1, 1), Plane(0, 0, 1, 9), Plane(1, 0, 0, 1), Plane(2, 0, 2, 2)]
  planes = spare[..] + slopes + [Plane(0, 0, -1, 0)]
  pyramid = Solid(each(planes, planes.reversed()))
  expect (pyramid.planes.size, pyramid.corners.size) == (5, 5)
  expect_solid(pyramid, planes)
}

test "a cube is unbounded if any of its planes are missing" {
  (planes, kept) = (cube(1).planes, each(0..63))
  subset = [0, 1, 2, 3, 4, 5].filter(i => ((kept >> i) & 1) == 1).map(i => planes[i])
  expect Solid(subset) fails SolidError.unbounded
}

test "planes that leave nothing, or something flat, are refused whether or not it's bounded" {
  squeeze = [Plane(1, 1, 0, 0), Plane(-1, -1, 0, each(0, -1))]
  expect Solid(squeeze) fails SolidError.no_volume
  expect Solid(cube(1).planes + squeeze) fails SolidError.no_volume
}

test "a solid's corners may be far beyond any coefficient" {
  n = max_coefficient
  sides = [Plane(-1, 0, 0, 0), Plane(2 - n, n - 1, 0, n), Plane(n - 1, -n, 0, n)]
  planes = sides[..] + cube(1).planes[4..]
  needle = Solid(planes)
  expect_solid(needle, planes)
  expect needle.cut(Plane(1, 0, 0, n)) is :split(_)
}

test "solids from random planes agree with the model" (seed: Int) {
  var rng = random.new(seed)
  for _ in 0..4 {
    small = List.filled_by(4 + rng.below(7), _ => small_plane(edit rng))
    planes = small.map(plane => if plane.d < -1 { plane.flipped() } else { plane })

    // No corner of planes this small is as far out as the fence.
    fence = cube(1000).planes
    corners = model.corners(planes + fence)
    if model.dimension(planes, corners) < 3 {
      expect Solid(planes) fails SolidError.no_volume
    } else if corners.any(spot => fence.any(plane => spot.side(plane) is :on)) {
      expect Solid(planes) fails SolidError.unbounded
    } else {
      expect_solid(Solid(planes), planes)
    }
  }
}
