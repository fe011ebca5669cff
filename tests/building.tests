import solids { Plane, PlaneError, Solid, SolidError, max_coefficient }
import ./checks { expect_solid }

test "a box has the six planes and eight corners that it should" {
  box = Solid.box([1, 2, 3], [4, 6, 8])
  lows = [Plane(-1, 0, 0, -1), Plane(0, -1, 0, -2), Plane(0, 0, -1, -3)]
  highs = [Plane(1, 0, 0, 4), Plane(0, 1, 0, 6), Plane(0, 0, 1, 8)]
  expect box.corners.size == 8
  expect_solid(box, lows[..] + highs)
}

test "a box may reach the limit, but not pass it" {
  box = Solid.box([-max_coefficient; 3], [max_coefficient; 3])
  expect_solid(box, box.planes)
  expect Solid.box([0, 0, 0], [1, max_coefficient + 1, 1]) fails PlaneError.oversized
  expect Solid.box([Int.min_value(), 0, 0], [1, 1, 1]) fails PlaneError.oversized
}

test "a box that's flat or inside out is refused" {
  var high = [1, 1, 1]
  high[each(0..3)] = each(0, -1)
  expect Solid.box([0, 0, 0], high) fails SolidError.no_volume
}
