import random
import solids { Plane, Point, Solid, max_coefficient }
import ./checks { expect_face, expect_solid, solid_if_any, spots }
import ./model
import ./samples { Warp, cube, small_solid }

// Compares the intersection with the model, both ways round, and returns its dimension.
fn shared_dimension(first: Solid, second: Solid) -> Int {
  planes = first.planes + second.planes
  corners = model.corners(planes)
  dimension = model.dimension(planes, corners)
  for (one, other) in [(first, second), (second, first)] {
    expect (one.relation(other) is :apart) == (dimension == -1)
    expect (one.relation(other) is :overlapping) == (dimension == 3)
    match one.intersection(other) {
      :empty => expect dimension == -1
      :point(corner) => expect model.are_same(spots([corner]), corners)
      :segment(segment) => expect model.are_same(spots([segment.start, segment.end]), corners)
      :face(face) => {
        expect_face(face, corners)
        expect one.planes.has(face.plane)
      }
      :solid(solid) => expect_solid(solid, planes)
    }
  }

  dimension
}

fn tetrahedron(points: [Point; 4]) -> Solid {
  Solid(List.filled_by(4, at => {
    plane = Plane.through(points[(at + 1) % 4], points[(at + 2) % 4], points[(at + 3) % 4])
    [x, y, z] = points[at]
    if plane.a * x + plane.b * y + plane.c * z < plane.d { plane } else { plane.flipped() }
  }))
}

test "boxes meet as their intervals do" {
  (x, y, z) = (each(0..4), each(-3..1), each(0..4))
  gaps = [x, -y, z]
  expected = if gaps.has(3) { -1 } else { 3 - gaps.count(gap => gap == 2) }
  moved = Solid.box([x - 1, y - 1, z - 1], [x + 1, y + 1, z + 1])
  expect shared_dimension(cube(1), moved) == expected
}

test "solids overlap if one holds the other, or they cross with no corner inside" {
  expect shared_dimension(cube(1), cube(5)) == 3
  expect shared_dimension(Solid.box([-9, -1, -1], [9, 1, 1]), cube(2)) == 3
}

test "the thinnest gap or overlap isn't taken for touching" {
  (nudge, expected) = each((-1, 3), (0, 2), (1, -1))
  (a, b, c) = (max_coefficient, max_coefficient - 1, 2 - max_coefficient)
  lower = Solid(cube(9).planes + [Plane(a, b, c, 5)])
  upper = Solid(cube(9).planes + [Plane(a, b, c, 5 + nudge).flipped()])
  expect shared_dimension(lower, upper) == expected
}

test "ridges that cross are told apart, though no face separates them" {
  (z, expected) = each((-1, 3), (0, 0), (1, -1))
  lower = tetrahedron([[-9, 0, 0], [9, 0, 0], [0, -9, -9], [0, 9, -9]])
  upper = tetrahedron([[0, -9, z], [0, 9, z], [-9, 0, 9], [9, 0, 9]])
  expect shared_dimension(lower, upper) == expected
}

test "ridges along one line share a segment, a point or nothing" {
  (x, expected) = each((-19, -1), (-18, 0), (-5, 1), (0, 1), (5, 1), (18, 0), (19, -1))
  lower = tetrahedron([[-9, 0, 0], [9, 0, 0], [30, -9, -9], [-30, 9, -9]])
  upper = tetrahedron([[x - 9, 0, 0], [x + 9, 0, 0], [-40, -1, 9], [40, 1, 9]])
  expect shared_dimension(lower, upper) == expected
}

test "random solids of every width meet as the model says" (seed: Int) {
  var rng = random.new(seed)
  (first, second) = (small_solid(edit rng), small_solid(edit rng))
  _ = shared_dimension(first, second)

  warp = Warp(edit rng)
  warped = [first, second].filter_map(solid => solid_if_any(warp.planes(solid, edit rng)))
  if warped is [one, other] { _ = shared_dimension(one, other) }
}

test "tetrahedra on a small lattice meet in every way, and as the model says" {
  var rng = random.new(1), found = List<Solid>(), counts = [0; 5]
  while found.size < 40 {
    points = List.filled_by(4, _ => [rng.below(3), rng.below(3), rng.below(3)])

    // Four points that are in one plane make no solid.
    solid = tetrahedron([points[0], points[1], points[2], points[3]]) catch _ { continue }
    for other in found { counts[shared_dimension(solid, other) + 1] += 1 }
    found.push(solid)
  }

  expect counts.all(count => count >= 5)
}
