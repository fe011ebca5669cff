import random { Rng }
import solids { Pieces, Plane, Solid, max_coefficient }
import ../bench/numbers { signed }
import ./checks { expect_face, expect_solid, spots, volume }
import ./model { Ratio }
import ./samples { Warp, cube, large_plane, small_plane }

// Cuts the solid, and compares the outcome with the model.
fn checked_cut(solid: Solid, plane: Plane) -> Pieces? {
  sides = model.corners(solid.planes).map(spot => spot.side(plane))
  cut = solid.cut(plane)
  expect (cut is :all_below) == not sides.has(:above)
  expect (cut is :all_above) == not sides.has(:below)
  expect (cut is :all_below) == solid.corners.all(corner => corner.side(plane) is not :above)
  expect (cut is :all_above) == solid.corners.all(corner => corner.side(plane) is not :below)
  :split(pieces) = cut else return none

  // Neither piece reaches across the plane into the other.
  expect pieces.below.corners.all(corner => corner.side(plane) is not :above)
  expect pieces.above.corners.all(corner => corner.side(plane) is not :below)

  expect_solid(pieces.below, solid.planes + [plane])
  expect_solid(pieces.above, solid.planes + [plane.flipped()])
  expect_face(pieces.face, model.corners(solid.planes + [plane, plane.flipped()]))
  expect pieces.face.plane == plane
  expect volume(pieces.below).add(volume(pieces.above)) == volume(solid)

  :face(shared) = pieces.below.intersection(pieces.above) else panic("the pieces must share a face")
  expect_face(shared, spots(pieces.face.corners))
  pieces
}

fn either(pieces: Pieces, edit rng: Rng) -> Solid {
  if rng.chance(0.5) { pieces.below } else { pieces.above }
}

test "a cut across a cube's diagonal makes a hexagon and two halves" {
  pieces = try checked_cut(cube(1), Plane(1, 1, 1, 0))
  expect pieces.face.corners.size == 6
  expect volume(pieces.below) == Ratio(4)
}

test "a cut through corners or edges adds no corners" {
  tip = try checked_cut(cube(1), Plane(1, 1, 1, 1))
  expect (tip.below.corners.size, tip.above.corners.size) == (7, 4)
  expect volume(tip.above) == Ratio(4, 3)

  wedges = try checked_cut(cube(1), Plane(1, 1, 0, 0))
  expect (wedges.below.corners.size, wedges.below.planes.size) == (6, 5)
}

test "a plane that misses, or touches a face, an edge or a corner, leaves the solid whole" {
  plane = each(Plane(1, 0, 0, 2), Plane(1, 0, 0, 1), Plane(1, 1, 0, 2), Plane(1, 1, 1, 3))
  expect cube(1).cut(plane) is :all_below
  expect cube(1).cut(plane.flipped()) is :all_above
}

test "the thinnest sliver is kept" {
  pieces = try checked_cut(cube(1), Plane(max_coefficient, 0, 0, max_coefficient - 1))
  expect volume(pieces.above) == Ratio(4, max_coefficient)
}

test "repeated cuts through corners and edges agree with the model" (seed: Int) {
  var rng = random.new(seed), solid = cube(2)
  for _ in 0..8 {
    if checked_cut(solid, small_plane(edit rng)) is some(pieces) {
      solid = either(pieces, edit rng)
    }
  }
}

test "repeated cuts that meet or just miss wide corners agree with the model" (seed: Int) {
  var rng = random.new(seed)
  warp = Warp(edit rng)
  var solid = Solid(warp.planes(cube(2), edit rng))
  for _ in 0..6 {
    plane = warp.apply(small_plane(edit rng), edit rng)
    if checked_cut(solid, plane) is some(pieces) { solid = either(pieces, edit rng) }
  }

  expect_solid(Solid(solid.planes), solid.planes)
}

test "repeated cuts by large planes agree with the model" (seed: Int) {
  var rng = random.new(seed), solid = cube(2)
  for _ in 0..5 {
    plane = large_plane(edit rng, max_coefficient >> (20 * rng.below(3)))
    if checked_cut(solid, plane) is some(pieces) { solid = either(pieces, edit rng) }
  }
}

test "a piece is still exact after ten thousand cuts at full width" {
  var rng = random.new(1), solid = cube(2)

  // Each plane is a little closer to the origin than the last one from its direction.
  directions = [[1, 1, 1], [1, -1, -1], [-1, 1, -1], [-1, -1, 1]]
  for step in 0..10_000 {
    normal = directions[step % 4].map(n => n * (max_coefficient - 1000) + signed(edit rng, 1000))
    plane = Plane(normal[0], normal[1], normal[2], max_coefficient - step * 1_000_000)
    :split(pieces) = solid.cut(plane) else panic("cut {step} missed")
    solid = pieces.below
  }

  expect solid.planes.size == 4
  expect_solid(solid, solid.planes)
}

test "many cuts return their pieces in order, and skip planes that repeat or miss" {
  floors = [0, -1, 0, 7, 1, 2].map(z => Plane(0, 0, 1, z))
  pieces = cube(2).cut_all(floors)
  expect pieces.size == 4
  for at, piece in pieces {
    expect_solid(piece, Solid.box([-2, -2, at - 2], [2, 2, at - 1]).planes)
  }

  expect cube(2).cut_all([]).map(piece => piece.planes) == [cube(2).planes]
}

test "the pieces of many cuts fill the solid, and no two overlap" (seed: Int) {
  var rng = random.new(seed)
  warp = Warp(edit rng)
  solid = Solid(warp.planes(cube(2), edit rng))
  planes = List.filled_by(5, _ => warp.apply(small_plane(edit rng), edit rng))
  pieces = solid.cut_all(planes)

  var total = Ratio(0)
  for at, piece in pieces {
    total = total.add(volume(piece))
    expect pieces[..at].all(other => piece.relation(other) is not :overlapping)
    expect solid.planes.all(plane => piece.cut(plane) is :all_below)
    expect planes.all(plane => piece.cut(plane) is not :split(_))
  }

  expect total == volume(solid)
}

// Its numbers of faces and corners, and its volume.
fn summary(solid: Solid) -> (Int, Int, Text) {
  (solid.faces().size, solid.corners.size, "{solid.volume()}")
}

// The prism is as large as a packed outline can be, and its lower piece has one face too many.
test "a prism of ten faces gets an eleventh in the same way from every kind of cut" {
  bevels = [Plane(-1, -1, 0, -2), Plane(1, -1, 0, 8), Plane(1, 1, 0, 18), Plane(-1, 1, 0, 8)]
  (prism, slope) = (Solid(Solid.box([0; 3], [10; 3]).planes + bevels), Plane(1, 0, 3, 38))
  expect summary(prism) == (10, 16, "920")

  lower: (Int, Int, Text) = (11, 16, "8236/9")
  upper: (Int, Int, Text) = (5, 6, "44/9")
  pieces = try checked_cut(prism, slope)
  expect summary(pieces.below) == lower and summary(pieces.above) == upper
  expect pieces.face.corners.size == 4
  expect prism.cut_all([slope]).map(piece => summary(piece)) == [lower, upper]
  expect summary(Solid(prism.planes + [slope])) == lower

  block = Solid(Solid.box([-1; 3], [11, 11, 20]).planes + [slope])
  :solid(common) = prism.intersection(block) else panic("they overlap")
  expect summary(common) == lower
}
