// Compares the package with its plain version, down to the order of every list and the planes that
// each corner is made of.

import random
import /bench/district
import /bench/numbers { signed }
import /solids { Contact, Corner, Face, Plane, Region, Relation, Solid, contacts }
import /tests/samples { Warp, cube, large_plane, small_plane }
import ./neighbors { contacts_in_batches }
import ./plain

// One solid in both versions.
data Twins { fast: Solid, slow: plain.Solid }

fn Twins.new(take fast: Solid, take slow: plain.Solid) -> Twins {
  expect fast.planes == slow.planes
  expect_corners(fast.corners, slow.corners)
  for index, face in fast.faces() { expect_face(face, slow.face(index)) }
  Twins { fast, slow }
}

fn twins_below(planes: [Plane]) -> Twins? {
  slow = plain.Solid(planes) catch reason {
    _ = Solid(planes) catch same {
      expect same == reason
      return none
    }

    panic("the planes should have been refused")
  }

  Twins(Solid(planes) catch _ { panic("the planes should make a solid") }, slow)
}

fn twin_boxes(low: [Int; 3], high: [Int; 3]) -> Twins {
  Twins(Solid.box(low, high), plain.Solid.box(low, high))
}

fn expect_corners(fast: [Corner], slow: [Corner]) {
  expect fast.map(corner => corner.planes) == slow.map(corner => corner.planes)
}

fn expect_face(fast: Face, slow: plain.Face) {
  expect fast.plane == slow.plane and fast.borders == slow.borders
  expect_corners(fast.corners, slow.corners)
}

fn Twins.cut(self, plane: Plane) -> List<Twins> {
  match (@fast.cut(plane), @slow.cut(plane)) {
    (:all_below, :all_below) | (:all_above, :all_above) => [self]
    (:split(pieces), :split(below, above)) => {
      expect_face(pieces.face, below.face(below.planes.size - 1))
      [Twins(pieces.below, below), Twins(pieces.above, above)]
    }
    else => panic("the cuts differ")
  }
}

// Cuts by all of the planes, both in one call and one at a time.
fn Twins.divided(self, planes: [Plane]) -> List<Twins> {
  var pieces: List<Twins> = [self]
  for plane in planes { pieces = pieces.flat_map(piece => piece.cut(plane)) }

  at_once = @fast.cut_all(planes)
  expect at_once.size == pieces.size
  List.filled_by(pieces.size, at => Twins(at_once[at], pieces[at].slow))
}

fn Twins.relation(self, other: Twins) -> Relation {
  shared: Region = @fast.intersection(other.fast)
  match (shared, @slow.intersection(other.slow)) {
    (:empty, :empty) => {}
    (:point(fast), :point(slow)) => expect_corners([fast], [slow])
    (:segment(fast), :segment(slow)) =>
      expect_corners([fast.start, fast.end], [slow.start, slow.end])
    (:face(fast), :face(slow)) => expect_face(fast, slow)
    (:solid(fast), :solid(slow)) => _ = Twins(fast, slow)
    else => panic("the intersections differ")
  }

  expect @fast.relation(other.fast) == shared.relation()
  shared.relation()
}

// Compares every pair both ways round, and the list of contacts.
fn expect_same_meetings(all: [Twins]) {
  var expected = List<Contact>()
  for first in 0..all.size {
    for second in first + 1..all.size {
      relation = all[first].relation(all[second])
      expect all[second].relation(all[first]) == relation
      if relation is not :apart { expected.push(Contact { first, second, relation }) }
    }
  }

  solids = all.map(twins => twins.fast)
  expect contacts(solids) == expected
  for size in [1, 7] { expect contacts_in_batches(solids, size) == expected }
}

test "the district's buildings, and proposals near them" {
  var rng = random.new(each(0..8))
  building = district.building(each(0, 1), edit rng)

  // Two floors, and all of the walls and slanted planes.
  dividers = building.dividers[4..6] + building.dividers[11..]
  var all = (try twins_below(building.shell)).divided(dividers)
  for _ in 0..4 {
    all.push(try twins_below(district.proposal([building], edit rng).space.planes))
  }

  expect_same_meetings(all)
}

test "a whole building from the district" {
  var rng = random.new(each(0..4))
  building = district.building(0, edit rng)
  expect (try twins_below(building.shell)).divided(building.dividers).size > 200
}

test "solids from random planes, or the reasons to refuse them" (seed: Int) {
  var rng = random.new(seed)
  warp = Warp(edit rng)
  small = List.filled_by(rng.below(12), _ => small_plane(edit rng))
  planes = small.map(plane => if plane.d < 0 { plane.flipped() } else { plane })
  _ = twins_below(planes)
  _ = twins_below(planes.map(plane => warp.apply(plane, edit rng)))
}

test "the pieces of planes that meet or just miss, at every width" (seed: Int) {
  var rng = random.new(seed)
  warp = Warp(edit rng)
  planes = List.filled_by(4, _ => warp.apply(small_plane(edit rng), edit rng))
  expect_same_meetings((try twins_below(warp.planes(cube(2), edit rng))).divided(planes))
}

// Each cut goes through just one piece, so neighbors share parts of faces and edges.
test "pieces that are each cut their own way, among boxes" (seed: Int) {
  var rng = random.new(seed), all: List<Twins> = [twin_boxes([-2; 3], [2; 3])]
  for _ in 0..12 {
    piece = all.swap_remove(rng.below(all.size))
    all.append(piece.cut(small_plane(edit rng)))
  }

  for _ in 0..4 {
    low = [signed(edit rng, 2), signed(edit rng, 2), signed(edit rng, 2)]
    all.push(twin_boxes(low, [low[0] + 1 + rng.below(2), low[1] + 1 + rng.below(2), low[2] + 1]))
  }

  expect_same_meetings(all)
}

// These share the boxes' own edges, which are stored in other ways than the ones that a cut adds.
test "the pieces of boxes that stand together, and are all cut the same way" (seed: Int) {
  var rng = random.new(seed)
  plane = small_plane(edit rng)
  boxes = List.filled_by(8, at => {
    low = [at % 2 * 2 - 2, at / 2 % 2 * 2 - 2, at / 4 * 2 - 2]
    twin_boxes(low, [low[0] + 2, low[1] + 2, low[2] + 2])
  })

  expect_same_meetings(boxes.flat_map(box => box.cut(plane)))
}

test "solids with many faces" (seed: Int) {
  var rng = random.new(seed), planes = copy cube(3).planes
  limit = [3, 1000, 1 << 40][rng.below(3)]
  for _ in 0..rng.below(40) {
    plane = large_plane(edit rng, limit)
    length = F64(plane.a).hypot(F64(plane.b)).hypot(F64(plane.c))
    c = if rng.chance(0.5) { plane.c } else { -plane.c }
    planes.push(Plane(plane.a, plane.b, c, try (3.0 * length).to_int()))
  }

  ball = try twins_below(planes)
  pieces = ball.divided(List.filled_by(3, _ => small_plane(edit rng)))
  expect_same_meetings(pieces + [ball, twin_boxes([0; 3], [4; 3])])
}

// Out there, a box's rounding can be far larger than the pieces, or than the gaps between them.
test "pieces that meet or just miss, far from the origin" (seed: Int) {
  var rng = random.new(seed)
  reach = [530_000_000, 1 << 44, 1 << 52, 1 << 55][rng.below(4)]
  (x, y, z) = (signed(edit rng, reach), signed(edit rng, reach), signed(edit rng, reach))
  planes = List.filled_by(4, _ => {
    (plane, scale) = (small_plane(edit rng), 1 + 2 * rng.below(3))
    d = scale * (plane.d + plane.a * x + plane.b * y + plane.c * z) + signed(edit rng, 1)
    Plane(scale * plane.a, scale * plane.b, scale * plane.c, d)
  })

  expect_same_meetings(twin_boxes([x - 2, y - 2, z - 2], [x + 2, y + 2, z + 2]).divided(planes))
}

test "enough planes that the parts are shared out among threads" (seed: Int) {
  var rng = random.new(seed)
  warp = Warp(edit rng)
  planes = List.filled_by(10, _ => warp.apply(small_plane(edit rng), edit rng))
  _ = (try twins_below(warp.planes(cube(2), edit rng))).divided(planes)
}
