// Times the package on large inputs, and checks the counts that can be known in advance.

import random
import solids { Plane, Solid, max_coefficient }
import ./numbers { signed }
import ./timing { timed }

fn main() {
  time_tower()
  for limit in [1000, 1_000_000_000, max_coefficient] { time_slanted_cuts(limit) }
  timed("a million cuts of one solid", () => cut_repeatedly())
  time_many_faces()
}

// 50 by 50 rooms on each of 100 floors.
fn time_tower() {
  var planes = List<Plane>()
  for i in 1..50 {
    planes.extend([Plane(1, 0, 0, 4000 * i), Plane(0, 1, 0, 4000 * i)])
  }

  for i in 1..100 { planes.push(Plane(0, 0, 1, 3000 * i)) }
  tower = Solid.box([0, 0, 0], [200_000, 200_000, 300_000])

  (rooms, pairs) = time_division("tower", tower, planes)
  if rooms != 250_000 or pairs != (148 * 148 * 298 - rooms) / 2 { panic("wrong counts") }
}

fn time_slanted_cuts(limit: Int) {
  var rng = random.new(1)
  planes = List.filled_by(80, _ => {
    numbers = List.filled_by(4, _ => signed(edit rng, limit))
    Plane(numbers[0], numbers[1], numbers[2], numbers[3])
  })

  _ = time_division("coefficients up to {limit}", Solid.box([-9; 3], [9; 3]), planes)
}

// Returns the number of pieces, and the number of pairs that touch.
fn time_division(name: LogLine, solid: Solid, planes: [Plane]) -> (Int, Int) {
  pieces = timed("{name}, cuts", () => solid.cut_all(planes))
  contacts = timed("{name}, contacts", () => solids.contacts(pieces))
  if contacts.any(contact => contact.relation is :overlapping) { panic("pieces overlap") }
  Console.print("{name}: {pieces.size} pieces, {contacts.size} contacts")
  (pieces.size, contacts.size)
}

// Shaves each face of a tetrahedron in turn.
fn cut_repeatedly() {
  var rng = random.new(1), solid = Solid.box([-2; 3], [2; 3])
  directions = [(1, 1, 1), (1, -1, -1), (-1, 1, -1), (-1, -1, 1)]
  for step in 0..1_000_000 {
    (a, b, c) = directions[step % 4]
    plane = Plane(
      a * (max_coefficient - rng.below(1000)),
      b * (max_coefficient - rng.below(1000)),
      c * (max_coefficient - rng.below(1000)),
      max_coefficient - step * 1_000_000,
    )

    :split(pieces) = solid.cut(plane) else panic("cut {step} missed")
    solid = pieces.below
  }

  if solid.corners.size != 4 { panic("it should still be a tetrahedron") }
}

// A bowl, made of a lid and planes that each touch the paraboloid z = x^2 + y^2.
fn time_many_faces() {
  var planes: List<Plane> = [Plane(0, 0, 1, 10_000)]
  for x in -50..50 {
    for y in -50..50 { planes.push(Plane(2 * x, 2 * y, -1, x * x + y * y)) }
  }

  faces = timed("a solid and its {planes.size} faces", () => Solid(planes).faces())
  if faces.size != planes.size { panic("a face is missing") }
}
