import ./tags { tag_of }

fn tag_at(x: Int) -> u16 { tag_of(Plane(1, 0, 0, x)) }

// Two planes across the x axis, a few apart at least, whose tags say that they're the same plane or
// each other's flip.
fn mistaken_planes(difference: u16) -> (Int, Int) {
  var seen = Map<u16, Int>()
  for x in 10..10_000 by 3 {
    if seen.get(tag_at(x) ^ difference) is some(earlier) { return (earlier, x) }
    seen[tag_at(x)] = x
  }

  panic("thousands of 16-bit tags should have a collision")
}

test "planes whose tags match by chance aren't taken for each other" {
  (near, far) = mistaken_planes(each(0, 1))
  (short, long) = (Solid.box([0, 0, 0], [near, 1, 1]), Solid.box([0, 0, 0], [far, 1, 1]))
  expect long.relation(short) is :overlapping
  expect long.relation(Solid.box([near, 0, 0], [far + 1, 1, 1])) is :overlapping

  // The face that they share is only as long as the shorter one.
  :face(shared) =
    long.intersection(Solid.box([0, 1, 0], [near, 2, 1])) else panic("they share a face")
  expect shared.corners.all(corner => corner.side(Plane(1, 0, 0, near)) is not :above)
}

test "a plane's tag may match a place that has no plane" {
  // An empty place looks like the same plane to the tag 0, and like its flip to the tag 1.
  tag = each(u16(0), 1)
  x = try List.filled_by(200_000, x => x + 2).first_where(x => tag_at(x) == tag)
  (long, short) = (Solid.box([0, 0, 0], [x, 1, 1]), Solid.box([0, 1, 0], [1, 2, 1]))
  for shared in [long.intersection(short), short.intersection(long)] {
    :face(face) = shared else panic("they share a face")
    expect face.corners.all(corner => corner.side(Plane(1, 0, 0, 1)) is not :above)
  }
}

// Every answer is the same without the shortcut, so no other test would notice that it wasn't used.
test "the planes alone settle how the rooms of a grid meet" {
  rooms =
    Solid.box([0; 3], [2; 3]).cut_all([Plane(1, 0, 0, 1), Plane(0, 1, 0, 1), Plane(0, 0, 1, 1)])
  other = each(1..8)
  shared = try rooms[0].abutment(rooms[other])
  faces = u8(other).count_ones()
  expect shared.faces.count_ones() == faces and shared.corners.count_ones() == 8 >> faces
}

test "the planes alone settle how a moved room meets one that was built in place" {
  moved = Solid.box([0; 3], [1; 3]).moved([50, 60, 70])
  shared = try moved.abutment(Solid.box([51, 60, 70], [52, 61, 71]))
  expect shared.faces.count_ones() == 1 and shared.corners.count_ones() == 4
}
