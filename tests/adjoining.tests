import random
import solids { Corner, Face, Plane, Property, Relation, Solid, Volume, max_coefficient }
import ./checks { spots }
import ./model { Ratio }
import ./sites { Site, box, l_shape }

// The area of the faces that are on a plane across the x or y axis, if they're rectangles.
fn area_on(plane: Plane, faces: [Face]) -> F64 {
  faces.filter(face => face.plane == plane).sum(face => {
    (p, q) = (face.corners[0].approximate_position(), face.corners[2].approximate_position())
    (((p[0] - q[0]) + (p[1] - q[1])) * (p[2] - q[2])).abs()
  })
}

test "an L has two party walls with the box in its notch" {
  notch = box([4, 4, 0], [8, 8, 3])
  expect l_shape().relation(notch) is :touching

  (walls, planes) = (l_shape().party_walls(notch), [Plane(1, 0, 0, 4), Plane(0, 1, 0, 4)])
  expect walls.all(face => planes.has(face.plane) and face.corners.size == 4)
  expect planes.all(plane => area_on(plane, walls) == 12.0)
  expect planes.all(plane => area_on(plane.flipped(), notch.party_walls(l_shape())) == 12.0)
}

test "there's no party wall along an edge, at a point or across a gap" {
  (other, relation) = each(
    (box([8, 4, 0], [9, 5, 3]), Relation.touching),
    (box([8, 4, 3], [9, 5, 4]), Relation.touching),
    (box([5, 5, 0], [8, 8, 3]), Relation.apart),
  )

  expect l_shape().relation(other) == relation
  expect l_shape().party_walls(other).is_empty()
}

test "properties that share a face in one place and overlap in another have no party wall" {
  parts = [Solid.box([8, 0, 0], [9, 4, 3]), Solid.box([0, 7, 0], [1, 9, 3])]
  other = Property(each(parts[..], parts.reversed()))
  expect l_shape().relation(other) is :overlapping and other.relation(l_shape()) is :overlapping
  expect l_shape().party_walls(other).is_empty() and other.party_walls(l_shape()).is_empty()
}

test "a plot less a tunnel touches the tunnel, and stands apart from a pipe in it" {
  tunnel = box([-5, 8, -20], [25, 12, -16])
  plot = box([0, 0, -30], [20, 20, 0]).difference(tunnel)
  expect plot.relation(tunnel) is :touching
  expect plot.relation(box([-5, 9, -19], [25, 10, -18])) is :apart
}

test "a shell shares its inner faces with its core, and its plan lacks just that" {
  (whole, core) = (box([-3; 3], [3; 3]), box([-1; 3], [1; 3]))
  shell = whole.difference(core)
  expect shell.relation(core) is :touching

  // The core's normals are one unit long, so these are plain areas.
  walls = shell.party_walls(core)
  planes = core.parts[0].planes.map(plane => plane.flipped())
  expect walls.all(face => planes.has(face.plane))
  var area = Ratio(0)
  for plane in planes { area = area.add(area_facing(plane, walls)) }
  expect area == Ratio(24)

  expect shell.locate([0, 0, 0]) is :outside
  expect shell.locate([1, 1, 1]) is :boundary
  expect shell.locate([2, 1, 1]) is :inside

  report = whole.check_plan([shell])
  expect report.gap.volume() == Volume(8)
  expect report.overlaps.is_empty() and report.overhangs.is_empty()
}

test "the empty property stands apart from everything, even itself" {
  (nothing, other) = (Property([]), each(Property([]), l_shape()))
  expect nothing.relation(other) is :apart and other.relation(nothing) is :apart
  expect nothing.party_walls(other).is_empty() and other.party_walls(nothing).is_empty()
}

test "the thinnest gap or overlap between properties isn't taken for a party wall" {
  (nudge, relation) = each((-1, Relation.overlapping), (0, Relation.touching), (1, Relation.apart))
  (a, b, c) = (max_coefficient, max_coefficient - 1, 2 - max_coefficient)
  lower = l_shape().cut(Plane(a, b, c, 5)).below
  upper = l_shape().cut(Plane(a, b, c, 5 + nudge)).above
  expect lower.relation(upper) == relation
  expect lower.party_walls(upper).is_empty() == (relation is not :touching)
}

// The exact area of the faces that are on the plane and face its way, times its normal's length.
fn area_facing(plane: Plane, faces: [Face]) -> Ratio {
  var sum = Ratio(0)
  for face in faces.filter(face => face.corners.all(corner => corner.side(plane) is :on)) {
    ring = spots(face.corners)
    if not model.turns_left(plane, ring[0], ring[1], ring[2]) { continue }
    for at in 2..ring.size {
      sum = sum.add(model.scaled_area(plane, ring[0], ring[at - 1], ring[at]))
    }
  }

  sum
}

test "properties of every width meet and share walls as their cells do" (seed: Int) {
  var rng = random.new(seed)
  site = Site(edit rng)
  (first, rival) = (Property(site.solids(2, edit rng)), Property(site.solids(3, edit rng)))
  (in_first, in_rival) = (site.space(first.parts), site.space(rival.parts))
  is_shared = List.filled_by(site.cells.size, cell => in_first[cell] and in_rival[cell]).has(true)
  expect (first.relation(rival) is :overlapping) == is_shared

  second = rival.difference(first)
  var expected = List<Face>(), relation = Relation.apart
  for cell in site.property(at => in_first[at]).parts {
    for other in site.property(at => in_rival[at] and not in_first[at]).parts {
      shared = cell.intersection(other)
      if shared is not :empty { relation = :touching }
      if shared is :face(face) { expected.push(face) }
    }
  }

  expect first.relation(second) == relation and second.relation(first) == relation
  walls = first.party_walls(second)
  expect walls.all(face => first.parts.any(part => part.planes.has(face.plane)))
  for plane in site.cuts + site.block.planes {
    expect area_facing(plane, walls) == area_facing(plane, expected)
    expect area_facing(plane.flipped(), walls) == area_facing(plane.flipped(), expected)
  }
}

test "properties of many parts have every wall that their parts share" {
  var rng = random.new(each(0..4))
  site = Site.crowded(edit rng)
  (first, second) = (site.property(cell => cell % 2 == 0), site.property(cell => cell % 2 == 1))
  var expected = List<List<Corner>>()
  for part in first.parts {
    for other in second.parts {
      if part.intersection(other) is :face(face) { expected.push(face.corners) }
    }
  }

  expect first.relation(second) is :touching
  expect first.party_walls(second).map(face => face.corners) == expected
}
