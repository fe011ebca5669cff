import random
import solids { Plane, Property, Solid, Volume, max_coefficient }
import ./samples { cube, small_solid }
import ./sites { Site, box, l_shape, layouts }

test "an L is the same space however it's made" {
  notched = box([0, 0, 0], [8, 8, 3]).difference(box([4, 4, 0], [8, 8, 3]))
  expect l_shape().volume() == Volume(144)
  expect l_shape().is_same_space(notched) and notched.is_same_space(l_shape())
  expect not l_shape().is_same_space(box([0, 0, 0], [8, 8, 3]))
  expect not l_shape().is_same_space(box([0, 0, 0], [12, 4, 3]))
}

test "properties that only touch have nothing in common, and take nothing from each other" {
  notch = box([4, 4, 0], [8, 8, 3])
  expect l_shape().intersection(notch).is_empty()
  expect layouts(l_shape().difference(notch).parts) == layouts(l_shape().parts)
}

test "a tunnel takes its volume from a plot" {
  (plot, tunnel) = (box([0, 0, -30], [20, 20, 0]), box([-5, 8, -20], [25, 12, -16]))
  expect plot.difference(tunnel).volume() == Volume(11_680)
  expect plot.intersection(tunnel).volume() == Volume(320)
}

test "a property that's cut at sevenths joins up again" {
  whole = box([0, 0, 0], [12, 8, 6])
  halves = whole.cut(Plane(7, 1, 0, 45))
  expect "{halves.below.volume()} {halves.above.volume()}" == "1968/7 2064/7"

  joined = halves.below.union(halves.above)
  expect joined.is_same_space(whole) and joined.volume() == Volume(576)
}

test "a plane that misses or only touches a property leaves one side empty" {
  (plane, parts) = (Plane(0, 0, 1, each(3, 4)), layouts(l_shape().parts))
  (under, over) = (l_shape().cut(plane), l_shape().cut(plane.flipped()))
  expect layouts(under.below.parts) == parts and under.above.is_empty()
  expect layouts(over.above.parts) == parts and over.below.is_empty()
}

test "the largest box less itself is the empty property" {
  whole = Property([cube(max_coefficient)])
  nothing = whole.difference(whole)
  expect "{whole.volume()}" == "8" + "0".repeat(54)
  expect nothing.parts.size == 0 and nothing.volume() == Volume(0)
  expect nothing.is_same_space(Property([])) and not nothing.is_same_space(whole)
}

test "a property may be hollow" {
  shell = Property([cube(3)]).difference(Property([cube(1)]))
  expect shell.volume() == Volume(208)
  expect shell.union(Property([cube(1)])).is_same_space(Property([cube(3)]))
}

// Carving peels off up to 32 solids one at a time, and shares out any more than that.
test "a row of cubes takes its volume from a slab, and fills what it took" {
  (n, slab) = (each(32, 33), box([0, 0, 0], [70, 3, 3]))
  row = Property(List.filled_by(n, k => Solid.box([2 * k + 1, 1, 1], [2 * k + 2, 2, 2])))
  rest = slab.difference(row)
  expect rest.volume() == Volume(630 - n)
  expect slab.intersection(row).volume() == Volume(n)
  expect slab.check_plan([row, rest]).is_sound()
}

test "a part stays whole beside a solid that no face of either parts it from" {
  z = each(0, 1)
  ridge = Solid(cube(9).planes + [Plane(0, 1, 1, 0), Plane(0, -1, 1, 0)])
  keel = Solid(cube(9).planes + [Plane(1, 0, -1, -z), Plane(-1, 0, -1, -z)])
  expect layouts(Property([ridge, keel]).parts) == layouts([ridge, keel])
  expect layouts(Property([ridge]).difference(Property([keel])).parts) == layouts([ridge])
  expect Property([ridge]).intersection(Property([keel])).is_empty()
}

test "where solids overlap, the earlier one keeps the space" {
  slab = Solid.box([0, 0, 0], [9, 9, 1])
  expect layouts(Property([cube(2), slab]).parts[..1]) == layouts([cube(2)])
  expect layouts(l_shape().union(Property([slab])).parts[..2]) == layouts(l_shape().parts)
}

test "a solid that's repeated many times is kept once" {
  expect layouts(Property(List.filled(2000, cube(1))).parts) == layouts([cube(1)])
}

test "properties of every width are made and combined as the model says" (seed: Int) {
  var rng = random.new(seed)
  site = Site(edit rng)
  (some_solids, others) = (site.solids(5, edit rng), site.solids(5, edit rng))
  (first, second) = (Property(some_solids), Property(others))
  (in_first, in_second) = (site.space(some_solids), site.space(others))

  site.expect_space(first, cell => in_first[cell])
  site.expect_space(first.union(second), cell => in_first[cell] or in_second[cell])
  site.expect_space(first.difference(second), cell => in_first[cell] and not in_second[cell])
  site.expect_space(first.intersection(second), cell => in_first[cell] and in_second[cell])
  expect first.is_same_space(second) == (in_first == in_second)
  expect first.union(second).is_same_space(Property(others + some_solids))

  plane = site.cuts[rng.below(site.cuts.size)]
  halves = first.cut(plane)
  site.expect_space(halves.below, cell => in_first[cell] and site.sides[cell].has(plane))
  site.expect_space(halves.above, cell => in_first[cell] and not site.sides[cell].has(plane))
}

test "what's left and what's in common fill the first, and share no interior" (seed: Int) {
  var rng = random.new(seed)
  all = List.filled_by(6, _ => small_solid(edit rng))
  (first, second) = (Property(all[..3]), Property(all[3..]))
  (left, common) = (first.difference(second), first.intersection(second))
  expect left.volume().add(common.volume()) == first.volume()
  expect common.volume() == second.intersection(first).volume()
  for pieces in [left.parts + common.parts, left.parts + second.parts] {
    expect solids.contacts(pieces).all(contact => contact.relation is :touching)
  }
}

test "whatever isn't overlapped is kept as it was, in order" (seed: Int) {
  var rng = random.new(seed)
  all = List.filled_by(5, _ => small_solid(edit rng))
  (property, other) = (Property(all), small_solid(edit rng))
  expect layouts(Property(property.parts).parts) == layouts(property.parts)

  alone = all.filter(solid => all.count(next => solid.relation(next) is :overlapping) == 1)
  expect_among(alone, property)

  missed = property.parts.filter(part => part.relation(other) is not :overlapping)
  expect_among(missed, property.difference(Property([other])))
}

fn expect_among(solids: [Solid], property: Property) {
  wanted = layouts(solids)
  expect layouts(property.parts).filter(part => wanted.has(part)) == wanted
}
