import big { Integer }
import random
import solids { Plane, Property, Volume, max_coefficient }
import ./samples { cube }
import ./sites { Site, box, building, l_shape }

fn balcony() -> Property { box([12_000, 0, 3000], [13_000, 2000, 6000]) }

fn flats(east_from: Int, upper_from: Int) -> List<Property> {
  [
    box([0, 0, 0], [6000, 8000, 3000]),
    box([east_from, 0, 0], [12_000, 8000, 3000]),
    box([0, 0, upper_from], [12_000, 8000, 6000]).union(balcony()),
  ]
}

test "a plan's gap, overlaps and overhang are all reported" {
  report = building().check_plan(flats(6001, 2999))
  expect not report.is_sound()
  expect report.gap.volume() == Volume(23_992_000)
  expect report.overlaps.map(overlap => (overlap.first, overlap.second, overlap.space.volume()))
    == [(0, 2, Volume(48_000_000)), (1, 2, Volume(47_992_000))]
  expect report.overhangs.map(overhang => (overhang.index, overhang.space.volume()))
    == [(2, Volume(6_000_000_000))]
}

test "a plan is sound once all three are mended, and not before" {
  (east_from, upper_from, has_balcony) = (each(6000, 6001), each(3000, 2999), each(true, false))
  whole = if has_balcony { building().union(balcony()) } else { building() }
  expect whole.check_plan(flats(east_from, upper_from)).is_sound()
    == (east_from == 6000 and upper_from == 3000 and has_balcony)
}

test "the thinnest gap or overlap is reported, with its exact volume" {
  (n, whole, is_gap) = (max_coefficient, box([0, 0, 0], [1, 1, 1]), each(true, false))
  (near, far) = (whole.cut(Plane(n, 0, 0, 1)), whole.cut(Plane(n - 1, 0, 0, 1)))
  report = whole.check_plan(if is_gap { [near.below, far.above] } else { [far.below, near.above] })
  expect not report.is_sound() and report.overhangs.is_empty()
  expect report.gap.is_empty() != is_gap and report.overlaps.size == Int(not is_gap)

  volume = if is_gap { report.gap.volume() } else { report.overlaps[0].space.volume() }
  expect volume.numerator == Integer.from_int(1)
  expect volume.denominator == Integer.from_int(n).mul_int(n - 1)
}

test "a gap and an overlap of the same volume don't cancel out" {
  report = box([0, 0, 0], [4, 1, 1]).check_plan([0, 1].map(x => box([x, 0, 0], [x + 2, 1, 1])))
  expect not report.is_sound()
  expect report.gap.is_same_space(box([3, 0, 0], [4, 1, 1]))
}

test "with no properties, all of the building is the gap" {
  whole = Property([cube(max_coefficient)])
  report = whole.check_plan([])
  expect report.gap.is_same_space(whole) and not report.is_sound()
  expect Property([]).check_plan([]).is_sound()
}

test "properties overlap outside the building too, and empty ones keep their places" {
  report = Property([]).check_plan([Property([]), l_shape(), Property([]), l_shape()])
  expect report.overlaps.map(overlap => (overlap.first, overlap.second)) == [(1, 3)]
  expect report.overlaps[0].space.is_same_space(l_shape())
  expect report.overhangs.map(overhang => overhang.index) == [1, 3]
  expect l_shape().check_plan([Property([]), l_shape(), Property([])]).is_sound()
}

// Expects the report's gap, overlaps and overhangs to have just the cells that they should, and
// returns whether it's sound.
fn is_sound_by_model(site: Site, whole: Property, plan: [Property]) -> Bool {
  (report, in_whole) = (whole.check_plan(plan), site.space(whole.parts))
  spaces = plan.map(property => site.space(property.parts))
  cells = List.filled_by(site.cells.size, cell => cell)
  site.expect_space(report.gap, cell => in_whole[cell] and not spaces.any(space => space[cell]))

  var pairs = List<(Size, Size)>(), outliers = List<Size>()
  for first, space in spaces {
    if cells.any(cell => space[cell] and not in_whole[cell]) { outliers.push(first) }
    for second in first + 1..spaces.size {
      if cells.any(cell => space[cell] and spaces[second][cell]) { pairs.push((first, second)) }
    }
  }

  expect report.overlaps.map(overlap => (overlap.first, overlap.second)) == pairs
  for overlap in report.overlaps {
    (first, second) = (spaces[overlap.first], spaces[overlap.second])
    site.expect_space(overlap.space, cell => first[cell] and second[cell])
  }

  expect report.overhangs.map(overhang => overhang.index) == outliers
  for overhang in report.overhangs {
    site.expect_space(overhang.space, cell => spaces[overhang.index][cell] and not in_whole[cell])
  }

  expect report.is_sound()
    == cells.all(cell => spaces.count(space => space[cell]) == Int(in_whole[cell]))
  report.is_sound()
}

test "plans of every width get the report that the model does" (seed: Int) {
  var rng = random.new(seed)
  site = Site(edit rng)
  plan = List.filled_by(rng.below(6), _ => Property(site.solids(3, edit rng)))
  _ = is_sound_by_model(site, Property(site.solids(4, edit rng)), plan)
}

test "a plan that shares out every cell is sound, until any one cell is wrong" (seed: Int) {
  var rng = random.new(seed)
  site = Site(edit rng)
  whole = Property(site.solids(6, edit rng))
  (in_whole, owners) = (site.space(whole.parts), site.cells.map(_ => rng.below(4)))
  var plan = List.filled_by(4, owner => site.property(at => in_whole[at] and owners[at] == owner))
  expect is_sound_by_model(site, whole, plan)

  (cell, owner) = (rng.below(site.cells.size), rng.below(4))
  (piece, is_held) = (Property([site.cells[cell]]), in_whole[cell] and owners[cell] == owner)
  plan[owner] = if is_held { plan[owner].difference(piece) } else { plan[owner].union(piece) }
  expect not is_sound_by_model(site, whole, plan)
}

test "a crowded plan in any order gets the report that the model does" {
  var rng = random.new(each(0..8))
  site = Site.crowded(edit rng)
  var cells = copy site.cells
  rng.shuffle(edit cells)
  var plan = cells.chunks(6).map(parts => Property(parts))
  expect is_sound_by_model(site, Property([site.block]), plan)
  expect is_sound_by_model(site, site.property(_ => true), plan)

  plan.truncate(plan.size - 2)
  plan.insert(3, Property(site.solids(4, edit rng)))
  expect not is_sound_by_model(site, Property([site.block]), plan)
  expect not is_sound_by_model(site, site.property(cell => cell % 7 > 0), plan)
}
