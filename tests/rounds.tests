// What's left around a round thing is thin wedges, and no plane has many of those on each side.

import random { Rng }
import solids { Plane, Property, Solid, Volume }
import ../bench/numbers { scaled, signed }
import ../bench/round_things { plot, within }
import ./sites { box }

// The rest of the plot is what's around the hole.
data Scene { hole: Property, rest: Property }

// A shaft, a ball or a cone of about this many sides. The rest of the plot is divided in any of the
// ways that it might have been saved.
fn Scene.new(sides: Size, edit rng: Rng) -> Scene {
  (count, kind) = (sides + rng.below(sides / 4), rng.below(4))
  planes = match kind {
    0 => round_things.ball(count)
    1 => round_things.cone(count)
    else => round_things.round(count, 1000 + rng.below(28_000))
  }

  hole = within(plot(), in_any_order(planes, edit rng))
  parts = if kind == 3 {
    round_things.wedges(plot(), planes)
  } else {
    plot().difference(hole).parts
  }

  saved = parts.map(part => Solid(in_any_order(part.planes, edit rng)))
  Scene { hole, rest: Property(in_any_order(saved, edit rng)) }
}

fn in_any_order<T: Copy + Owned>(items: [T], edit rng: Rng) -> List<T> {
  var all = copy items
  match rng.below(3) {
    0 => {}
    1 => all.reverse()
    else => rng.shuffle(edit all)
  }

  all
}

// The same plane in larger numbers, and then moved by a hair if `nudge` isn't zero.
fn nudged(plane: Plane, nudge: Int) -> Plane {
  large = scaled(plane, 10_000_000)
  Plane(large.a, large.b, large.c, large.d + nudge)
}

test "what's around any round thing isn't shattered, whichever is named first" (seed: Int) {
  var rng = random.new(seed)
  Scene { hole, rest } = Scene(160, edit rng)
  for common in [plot().intersection(rest), rest.intersection(plot())] {
    expect common.parts.size <= 2 * rest.parts.size
  }

  expect plot().difference(rest).parts.map(part => part.corners.size)
    == [hole.parts[0].corners.size]
}

test "what's around any round thing combines with a block as its parts do one by one" (seed: Int) {
  var rng = random.new(seed), block = Solid.box([-20_000 - rng.below(20_000); 3], [35_000; 3])
  slope = Plane(signed(edit rng, 9), signed(edit rng, 9), 1, rng.below(30_000))
  if block.cut(slope) is :split(pieces) { block = pieces.below }

  (first, rest) = (Property([block]), Scene(48, edit rng).rest)
  var shared = Volume(0)
  for part in rest.parts {
    if block.intersection(part) is :solid(both) { shared = shared.add(both.volume()) }
  }

  (left, common) = (first.difference(rest), first.intersection(rest))
  expect common.volume() == shared and left.volume().add(shared) == block.volume()
  for pieces in [left.parts + common.parts, left.parts + rest.parts] {
    expect solids.contacts(pieces).all(contact => contact.relation is :touching)
  }

  given = Set.of(block.planes + rest.parts.flat_map(part => part.planes))
  for part in left.parts + common.parts {
    expect part.planes.all(plane => given.has(plane) or given.has(plane.flipped()))
  }
}

test "a plan around any round thing is sound, until one face moves by a hair" (seed: Int) {
  var rng = random.new(seed)
  Scene { hole, rest } = Scene(48, edit rng)
  var all = hole.parts + rest.parts
  (at, nudge) = (rng.below(all.size), signed(edit rng, 1))
  var planes = copy all[at].planes
  face = rng.below(planes.size)
  planes[face] = nudged(planes[face], nudge)
  before = replace(edit all[at], Solid(planes)).volume()

  // The report accounts for exactly the space that the face has lost or gained.
  report = plot().check_plan(all.map(part => Property([part])))
  expect report.is_sound() == (nudge == 0) and report.gap.is_empty() == (nudge >= 0)
  var gained = Volume(0)
  for overlap in report.overlaps { gained = gained.add(overlap.space.volume()) }
  for overhang in report.overhangs { gained = gained.add(overhang.space.volume()) }
  expect all[at].volume().add(report.gap.volume()) == before.add(gained)
}

test "a cone's tip is inside only if none of the space around it is missing" (seed: Int) {
  var rng = random.new(seed)
  cone = Property([Solid(in_any_order(round_things.cone(40 + rng.below(40)), edit rng))])
  var parts = in_any_order(plot().difference(cone).union(cone).parts, edit rng)
  expect Property(parts).locate([0, 0, 0]) is :inside

  missing = Property([parts.remove(rng.below(parts.size))])
  expect (Property(parts).locate([0, 0, 0]) is :inside) == (missing.locate([0, 0, 0]) is :outside)
}

test "solids that overlap all around a round thing make up the rest of the plot" (seed: Int) {
  var rng = random.new(seed)
  planes = if rng.below(2) == 0 { round_things.ball(70) } else { round_things.round(70, 20_000) }
  caps = in_any_order(planes, edit rng).map(plane => within(plot(), [plane.flipped()]).parts[0])
  parts = Property(caps).parts + within(plot(), planes).parts
  expect solids.contacts(parts).all(contact => contact.relation is :touching)
  expect Property(parts).volume() == plot().volume()
}

test "a heap of boxes with no separator among them holds just their unit cubes" (seed: Int) {
  var rng = random.new(seed), cubes = Set<(Int, Int, Int)>()
  boxes = List.filled_by(80, _ => {
    [x, y, z] = [rng.below(6), rng.below(6), rng.below(6)]
    for at in 0..216 { cubes.add((x + at % 6, y + at / 6 % 6, z + at / 36)) }
    Solid.box([x, y, z], [x + 6, y + 6, z + 6])
  })

  expect Property(boxes).volume() == Volume(cubes.size)
}

// A shaft of 40 sides and radius 1,500 through the floor, around the point (x, y).
fn shaft_at(floor: Property, x: Int, y: Int) -> Property {
  within(floor, round_things.round(40, 1500).map(side => side.moved([x, y, 0])))
}

test "a flat and two round shafts fill a floor, on the site or on the grid" {
  site = box([0, 0, 0], [20_000, 10_000, 3000])
  (west, east) = (shaft_at(site, 5000, 5000), shaft_at(site, 15_000, 5000))
  offset = each([0, 0, 0], [530_000_000, 180_000_000, 0])
  (floor, flat) = (site.moved(offset), site.difference(west).difference(east).moved(offset))
  (first, second) = (west.moved(offset), east.moved(offset))
  expect flat.volume().to_float().to_fixed(2) == "557501078329.24"
  expect floor.check_plan([flat, first, second]).is_sound()

  report = floor.check_plan([flat, first])
  expect report.gap.volume() == second.volume()
  expect report.gap.volume().to_float().to_fixed(2) == "21249460835.38"
  expect report.overlaps.is_empty() and report.overhangs.is_empty()
}
