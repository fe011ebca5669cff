// A slow model of properties. A site is a block that a few planes divide into cells, and its solids
// use only those planes. So any property is a set of cells, and one point tells for a whole cell.

import random { Rng }
import solids { Plane, Point, Property, Solid }
import ../bench/numbers { scaled }
import ./checks { spots }
import ./model
import ./samples { Warp, cube, small_plane }

// `sides[i]` has each of the site's planes, the way round that has cell i below it.
pub data Site { block: Solid, cuts: List<Plane>, cells: List<Solid>, sides: List<Set<Plane>> }

// The sixth cut repeats the first. A warp may nudge the two a hair apart, and if it doesn't,
// they're the same plane with different coefficients.
pub fn Site.new(edit rng: Rng, more_cuts: [Plane] = []) -> Site {
  var cuts = List.filled_by(5, _ => small_plane(edit rng)), block = cube(2)
  cuts.push(cuts[0])
  cuts.extend(more_cuts)
  if rng.below(2) == 0 {
    warp = Warp(edit rng)
    cuts = cuts.map(plane => warp.apply(plane, edit rng))
    block = Solid(warp.planes(block, edit rng))
  }

  cuts[5] = scaled(cuts[5], 2) catch _ { cuts[5] }
  cells = block.cut_all(cuts)
  sides = cells.map(cell => {
    middle = model.middle(spots(cell.corners))
    Set.of((block.planes + cuts).map(plane => {
      if middle.side(plane) is :below { plane } else { plane.flipped() }
    }))
  })

  Site { block, cuts, cells, sides }
}

// A site with so many cells that the package has to search among them.
pub fn Site.crowded(edit rng: Rng) -> Site {
  grid = [-1, 0, 1].flat_map(d => [Plane(1, 0, 0, d), Plane(0, 1, 0, d), Plane(0, 0, 1, d)])
  Site(edit rng, grid)
}

// Up to `limit` solids, each around some cell. They often overlap, repeat or touch.
pub fn Site.solids(self, limit: Int, edit rng: Rng) -> List<Solid> {
  List.filled_by(rng.below(limit + 1), _ => {
    sides = @sides[rng.below(@cells.size)].keys()
    Solid(sides.filter(plane => @block.planes.has(plane) or rng.below(4) > 0))
  })
}

// The property that's made of the chosen cells.
pub fn Site.property(self, is_chosen: fn(Int) -> Bool) -> Property {
  var chosen = List<Solid>()
  for index, cell in @cells {
    if is_chosen(index) { chosen.push(cell) }
  }

  Property(chosen)
}

// For each cell, how many of the solids hold it.
fn Site.counts(self, solids: [Solid]) -> List<Int> {
  @sides.map(sides => solids.count(solid => solid.planes.all(plane => sides.has(plane))))
}

// For each cell, whether any of the solids holds it.
pub fn Site.space(self, solids: [Solid]) -> List<Bool> { @counts(solids).map(count => count > 0) }

// Expects the parts to hold each chosen cell once, and no other, and to have only the site's
// planes.
pub fn Site.expect_space(self, property: Property, is_chosen: fn(Int) -> Bool) {
  for part in property.parts {
    expect @block.planes.all(plane => part.corners.all(corner => corner.side(plane) is not :above))
    expect part.planes.all(plane => @sides[0].has(plane) or @sides[0].has(plane.flipped()))
  }

  expect @counts(property.parts) == List.filled_by(@cells.size, cell => Int(is_chosen(cell)))
}

pub fn box(low: Point, high: Point) -> Property { Property([Solid.box(low, high)]) }

// A building that's 12 by 8 by 6 meters, in millimeters.
pub fn building() -> Property { box([0, 0, 0], [12_000, 8000, 6000]) }

// An L-shaped flat, made of two boxes that overlap. Its notch is from (4, 4, 0) to (8, 8, 3).
pub fn l_shape() -> Property {
  Property([Solid.box([0, 0, 0], [8, 4, 3]), Solid.box([0, 0, 0], [4, 8, 3])])
}

// Solids are the same in every way that a caller can see if these are.
pub fn layouts(solids: [Solid]) -> List<(List<Plane>, List<[Plane; 3]>)> {
  solids.map(solid => (solid.planes, solid.corners.map(corner => corner.planes)))
}
