// Spaces of any shape, which are kept as convex parts.

part plans, proofs/plans

import parallel
import ./carving { Shares, carve, carve_each }
import ./corners { Corner }
import ./exact { Fraction }
import ./faces { Face }
import ./measures { Volume, pyramid_on }
import ./planes { Offset, Plane, PlaneError, Point, can_all_move }
import ./polyhedra { Solid }
import ./regions { Relation }
import ./separators { Shortlists, are_parted, has_all_near, nearby }
import ./shapes { have_room }
import ./spaces { are_clear_of, depth, holds, is_clear_of, lies_in_one, stands_apart }

// All of the space in its parts, which share no interior. It may be hollow, in separate pieces or
// empty. The same space can be divided in many ways, so compare two with `is_same_space`.
pub type Property { pub readonly parts: List<Solid> }

// What's on each side of a plane. Either may be empty.
pub data Halves { below: Property, above: Property }

// A point is inside a property that fills all the space close around it, so a seam between parts is
// no boundary.
pub type Place = inside | boundary | outside

// The space of all of the solids, which may overlap, repeat or stand apart. Those that overlap no
// other are kept as they are, in order, so a property can be made again from its parts.
pub fn Property.new(solids: [Solid]) -> Property { Property { parts: without_overlaps(solids) } }

// Each solid gives up what it shares with earlier ones. Going by halves means that a solid that's
// repeated many times isn't compared with every one of its copies.
fn without_overlaps(solids: [Solid]) -> List<Solid> {
  decreases solids.size

  if solids.size <= 1 { return solids }
  (earlier, later) = (solids[..solids.size / 2], solids[solids.size / 2..])
  without_overlaps(earlier) + carve(without_overlaps(later), earlier).outside
}

pub fn Property.is_empty(self) -> Bool { @parts.is_empty() }

// The faces on each plane are added up first, so that the two sides of a seam cancel straight away.
// Part by part, the denominators of a seam's corners would swell the sum until its last few steps.
pub fn Property.volume(self) -> Volume {
  var faces_on = Map<Plane, List<(Size, Size)>>()
  for at, part in @parts {
    for index, plane in part.planes {
      faces_on.get_or_insert(plane.unoriented(), []).push((at, index))
    }
  }

  groups = faces_on.values()
  measures.total(parallel.filled_by(groups.size, k => {
    measures.total(groups[k].map(((at, index)) => pyramid_on(@parts[at].face(index))))
  }))
}

// The property with its parts each moved, in the same order. It's refused if any of them is.
pub fn Property.moved(self, offset: Offset) -> Property fails PlaneError {
  spec fits = every part in @parts { can_all_move(part.planes, offset) }

  claim if fits { succeeds } else { fails :oversized }
  claim if succeeds {
    result.parts.size == @parts.size
      and every at, part in @parts { result.parts[at].shape().is_moved(part.shape(), offset) }
  }

  // No space is lost and none is added.
  claim if succeeds {
    every point: Fraction {
      holds(result.parts, point.moved(offset)) == holds(@parts, point)
    }
  }

  Property { parts: @parts.map(part => part.moved(offset)) }
}

// The space that's in either property.
pub fn Property.union(self, other: Property) -> Property {
  Property { parts: @parts + other.difference(self).parts }
}

// What's left after taking the other away. A part that the other doesn't overlap stays whole.
pub fn Property.difference(self, other: Property) -> Property {
  Property { parts: carve(@parts, other.parts).outside }
}

// The volume that's in both, so it's empty if they only touch.
pub fn Property.intersection(self, other: Property) -> Property {
  Property { parts: carve(@parts, other.parts).inside }
}

// What's left and what's in common fill the first property exactly, and share no interior.
pub proof fn what_is_left_and_common_fill_the_first(first: Property, second: Property) {
  spec left = first.difference(second).parts
  spec common = first.intersection(second).parts

  require first.difference(second) returns _, first.intersection(second) returns _

  // No space is lost, and none is added.
  claim every point: Fraction {
    if holds(first.parts, point) { holds(left, point) or holds(common, point) }
  }

  claim every part in left + common { lies_in_one(part, first.parts) }

  // No point is inside more of their parts than of the first's.
  claim every point: Fraction {
    depth(left, point) + depth(common, point) <= depth(first.parts, point)
  }

  // Each has the parts that it should.
  claim every part in common { lies_in_one(part, second.parts) }
  claim are_clear_of(left, second.parts)
}

pub fn Property.cut(self, plane: Plane) -> Halves {
  claim every point: Fraction {
    if holds(@parts, point) {
      holds(result.below.parts, point) or holds(result.above.parts, point)
    }
  }

  claim every part in result.below.parts { not part.shape().has_corner(:above, plane) }
  claim every part in result.above.parts { not part.shape().has_corner(:below, plane) }

  var below = List<Solid>(), above = List<Solid>()
  for part in @parts {
    match take part.cut(plane) {
      :all_below => below.push(part)
      :all_above => above.push(part)
      :split(pieces) => {
        below.push(pieces.below)
        above.push(pieces.above)
      }
    }
  }

  Halves { below: Property { parts: below }, above: Property { parts: above } }
}

// Whether they're the same space, however each is divided into parts.
pub fn Property.is_same_space(self, other: Property) -> Bool {
  @difference(other).is_empty() and other.difference(self).is_empty()
}

// Whether they overlap, touch or stand apart. The empty property stands apart from everything.
pub fn Property.relation(self, other: Property) -> Relation {
  claim if result is :overlapping { truly_overlap(self, other) }
  claim if result is :apart {
    every part in @parts {
      every next in other.parts { stands_apart(part, next) }
    }
  }

  var found = Relation.apart
  for at, near in nearby(@parts, other.parts, :meeting) {
    invariant if found is :apart {
      every part in @parts[..at] {
        every next in other.parts { stands_apart(part, next) }
      }
    }

    for k, index in near {
      invariant if found is :apart {
        every tried in near[..k] {
          tried < other.parts.size and stands_apart(@parts[at], other.parts[tried])
        }
      }

      match @parts[at].relation(other.parts[index]) {
        :apart => {}
        :touching => found = :touching
        :overlapping => return :overlapping
      }
    }
  }

  found
}

// The faces that two touching properties share, with this one below each. They cover all of the
// shared area, and none of it twice. Properties that overlap anywhere have no party walls.
pub fn Property.party_walls(self, other: Property) -> List<Face> {
  var faces = List<Face>()
  for at, near in nearby(@parts, other.parts, :meeting) {
    for index in near {
      match take @parts[at].intersection(other.parts[index]) {
        :empty | :point(_) | :segment(_) => {}
        :face(face) => faces.push(face)
        :solid(_) => return []
      }
    }
  }

  faces
}

// Where a point is. Its coordinates have the same limit as a plane's coefficients.
pub fn Property.locate(self, point: Point) -> Place fails PlaneError {
  [x, y, z] = point
  corner = Corner.of(Plane(1, 0, 0, x), Plane(0, 1, 0, y), Plane(0, 0, 1, z))
  @locate_corner(corner else panic("planes across the three axes meet"))
}

// Close to the corner, a part is bounded only by its planes that go through it. Those are moved to
// the origin and tried on a cube there, since no box is small enough or can reach every corner.
pub fn Property.locate_corner(self, corner: Corner) -> Place {
  (point, cube) = (corner.located(), cube_at_origin())
  var cones = List<Solid>()
  for part in @parts {
    if part.planes.any(plane => point.side(plane) is :above) { continue }

    var sides = copy cube.planes
    for plane in part.planes {
      if point.side(plane) is :on { sides.push(plane.at_origin()) }
    }

    cones.push(Solid(sides) catch _ { panic("a part has volume at all its points") })
  }

  if cones.is_empty() { return :outside }
  if carve([cube], cones).outside.is_empty() { :inside } else { :boundary }
}

fn cube_at_origin() -> Solid {
  Solid.box([-1; 3], [1; 3]) catch _ { panic("it's a proper box") }
}
