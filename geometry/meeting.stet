// Finds what two solids have in common. Unless their boxes or their planes settle it, one is
// trimmed by each plane of the other, which works even for solids that no face of either separates.

part of polyhedra

// Whether the solids overlap, touch or stand apart.
pub fn Solid.relation(self, other: Solid) -> Relation {
  claim @could_have(result, other)

  if @bounds.meets(other.bounds) { @relation_nearby(other) } else { :apart }
}

// Solids that overlap have a point that's strictly inside both, so touching is never taken for
// overlapping. Solids that touch have a point in common, though that's only proved of those that
// aren't against the same plane.
spec fn Solid.could_have(self, relation: Relation, other: Solid) -> Bool {
  match relation {
    :overlapping => have_room(@planes + other.planes)
    :touching => @is_against(other)
      or any point: Fraction { point.w > 0 and point.is_in(@planes + other.planes) }
    :apart => true
  }
}

// Whether one plane bounds both solids, from opposite sides.
spec fn Solid.is_against(self, other: Solid) -> Bool {
  any plane in other.planes { @planes.has(plane.flipped()) }
}

// For a solid whose box is known to meet this one's.
internal inline fn Solid.relation_nearby(self, other: Solid) -> Relation {
  claim @could_have(result, other)

  if @abutment(other) is some(found) {
    return if found.corners == 0 { :apart } else { :touching }
  }

  @relation_by_sides(other)
}

fn Solid.relation_by_sides(self, other: Solid) -> Relation {
  claim @could_have(result, other)

  if @is_clearly_apart(other) { return :apart }
  if @bounds.volume() <= other.bounds.volume() {
    @relation_to_larger(other)
  } else {
    other.relation_to_larger(self)
  }
}

// This is right whichever is larger, but the smaller one's corners are likelier to settle it.
fn Solid.relation_to_larger(self, other: Solid) -> Relation {
  claim if result is :overlapping { have_room(@planes + other.planes) }
  claim if result is :touching {
    any point: Fraction { are_in([point], @planes) and point.is_in(other.planes) }
  }

  corners = @located_corners()
  if other.planes.any(plane => corners.all(corner => corner.side(plane) is :above)) {
    return :apart
  }

  if corners.any(corner => other.planes.all(plane => corner.side(plane) is :below)) {
    proof solidity.corner_inside_leaves_room(@shape(), other.planes)
    return :overlapping
  }

  remainder = @trimmed_by(other)
  match remainder {
    :empty => :apart
    :point(_) | :segment(_) | :face(_) => :touching
    :solid(_) => :overlapping
  }
}

// The points that are in both solids. If that's a face, this solid is below its plane, and the
// other is above.
pub fn Solid.intersection(self, other: Solid) -> Region {
  claim if result is :solid(_) { have_room(@planes + other.planes) }
  claim are_in(result.points(), @planes)
  claim are_in(result.points(), other.planes) or (@is_against(other) and result is not :solid(_))

  if not @bounds.meets(other.bounds) { return :empty }
  if @abutment(other) is some(found) { return @shared_region(other, found) }
  @intersection_by_sides(other)
}

fn Solid.intersection_by_sides(self, other: Solid) -> Region {
  claim if result is :solid(_) { have_room(@planes + other.planes) }
  claim are_in(result.points(), @planes + other.planes)

  if @is_clearly_apart(other) { return :empty }

  remainder = @trimmed_by(other)
  region_of(remainder)
}

// Whether a plane of either solid clears the box of the other.
fn Solid.is_clearly_apart(self, other: Solid) -> Bool {
  claim if result { @has_plane_before(other) or other.has_plane_before(self) }

  prove every plane: Plane {
    (if other.bounds.is_clearly_above(plane) { other.is_above(plane) })
      and if @bounds.is_clearly_above(plane) { @is_above(plane) }
  } by {
    clear_plane_misses(other.bounds, points_of(other.corners), plane)
    clear_plane_misses(@bounds, points_of(@corners), plane)
  }

  @planes.any(plane => other.bounds.is_clearly_above(plane))
    or other.planes.any(plane => @bounds.is_clearly_above(plane))
}

spec fn Solid.has_plane_before(self, other: Solid) -> Bool {
  any plane in @planes { other.is_above(plane) }
}

spec fn Solid.is_above(self, plane: Plane) -> Bool {
  every corner in @corners { corner.point().side(plane) is :above }
}

fn Solid.trimmed_by(self, other: Solid) -> Remainder {
  claim result.is_within(@planes + other.planes)
  claim if result is :solid(_) { have_room(@planes + other.planes) }

  var remainder = @region_within_reach(other)
  for at, plane in other.planes {
    // What's left is in this solid, and on or below the other's planes so far.
    invariant remainder.is_within(@planes + other.planes[..at])

    remainder.trim(plane, proof_only(@planes + other.planes[..at]))
  }

  remainder
}

// A region of this solid that holds all that it shares with the other. Most neighbors are on
// opposite sides of a face, and starting there saves cutting a solid.
fn Solid.region_within_reach(self, other: Solid) -> Remainder {
  claim result.is_within(@planes)

  if @find_barrier(other) is some((index, is_touched)) {
    if not is_touched { return :empty }

    (corners, borders) = @outline.ring(index, @planes, @corners)
    located = corners.map(corner => corner.located())
    prove points_of(located) == points_of(corners)
    return :face(Polygon { plane: @planes[index], corners: located, borders })
  }

  corners = @located_corners()
  barrier = other.planes.first_where(plane => not has_corner(corners, :below, plane))
  var remainder = Remainder.solid(Mesh { planes: @planes, corners, outline: @outline })
  if barrier is some(plane) { remainder.trim(plane, proof_only(@planes)) }

  remainder
}

// The index of the first plane that the other solid has no corner below, and whether it has one on
// it. One corner usually rules out several planes, so they're only located as they're needed.
fn Solid.find_barrier(self, other: Solid) -> (Int, Bool)? {
  claim if result is some((index, _)) { 0 <= index < @planes.size }

  var seen = List<Located>()
  seen.reserve(8)
  for index, plane in @planes {
    if has_corner(seen, :below, plane) { continue }
    if other.planes.has(plane.flipped()) { return (index, true) }

    has_one_below = other.corners[seen.size..].any(corner => {
      seen.push(corner.located())
      seen[seen.size - 1].side(plane) is :below
    })

    if not has_one_below { return (index, has_corner(seen, :on, plane)) }
  }

  none
}

internal fn Solid.located_corners(self) -> List<Located> {
  claim points_of(result) == points_of(@corners)

  @corners.map(corner => corner.located())
}

fn region_of(take remainder: Remainder) -> Region {
  proved require if remainder is :solid(mesh) { mesh.shape().is_solid() }
  claim result.points() == remainder.points(), (result is :solid(_)) == (remainder is :solid(_))

  match take remainder {
    :empty => :empty
    :point(point) => :point(point.corner)
    :segment(line) => :segment(Segment(line.start.corner, line.end.corner))
    :face(polygon) => {
      corners = polygon.corners.map(point => point.corner)
      :face(Face(polygon.plane, corners, polygon.borders))
    }
    :solid(mesh) => :solid(finish_located(mesh))
  }
}

// The two pieces of a cut are never said to overlap.
pub proof fn pieces_never_overlap(solid: Solid, plane: Plane) {
  claim if solid.cut(plane) is :split(pieces) {
    pieces.below.relation(pieces.above) is not :overlapping
      and pieces.above.relation(pieces.below) is not :overlapping
  }

  if solid.cut(plane) is :split(pieces) {
    // One piece is bounded by the plane, and the other by its flip.
    solidity.opposite_planes_leave_no_room(pieces.below.planes + pieces.above.planes, plane)
  }
}

// Solids whose boxes don't meet are truly apart: a plane passes between them, and touches neither.
pub proof fn boxes_part_only_what_is_apart(solid: Solid, other: Solid) {
  spec points = points_of(solid.corners)
  spec others = points_of(other.corners)

  claim if not solid.bounds.meets(other.bounds) { are_separate(points, others) }

  parted_boxes_separate(solid.bounds, points, other.bounds, others)
}
