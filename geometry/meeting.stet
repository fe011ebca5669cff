// Finds what two solids have in common. Unless their boxes or their planes settle it, one is
// trimmed by each plane of the other, which works even for solids that no face of either separates.

part of polyhedra

// Whether the solids overlap, touch or stand apart.
pub fn Solid.relation(self, other: Solid) -> Relation {
  if @bounds.meets(other.bounds) { @relation_nearby(other) } else { :apart }
}

// For a solid whose box is known to meet this one's.
internal inline fn Solid.relation_nearby(self, other: Solid) -> Relation {
  if @abutment(other) is some(found) {
    return if found.corners == 0 { :apart } else { :touching }
  }

  @relation_by_sides(other)
}

fn Solid.relation_by_sides(self, other: Solid) -> Relation {
  if @is_clearly_apart(other) { return :apart }
  if @bounds.volume() <= other.bounds.volume() {
    @relation_to_larger(other)
  } else {
    other.relation_to_larger(self)
  }
}

// This is right whichever is larger, but the smaller one's corners are likelier to settle it.
fn Solid.relation_to_larger(self, other: Solid) -> Relation {
  corners = @located_corners()
  if other.planes.any(plane => corners.all(corner => corner.side(plane) is :above)) {
    return :apart
  }

  if corners.any(corner => other.planes.all(plane => corner.side(plane) is :below)) {
    return :overlapping
  }

  match @trimmed_by(other) {
    :empty => :apart
    :point(_) | :segment(_) | :face(_) => :touching
    :solid(_) => :overlapping
  }
}

// The points that are in both solids. If that's a face, this solid is below its plane, and the
// other is above.
pub fn Solid.intersection(self, other: Solid) -> Region {
  if not @bounds.meets(other.bounds) { return :empty }
  if @abutment(other) is some(found) { return @shared_part(other, found) }
  @intersection_by_sides(other)
}

fn Solid.intersection_by_sides(self, other: Solid) -> Region {
  if @is_clearly_apart(other) { return :empty }

  remainder = @trimmed_by(other)
  proof if remainder is :solid(mesh) {
    volumes.bounded_shape_is_solid(mesh.shape(), @planes + other.planes)
  }

  region_of(remainder)
}

// Whether a plane of either solid clears the box of the other.
fn Solid.is_clearly_apart(self, other: Solid) -> Bool {
  @planes.any(plane => other.bounds.is_clearly_above(plane))
    or other.planes.any(plane => @bounds.is_clearly_above(plane))
}

fn Solid.trimmed_by(self, other: Solid) -> Remainder {
  claim result.is_within(@planes + other.planes)

  var remainder = @part_within_reach(other)
  for at, plane in other.planes {
    invariant remainder.is_within(@planes + other.planes[..at])

    prove @planes + other.planes[..at + 1] == @planes + other.planes[..at] + [plane]
    remainder.trim(plane, proof_only(@planes + other.planes[..at]))
  }

  remainder
}

// A part of this solid that holds all that it shares with the other. Most neighbors are on opposite
// sides of a face, and starting there saves cutting a solid.
fn Solid.part_within_reach(self, other: Solid) -> Remainder {
  claim result.is_within(@planes)

  if @find_barrier(other) is some((index, is_touched)) {
    if not is_touched { return :empty }

    (corners, borders) = @outline.ring(index, @planes, @corners)
    return :face(Polygon {
      plane: @planes[index],
      corners: corners.map(corner => corner.located()),
      borders,
    })
  }

  corners = @located_corners()
  barrier = other.planes.first_where(plane => not has_corner(corners, :below, plane))
  var remainder = Remainder.solid(Mesh { planes: @planes, corners, outline: @outline })
  proof volumes.solid_is_within_own_planes(@shape())
  if barrier is some(plane) {
    remainder.trim(plane, proof_only(@planes))
    proof if remainder is :solid(mesh) {
      volumes.fewer_walls(mesh.shape(), @planes + [plane], @planes)
    }
  }

  remainder
}

// The index of the first plane that the other solid has no corner below, and whether it has one on
// it. One corner usually rules out several planes, so they're only located as they're needed.
fn Solid.find_barrier(self, other: Solid) -> (Int, Bool)? {
  var seen = List<Located>()
  seen.reserve(8)
  for index, plane in @planes {
    if has_corner(seen, :below, plane) { continue }
    if other.planes.has(plane.flipped()) { return (index, true) }

    has_one_below = other.corners[seen.size..].any(corner => {
      seen.push(corner.located())
      seen[seen.size - 1].side(plane) is :below
    })

    if not has_one_below { return (index, has_corner(seen, :on, plane)) }
  }

  none
}

fn Solid.located_corners(self) -> List<Located> {
  claim points_of(result) == points_of(@corners)

  @corners.map(corner => corner.located())
}

fn region_of(take remainder: Remainder) -> Region {
  proved require if remainder is :solid(mesh) { mesh.shape().is_solid() }

  match take remainder {
    :empty => :empty
    :point(point) => :point(point.corner)
    :segment(line) => :segment(Segment(line.start.corner, line.end.corner))
    :face(polygon) => {
      corners = polygon.corners.map(point => point.corner)
      :face(Face(polygon.plane, corners, polygon.borders))
    }
    :solid(mesh) => :solid(finish_located(mesh))
  }
}
