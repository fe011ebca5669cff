// Finds what two solids have in common, by trimming one with each plane of the other. What's left
// may shrink to a face, a segment or a point, and those are kept exactly too. So no number here is
// wider than in a cut, even for solids that no face of either one separates.

part of polyhedra

// Whether the solids overlap, touch or stand apart.
pub fn Solid.relation(self, other: Solid) -> Relation {
  if not @bounds.meets(other.bounds) { return :apart }
  if @abutment(other) is some(found) {
    return if found.corners == 0 { :apart } else { :touching }
  }

  @trimmed_by(other).relation()
}

// The points that are in both solids. If that's a face, this solid is below its plane, and the
// other is above.
pub fn Solid.intersection(self, other: Solid) -> Region {
  if not @bounds.meets(other.bounds) { return :empty }
  if @abutment(other) is some(found) { return @shared_part(found) }
  @trimmed_by(other)
}

fn Solid.trimmed_by(self, other: Solid) -> Region {
  if @is_clearly_apart(other) { return :empty }

  var region = @part_within_reach(other)
  for plane in other.planes {
    if region.reaches_above(plane) { region = region.trimmed(plane) }
  }

  region
}

// Whether the boxes alone show that the solids don't meet.
fn Solid.is_clearly_apart(self, other: Solid) -> Bool {
  @planes.any(plane => other.bounds.is_clearly_above(plane))
    or other.planes.any(plane => @bounds.is_clearly_above(plane))
}

// A part of this solid that holds all that it shares with the other. Most neighbors are on opposite
// sides of a face, and starting there saves cutting a solid.
fn Solid.part_within_reach(self, other: Solid) -> Region {
  if @planes.find_where(plane => not other.has_corner(:below, plane)) is some(index) {
    return if other.has_corner(:on, @planes[index]) { :face(@face(index)) } else { :empty }
  }

  if other.planes.first_where(plane => not @has_corner(:below, plane)) is some(plane) {
    return @trimmed(plane)
  }

  :solid(self)
}

// The part that's on or below a plane, of a solid that reaches above it and has no face on it.
internal fn Solid.trimmed(self, plane: Plane) -> Region {
  sides = @sides(plane)
  if sides.has(:below) { return :solid(@piece_below(plane, sides)) }

  corner = sides.find(:on) else return :empty
  var edges = List<Edge>()
  @outline.each_edge(edge => {
    if sides[edge.start] is :on and sides[edge.end] is :on { edges.push(edge) }
  })

  match edges {
    [] => :point(@corners[corner])
    [edge] => :segment(@segment(edge))
    else => panic("part_within_reach finds any face that lies against a plane of the other solid")
  }
}

internal fn Solid.has_corner(self, side: Side, plane: Plane) -> Bool {
  @corners.any(corner => corner.side(plane) == side)
}
