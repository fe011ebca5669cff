// What claims say about a solid's planes, corners and edges, whichever way they're stored. None of
// this is compiled.

import ./corners { Side }
import ./exact { Fraction, Placed, Row, meet, row }
import ./outlines { Edge }
import ./planes { Offset, Plane }
import ./proofs/lines { are_below, are_on_or_below, is_among, is_on_both, runs_along }

pub spec data Shape { planes: List<Plane>, points: List<Fraction>, edges: List<Edge> }

pub spec fn points_of<C: Placed>(corners: [C]) -> [Fraction] {
  opaque

  claim result.size == corners.size
  claim every k in 0..corners.size { result[k] == corners[k].point() }

  corners.map(corner => corner.point())
}

// No corner is above any plane, and each edge runs the right way between two corners. This doesn't
// say that no corner or edge is missing.
pub spec fn Shape.is_convex(self) -> Bool {
  opaque

  (every point in @points { point.is_in(@planes) })
    and (every edge in @edges { is_edge(edge, @planes, @points) })
    and (any roof: Row { are_below(@points, roof) })
}

pub spec fn is_edge(edge: Edge, planes: [Plane], points: [Fraction]) -> Bool {
  edge.start < points.size
    and edge.end < points.size
    and edge.left < planes.size
    and edge.right < planes.size
    and runs_along(
      points[edge.start],
      points[edge.end],
      row(planes[edge.left]),
      row(planes[edge.right]),
    )
}

pub spec fn is_edge_both_ways(edge: Edge, planes: [Plane], points: [Fraction]) -> Bool {
  back = Edge { start: edge.end, end: edge.start, left: edge.right, right: edge.left }
  is_edge(edge, planes, points) and is_edge(back, planes, points)
}

// Every corner is a point, and not a direction. That's what `Corner.side` needs to be right.
pub spec fn Shape.is_bounded(self) -> Bool {
  every point in @points { point.w > 0 }
}

// Whether some point is strictly below all of the planes, so that they leave some volume.
pub spec fn have_room(planes: [Plane]) -> Bool {
  opaque

  any point: Fraction { point.w > 0 and point.is_inside(planes) }
}

// Whether some point is on or below all of them.
pub spec fn have_point(planes: [Plane]) -> Bool {
  any point: Fraction { point.w > 0 and point.is_in(planes) }
}

pub spec fn Shape.is_solid(self) -> Bool {
  @is_convex() and @points.size > 0 and @is_bounded() and have_room(@planes)
}

// A shape that's being trimmed by one plane after another has no corner above those so far, and
// shares some volume with them.
pub spec fn Shape.is_within(self, trimmers: [Plane]) -> Bool {
  @is_convex()
    and @points.size > 0
    and (every point in @points { point.w >= 0 and point.is_in(trimmers) })
    and have_room(trimmers + @planes)
}

pub spec fn Shape.has_corner(self, side: Side, plane: Plane) -> Bool {
  any point in @points { point.side(plane) == side }
}

pub spec fn Shape.is_split_by(self, plane: Plane) -> Bool {
  @has_corner(:below, plane) and @has_corner(:above, plane)
}

// Whether the point is strictly inside the convex hull of the corners.
pub spec fn Shape.surrounds(self, point: Fraction) -> Bool {
  opaque

  every plane: Row {
    if plane != Row { a: 0, b: 0, c: 0, d: 0 } and are_on_or_below(@points, plane) {
      point.height(plane) < 0
    }
  }
}

// Whether this is what's left of the whole below `cap`.
pub spec fn Shape.is_piece(self, whole: Shape, cap: Plane) -> Bool {
  @is_convex()
    and @planes.last() == cap
    and (every point in whole.points { point.height(row(cap)) > 0 or @points.has(point) })
    and (every plane in @planes { plane == cap or whole.planes.has(plane) })
    and (every point in @points {
      is_among(point, whole.points) and point.height(row(cap)) <= 0
    })
}

// Whether these are the original's planes, corners and edges, each moved and in the same order.
pub spec fn Shape.is_moved(self, original: Shape, offset: Offset) -> Bool {
  are_moved(@planes, original.planes, offset)
    and are_moved_points(@points, original.points, offset)
    and @edges == original.edges
}

pub spec fn are_moved_points(points: [Fraction], originals: [Fraction], offset: Offset) -> Bool {
  points.size == originals.size
    and every at in 0..points.size { is_same_point(points[at], originals[at].moved(offset)) }
}

pub spec fn are_moved(planes: [Plane], originals: [Plane], offset: Offset) -> Bool {
  planes.size == originals.size
    and every at in 0..planes.size { row(planes[at]) == row(originals[at]).moved(offset) }
}

pub spec fn is_same_point(point: Fraction, other: Fraction) -> Bool {
  opaque

  point.w > 0 and other.w > 0 and point.is_at(other)
}

// A corner's height above a plane.
pub spec fn Shape.height(self, corner: Int, plane: Plane) -> Int {
  if 0 <= corner < @points.size { @points[corner].height(row(plane)) } else { 0 }
}

// Whether the edge with this index has an end on each side of the plane.
pub spec fn Shape.crosses(self, at: Int, plane: Plane) -> Bool {
  if not 0 <= at < @edges.size { return false }
  (start, end) = (@height(@edges[at].start, plane), @height(@edges[at].end, plane))
  start < 0 < end or end < 0 < start
}

// How many of the edges before this one do.
pub spec fn Shape.crossing_count(self, at: Int, plane: Plane) -> Int {
  decreases at
  claim 0 <= result <= max(at, 0)

  if at <= 0 {
    0
  } else {
    @crossing_count(at - 1, plane) + Int(@crosses(at - 1, plane))
  }
}

// Whether the point is where that edge meets the plane, with its sign set by the edge's direction.
pub spec fn Shape.is_crossing(self, point: Fraction, at: Int, plane: Plane) -> Bool {
  if not 0 <= at < @edges.size or not is_edge(@edges[at], @planes, @points) { return false }
  (left, right) = (row(@planes[@edges[at].left]), row(@planes[@edges[at].right]))
  is_upward = @height(@edges[at].start, plane) < 0
  point == if is_upward { meet(left, right, row(plane)) } else { meet(right, left, row(plane)) }
}

// Whether these are the points where the edges before `end` cross the plane, in order.
pub spec fn Shape.has_crossings(self, found: [Fraction], end: Int, plane: Plane) -> Bool {
  opaque

  found.size == @crossing_count(end, plane)
    and (every point in found { is_among(point, @points) and point.height(row(plane)) == 0 })
    and (every at in 0..end {
      if @crosses(at, plane) {
        @crossing_count(at, plane) < found.size
          and @is_crossing(found[@crossing_count(at, plane)], at, plane)
      }
    })
}

// A face's new edge on the cap can start at this point, and end at any other that's on both.
pub spec fn is_exit(exit: Fraction, face: Plane, cap: Plane, points: [Fraction]) -> Bool {
  opaque

  every entry in points {
    if is_on_both(entry, row(face), row(cap)) { runs_along(exit, entry, row(face), row(cap)) }
  }
}

// What a cut leaves of an edge that was at least partly below the cap.
pub spec fn is_remnant(
  start: Fraction,
  end: Fraction,
  left: Plane,
  right: Plane,
  cap: Plane,
  points: [Fraction],
) -> Bool {
  runs_along(start, end, row(left), row(right))
    and is_on_both(start, row(left), row(right))
    and is_on_both(end, row(left), row(right))
    and (start.height(row(cap)) != 0 or is_exit(start, right, cap, points))
    and (end.height(row(cap)) != 0 or is_exit(end, left, cap, points))
}

// Whether the points go counterclockwise round a face, along one border after another.
pub spec fn is_ring(points: [Fraction], face: Plane, borders: [Plane]) -> Bool {
  borders.size == points.size and every at in 0..points.size {
    runs_along(
      points[at],
      points[if at + 1 < points.size { at + 1 } else { 0 }],
      row(face),
      row(borders[at]),
    )
  }
}

// Whether each of them has w > 0, and is on or below all of the planes.
pub spec fn are_in(points: [Fraction], planes: [Plane]) -> Bool {
  every point in points { point.w > 0 and point.is_in(planes) }
}
