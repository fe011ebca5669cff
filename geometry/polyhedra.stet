// Convex solids.

part abutting, cutting, dividing, meeting, moving, proofs/fragments, proofs/simple

import masks
import parallel
import ./bounds { Bounds, clear_plane_misses, parted_boxes_separate }
import ./corners { Corner, Located, Side, corner_is_its_point }
import ./exact { Fraction, Placed, Row, meet, row }
import ./faces { Face }
import ./measures { Volume, pyramid_on }
import ./outlines { Division, Edge, Mesh, Outline }
import ./planes { Offset, Plane, PlaneError, Point, can_all_move }
import ./proofs/cells { Probe, is_cell, pieces_score }
import ./proofs/halves
import ./proofs/lines { are_below, are_separate }
import ./proofs/moves
import ./proofs/positions { is_position }
import ./proofs/solidity
import ./regions { Region, Relation }
import ./segments { Segment }
import ./shapes {
  Shape, are_in, are_moved_points, have_point, have_room, is_edge, is_ring, is_same_point,
  points_of,
}
import ./sides { Sides }
import ./trimming { Polygon, Remainder, has_corner, piece_below }

// The points that are on or below all of its planes. It's always bounded, and has some volume.
// Each plane carries one face, and no corner is listed twice.
pub type Solid {
  pub readonly planes: List<Plane>,
  pub readonly corners: List<Corner>,
  outline: Outline,
  internal readonly bounds: Bounds,
}
  // Every corner has w > 0 and is on or below every plane, every edge runs the right way, and some
  // point is strictly inside.
  claim shape_of(@planes, @corners, @outline).is_solid()
  claim @bounds.holds(points_of(@corners))

internal spec fn Solid.shape(self) -> Shape { shape_of(@planes, @corners, @outline) }

spec fn shape_of(planes: [Plane], corners: [Corner], outline: Outline) -> Shape {
  Shape { planes, points: points_of(corners), edges: outline.edge_list() }
}

pub type SolidError = no_volume | unbounded

pub SolidError is Shown {
  fn text(self) -> Text {
    match self {
      :no_volume => "the planes leave no volume below them all"
      :unbounded => "the planes leave the solid open on some side"
    }
  }
}

// Three planes and the horizon, as plane 3, make a tetrahedron whose corners 1 to 3 are at
// infinity.
const cone_corners = [(0, 1, 2), (1, 0, 3), (2, 1, 3), (0, 2, 3)]

const cone_edges = [
  Edge(1, 0, 0, 1),
  Edge(2, 0, 1, 2),
  Edge(3, 0, 2, 0),
  Edge(3, 1, 0, 3),
  Edge(1, 2, 1, 3),
  Edge(2, 3, 2, 3),
]

// The solid that's on or below all of the planes, so their normals point out of it. They may come
// in any order, and any that repeat or add nothing are left out.
pub fn Solid.new(planes: [Plane]) -> Solid fails SolidError {
  claim if succeeds {
    have_room(planes) and every corner in result.corners { corner.point().is_in(planes) }
  }

  var mesh = endless_cone(planes)
  for at, plane in planes {
    // The planes so far leave some volume, and no corner is above them.
    invariant mesh.shape().is_within(planes[..at])

    sides = Sides.of(mesh.corners, corner => corner.side(plane))
    proof halves.sides_are_found(sides, mesh.shape(), plane)
    if not sides.has_below() { fail :no_volume }
    if sides.has_above() {
      spec whole = mesh.shape()
      mesh = piece_below(mesh, plane, sides)
      proof solidity.piece_is_within(mesh.shape(), whole, planes[..at], plane)
    } else {
      proof solidity.whole_is_within(mesh.shape(), planes[..at], plane)
    }
  }

  if has_corner(mesh.corners, :on, Plane.horizon()) { fail :unbounded }
  finish_located(mesh)
}

// The region below three of the planes that meet in a point. A solid is carved from this and not
// from a box, since its corners may be further away than the sides of any box.
//
// If no three meet, the solid runs along some direction forever. The planes of the axes then fill
// in, and only take away one end of it, so it's still unbounded and still has volume if it had any.
fn endless_cone(planes: [Plane]) -> Mesh<Located> {
  claim result.shape().is_within([])

  axes = Plane.axes()
  candidates = planes + axes
  p = candidates[0]
  q = candidates.first_where(next => axes.any(axis => Corner.of(p, next, axis) is not none))
    else panic("no plane is parallel to all three axes' planes")
  r = candidates.first_where(next => Corner.of(p, q, next) is not none)
    else panic("every line crosses some axis's plane")
  apex = Corner.of(p, q, r) else panic("these were chosen to meet")
  cone = assemble(apex.planes[..] + [Plane.horizon()], cone_corners, cone_edges)
  proof cone_is_convex(cone.shape())
  cone
}

// A box's planes are those of its least x, greatest x, least y and so on. Bits 0, 1 and 2 of a
// corner's index say whether it has the greatest x, y and z.
const box_corners = [
  (2, 0, 4),
  (1, 2, 4),
  (0, 3, 4),
  (3, 1, 4),
  (0, 2, 5),
  (2, 1, 5),
  (3, 0, 5),
  (1, 3, 5),
]

const box_edges = [
  Edge(0, 1, 2, 4),
  Edge(2, 3, 4, 3),
  Edge(4, 5, 5, 2),
  Edge(6, 7, 3, 5),
  Edge(0, 2, 4, 0),
  Edge(1, 3, 1, 4),
  Edge(4, 6, 0, 5),
  Edge(5, 7, 5, 1),
  Edge(0, 4, 0, 2),
  Edge(1, 5, 2, 1),
  Edge(2, 6, 3, 0),
  Edge(3, 7, 1, 3),
]

// The box from `low` to `high`, which has to be greater in each coordinate.
pub fn Solid.box(low: Point, high: Point) -> Solid fails PlaneError | SolidError {
  spec fits = every axis in 0..3 {
    max(low[axis].abs(), high[axis].abs()) <= 1_000_000_000_000_000_000
  }

  spec has_volume = every axis in 0..3 { low[axis] < high[axis] }

  claim succeeds == (fits and has_volume)
  claim if fits and not has_volume { fails SolidError.no_volume }
  claim if has_volume and not fits { fails PlaneError.oversized }

  // It holds exactly the points between the two, and has all eight corners.
  claim if succeeds {
    every point: Fraction { point.is_in(result.planes) == point.is_between(low, high) }
  }

  claim if succeeds {
    result.corners.size == 8
      and every at in 0..8 { result.corners[at].point() == box_corner(at, low, high) }
  }

  var planes = List<Plane>()
  for axis in 0..3 {
    (a, b, c) = (Int(axis == 0), Int(axis == 1), Int(axis == 2))
    planes.push(Plane(a, b, c, low[axis]).flipped())
    planes.push(Plane(a, b, c, high[axis]))
    if low[axis] >= high[axis] { fail SolidError.no_volume }
  }

  mesh = assemble(planes, box_corners, box_edges)
  proof box_is_solid(mesh.shape(), low, high)
  finish_located(mesh)
}

spec fn box_corner(at: Int, low: Point, high: Point) -> Fraction {
  Fraction {
    x: if at % 2 == 1 { high[0] } else { low[0] },
    y: if at / 2 % 2 == 1 { high[1] } else { low[1] },
    z: if at / 4 == 1 { high[2] } else { low[2] },
    w: 1,
  }
}

fn assemble(take planes: List<Plane>, meetings: [(Int, Int, Int)], edges: [Edge]) -> Mesh<Located> {
  claim result.planes == planes, is_assembled(result.shape(), meetings, edges)

  corners = meetings.map(((p, q, r)) => Corner.ordered(planes[p], planes[q], planes[r]).located())
  Mesh { outline: Outline(edges, planes), planes, corners }
}

fn finish_located(take mesh: Mesh<Located>) -> Solid {
  proved require mesh.shape().is_solid()
  claim result.shape() == mesh.shape()

  var bounds = Bounds {}
  for at, point in mesh.corners {
    invariant bounds.is_in_range(), every k in 0..at { bounds.covers(mesh.corners[k].point()) }

    bounds.include_point(point.location.quick_position())
  }

  corners = mesh.corners.map(point => point.corner)
  box = bounds.with_margin(proof_only(points_of(corners)))
  finish(Mesh { planes: mesh.planes, corners, outline: mesh.outline }, box)
}

inline fn finish(take mesh: Mesh<Corner>, bounds: Bounds) -> Solid {
  proved require mesh.shape().is_solid(), bounds.holds(points_of(mesh.corners))
  claim result.shape() == mesh.shape(), result.corners == mesh.corners

  Mesh { planes, corners, outline } = take mesh
  Solid { bounds, planes, corners, outline }
}

pub fn Solid.volume(self) -> Volume { measures.total(@faces().map(face => pyramid_on(face))) }

// One face for each plane, in the same order.
pub fn Solid.faces(self) -> List<Face> { List.filled_by(@planes.size, index => @face(index)) }

// The face that's on `planes[index]`.
pub fn Solid.face(self, index: Int) -> Face {
  require 0 <= index < @planes.size
  claim result.plane == @planes[index]
  claim every corner in result.corners { @corners.has(corner) }
  claim every border in result.borders { @planes.has(border) }
  claim is_ring(points_of(result.corners), result.plane, result.borders)

  (corners, borders) = @outline.ring(index, @planes, @corners)
  Face(@planes[index], corners, borders)
}
