// How a solid's edges join its corners and faces. All of this is bookkeeping on indexes, so a
// corner can be any type that stands for one.

part listing, packing, splitting

import masks
import ./bits { each_bit, low_bits, numbering, picked, picked_items_go_by_rank, push_picked, rank }
import ./capacity { Nibble, max_packed_corners, max_packed_edges, max_packed_faces, nibble_values }
import ./corners { Corner, Side }
import ./exact { Fraction, Placed, row }
import ./planes { Plane }
import ./proofs/halves
import ./proofs/lines { is_among, is_on_both, runs_along }
import ./shapes { Shape, is_edge, is_edge_both_ways, is_exit, is_remnant, is_ring, points_of }
import ./sides { Sides }
import ./tags { Tags, tag_of }

// Most solids have few faces, and their outlines are packed.
pub type Outline = packed(Packed) | listed(List<Edge>)

// An edge's ends are indexes of corners. Its faces are indexes of planes, and are to the left and
// the right of someone who walks along it on the outside of the solid.
pub data Edge { start: u32, end: u32, left: u32, right: u32 }

// A solid's planes, corners and edges, while it's being made.
pub data Mesh<C> { planes: List<Plane>, corners: List<C>, outline: Outline }

pub fn Edge.new(start: u32, end: u32, left: u32, right: u32) -> Edge {
  Edge { start, end, left, right }
}

pub fn Edge.reversed(self) -> Edge { Edge(@end, @start, @right, @left) }

pub fn Outline.new(take edges: List<Edge>, planes: [Plane]) -> Outline {
  claim result.edge_list() == edges

  if planes.size <= max_packed_faces { :packed(Packed(edges, planes)) } else { :listed(edges) }
}

// The same edges, between other planes. A packed outline needs their tags.
pub fn Outline.with_planes(self, planes: [Plane]) -> Outline {
  claim result.edge_list() == @edge_list()

  match self {
    :packed(packed) => Outline(packed.unpacked(), planes)
    :listed(edges) => Outline(edges, planes)
  }
}

pub spec fn Outline.edge_list(self) -> [Edge] {
  match self {
    :packed(packed) => packed.edge_list()
    :listed(edges) => edges
  }
}

pub spec fn Mesh.shape<C: Placed>(self) -> Shape {
  Shape { planes: @planes, points: points_of(@corners), edges: @outline.edge_list() }
}

pub inline fn Outline.each_edge(self, visit: fn(Edge)) {
  match self {
    :packed(packed) => for edge in packed.edges[..packed.edge_count] { visit(unpack(edge)) }
    :listed(edges) => for edge in edges { visit(edge) }
  }
}

// A face's corners in order, and the plane that borders it from each of those to the next.
internal inline fn Outline.ring<C: Plain + Placed>(
  self,
  face: Int,
  planes: [Plane],
  corners: [C],
) -> (List<C>, List<Plane>) {
  spec whole = Shape { planes, points: points_of(corners), edges: @edge_list() }

  proved require whole.is_convex(), 0 <= face < planes.size
  claim is_ring_of(result.0, result.1, face, planes, corners)

  proof halves.edges_run_both_ways(whole)
  match self {
    :packed(packed) => packed.ring(face, planes, corners)
    :listed(edges) => {
      ring = edges_around(face, edges)
      prove every edge in ring { is_edge(edge, planes, points_of(corners)) }
      (ring.map(edge => corners[edge.start]), ring.map(edge => planes[edge.right]))
    }
  }
}

pub spec fn is_ring_of<C: Placed>(
  ring: [C],
  borders: [Plane],
  face: Int,
  planes: [Plane],
  corners: [C],
) -> Bool {
  0 <= face < planes.size
    and ring.size > 0
    and is_ring(points_of(ring), planes[face], borders)
    and (every corner in ring { corners.has(corner) })
    and every border in borders { planes.has(border) }
}

fn edges_around(face: Int, edges: [Edge]) -> List<Edge> {
  claim result.size > 0
  claim every edge in result {
    edge.left == face and (edges.has(edge) or edges.has(edge.reversed()))
  }

  claim every at in 1..result.size { result[at].start == result[at - 1].end }
  claim result[0].start == result[result.size - 1].end

  var ring = List<Edge>()
  for edge in edges {
    if edge.left == face { ring.push(edge) }
    if edge.right == face { ring.push(edge.reversed()) }
  }

  for at in 1..ring.size {
    invariant every k in 1..min(at, ring.size) { ring[k].start == ring[k - 1].end }

    joint = ring[at - 1].end
    next = ring[at..].find_where(edge => edge.start == joint) else panic("a face is a closed ring")
    ring.swap(at, at + next)
  }

  if ring[0].start != ring[ring.size - 1].end { panic("a face is a closed ring") }
  ring
}

// A solid's planes and corners, the side of a cut that each corner is on, and the new corners in
// the order of the edges that they're on.
//
// Every cut takes the same three steps. It finds the corners' `Sides`, `Outline.divide` makes a
// Division from those, and `Outline.piece` builds each piece that's wanted from that.
pub data Division<C> { planes: [Plane], corners: [C], sides: read Sides, crossings: List<C> }

// Makes a corner on each edge that the plane crosses. `convert` gives it the same type as the rest.
internal inline fn Outline.divide<C: Plain + Placed>(
  self,
  planes: [Plane],
  corners: [C],
  plane: Plane,
  sides: Sides,
  convert: fn(Corner) -> C,
) -> Division<C> {
  spec whole = Shape { planes, points: points_of(corners), edges: @edge_list() }

  proved require whole.is_convex(), sides.are_of(whole.points, plane)
  claim result.planes == planes, result.corners == corners
  claim whole.has_crossings(points_of(result.crossings), whole.edges.size, plane)
  claim result.is_by(whole.edges, :below, plane), result.is_by(whole.edges, :above, plane.flipped())

  var crossings = List<C>()
  crossings.reserve(8)
  match self {
    :packed(packed) =>
      packed.add_crossings(planes, proof_only(whole.points), plane, sides, edit crossings, convert)
    :listed(edges) => {
      for at, edge in edges {
        invariant whole.has_crossings(points_of(crossings), at, plane)

        start = sides.at(edge.start)
        if not start.is_opposite(sides.at(edge.end)) { continue }

        upward = if start is :below { edge } else { edge.reversed() }
        corner = convert(Corner.ordered(planes[upward.left], planes[upward.right], plane))
        proof halves.crossing_is_added(whole, points_of(crossings), corner.point(), at, plane)
        crossings.push(corner)
      }
    }
  }

  // One set of sides and crossings serves for both pieces.
  proof halves.crossings_from_above(whole, points_of(crossings), plane)
  Division { planes, corners, sides, crossings }
}

pub spec fn Division.shape<C: Placed>(self, edges: [Edge]) -> Shape {
  Shape { planes: @planes, points: points_of(@corners), edges }
}

// Whether this divides a convex solid by `cap`, which has the corners on `side` below it.
pub spec fn Division.is_by<C: Placed>(self, edges: [Edge], side: Side, cap: Plane) -> Bool {
  whole = @shape(edges)
  whole.is_convex()
    and whole.has_crossings(points_of(@crossings), edges.size, cap)
    and side is not :on
    and @sides.all.size == @corners.size
    and every k in 0..@corners.size {
      (@sides.all[k] == side) == (whole.height(k, cap) < 0)
        and (@sides.all[k] is :on) == (whole.height(k, cap) == 0)
    }
}

// Whether these are the new corners, and the old ones that aren't above `cap`.
pub spec fn Division.keeps<C: Placed>(self, kept: [C], cap: Plane) -> Bool {
  (every corner in @crossings { kept.has(corner) })
    and (every corner in @corners { corner.point().side(cap) is :above or kept.has(corner) })
    and every corner in kept {
      @crossings.has(corner) or (@corners.has(corner) and corner.point().side(cap) is not :above)
    }
}

// Builds the piece on one side of a cut, with `cap` as its last plane.
internal inline fn Outline.piece<C: Plain + Placed>(
  self,
  side: Side,
  cap: Plane,
  cut: Division<C>,
) -> Mesh<C> {
  proved require cut.is_by(@edge_list(), side, cap)
  claim result.shape().is_piece(cut.shape(@edge_list()), cap), cut.keeps(result.corners, cap)

  match self {
    :packed(packed) if cut.planes.size < max_packed_faces => packed.piece(side, cap, cut)
    :packed(packed) => listed_piece(packed.unpacked(), side, cap, cut)
    :listed(edges) => listed_piece(edges, side, cap, cut)
  }
}

proof fn kept_corners_are_among<C: Placed>(
  cut: Division<C>,
  edges: [Edge],
  side: Side,
  cap: Plane,
  kept: [C],
) {
  require cut.is_by(edges, side, cap), cut.keeps(kept, cap)
  claim every point in points_of(kept) {
    is_among(point, points_of(cut.corners)) and point.height(row(cap)) <= 0
  }

  claim every point in points_of(cut.corners) {
    point.height(row(cap)) > 0 or points_of(kept).has(point)
  }

  halves.corners_are_among(points_of(cut.corners))
}
