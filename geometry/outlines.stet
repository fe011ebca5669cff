// How a solid's edges join its corners and faces. All of this is bookkeeping on indexes, so a
// corner can be any type that stands for one.

part packing

import masks
import ./bits { each_bit, low_bits_are_kept, push_picked }
import ./corners { Corner, Side }
import ./exact { Fraction, Placed, row }
import ./planes { Plane }
import ./proofs/halves
import ./proofs/lines { is_on_both }
import ./shapes { Shape, is_edge, is_exit, is_remnant, points_of }
import ./sides { Sides }
import ./tags { Tags, tag_of }

// Most solids have few faces, and their outlines are packed.
pub type Outline = packed(Packed) | listed(List<Edge>)

// An edge's ends are indexes of corners. Its faces are indexes of planes, and are to the left and
// the right of someone who walks along it on the outside of the solid.
pub data Edge { start: u32, end: u32, left: u32, right: u32 }

// The parts of a solid, while it's being made.
pub data Mesh<C> { planes: List<Plane>, corners: List<C>, outline: Outline }

pub fn Edge.new(start: u32, end: u32, left: u32, right: u32) -> Edge {
  Edge { start, end, left, right }
}

fn Edge.reversed(self) -> Edge { Edge(@end, @start, @right, @left) }

pub fn Outline.new(take edges: List<Edge>, planes: [Plane]) -> Outline {
  claim result.edge_list() == edges

  if planes.size <= max_packed_faces { :packed(Packed(edges, planes)) } else { :listed(edges) }
}

pub spec fn Outline.edge_list(self) -> [Edge] {
  match self {
    :packed(packed) => packed.edge_list()
    :listed(edges) => edges
  }
}

pub spec fn Mesh.shape<C: Placed>(self) -> Shape {
  Shape { planes: @planes, points: points_of(@corners), edges: @outline.edge_list() }
}

pub inline fn Outline.each_edge(self, visit: fn(Edge)) {
  match self {
    :packed(packed) => for edge in packed.edges[..packed.edge_count] { visit(unpack(edge)) }
    :listed(edges) => for edge in edges { visit(edge) }
  }
}

// A face's corners in order, and the plane that borders it from each of those to the next.
pub inline fn Outline.ring<C: Plain>(
  self,
  face: Int,
  planes: [Plane],
  corners: [C],
) -> (List<C>, List<Plane>) {
  match self {
    :packed(packed) => packed.ring(face, planes, corners)
    :listed(edges) => {
      ring = edges_around(face, edges)
      (ring.map(edge => corners[edge.start]), ring.map(edge => planes[edge.right]))
    }
  }
}

fn edges_around(face: Int, edges: [Edge]) -> List<Edge> {
  var ring = List<Edge>()
  for edge in edges {
    if edge.left == face { ring.push(edge) }
    if edge.right == face { ring.push(edge.reversed()) }
  }

  for at in 1..ring.size {
    joint = ring[at - 1].end
    next = ring[at..].find_where(edge => edge.start == joint) else panic("a face is a closed ring")
    ring.swap(at, at + next)
  }

  ring
}

// Adds a corner for each edge that the plane crosses. `points` are the corners that have `sides`.
pub inline fn Outline.add_crossings(
  self,
  planes: [Plane],
  points: ProofOnly<List<Fraction>>,
  plane: Plane,
  sides: Sides,
  edit crossings: List<Corner>,
) {
  spec whole = Shape { planes, points, edges: @edge_list() }

  proved require whole.is_convex(), sides.are_of(points, plane), crossings.is_empty()
  claim whole.has_crossings(points_of(crossings), whole.edges.size, plane)

  match self {
    :packed(packed) => packed.add_crossings(planes, points, plane, sides, edit crossings)
    :listed(edges) => {
      proof halves.no_crossings_yet(whole, plane)
      prove points_of(crossings) == []
      for at, edge in edges {
        invariant whole.has_crossings(points_of(crossings), at, plane)

        proof halves.edge_is_in_order(whole, at)
        start = sides.at(edge.start)
        if not start.is_opposite(sides.at(edge.end)) {
          proof halves.no_crossings_between(whole, points_of(crossings), at, at + 1, plane)
          continue
        }

        upward = if start is :below { edge } else { edge.reversed() }
        corner = Corner.ordered(planes[upward.left], planes[upward.right], plane)
        proof halves.crossing_is_added(whole, points_of(crossings), corner.point(), at, plane)
        prove points_of(crossings + [corner]) == points_of(crossings) + [corner.point()]
        crossings.push(corner)
      }
    }
  }
}

// A solid's planes and corners, the side of a cut that each corner is on, and the new corners in
// the order of the edges that they're on.
pub data Division<C> { planes: [Plane], corners: [C], sides: read Sides, crossings: [C] }

// Builds the piece on one side of a cut, with `cap` as its last plane.
pub inline fn Outline.piece<C: Plain>(self, side: Side, cap: Plane, cut: Division<C>) -> Mesh<C> {
  match self {
    :packed(packed) if cut.planes.size < max_packed_faces => packed.piece(side, cap, cut)
    :packed(packed) => listed_piece(packed.edges[..packed.edge_count].map(unpack), side, cap, cut)
    :listed(edges) => listed_piece(edges, side, cap, cut)
  }
}

// What a cut leaves of one face. Its outline reaches the cutting plane at the corner `exit`, and
// comes back from it at `entry`. Unless those are the same, a new edge has to join them.
type Remnant { is_kept: Bool = false, exit: u32 = 0, entry: u32 = 0, new_index: u32 = 0 }

fn listed_piece<C: Plain>(old_edges: [Edge], side: Side, cap: Plane, cut: Division<C>) -> Mesh<C> {
  sides = cut.sides.list(cut.corners.size)
  var corners = List<C>()
  corners.reserve_exact(cut.crossings.size + sides.count(other => not other.is_opposite(side)))
  corners.extend(cut.crossings)
  var new_corner = List.filled(sides.size, u32(0))
  for index, corner in cut.corners {
    if sides[index].is_opposite(side) { continue }
    new_corner[index] = u32(corners.size)
    corners.push(corner)
  }

  // An edge that lies in the cutting plane is dropped here, and comes back as an edge of the cap.
  var edges = List<Edge>(), remnants = List.filled(cut.planes.size, Remnant {}), crossing = u32(0)
  edges.reserve_exact(3 * corners.size / 2)
  for edge in old_edges {
    (start, end) = (sides[edge.start], sides[edge.end])
    if start != side and end != side { continue }

    first = if start.is_opposite(side) { crossing } else { new_corner[edge.start] }
    last = if end.is_opposite(side) { crossing } else { new_corner[edge.end] }
    if start.is_opposite(end) { crossing += 1 }
    edges.push(Edge(first, last, edge.left, edge.right))

    remnants[edge.left].is_kept = true
    remnants[edge.right].is_kept = true
    if start != side {
      (remnants[edge.left].entry, remnants[edge.right].exit) = (first, first)
    }

    if end != side {
      (remnants[edge.left].exit, remnants[edge.right].entry) = (last, last)
    }
  }

  var planes = List<Plane>()
  planes.reserve_exact(remnants.count(remnant => remnant.is_kept) + 1)
  for index, edit remnant in remnants {
    remnant.new_index = u32(planes.size)
    if remnant.is_kept { planes.push(cut.planes[index]) }
  }

  close_faces(edit edges, remnants, u32(planes.size))
  planes.push(cap)
  Mesh { outline: Outline(edges, planes), planes, corners }
}

// Renumbers the edges' faces, and adds the edges that go around the cap.
fn close_faces(edit edges: List<Edge>, remnants: [Remnant], cap: u32) {
  for edit edge in edges {
    edge.left = remnants[edge.left].new_index
    edge.right = remnants[edge.right].new_index
  }

  for face in remnants {
    if face.exit != face.entry { edges.push(Edge(face.exit, face.entry, face.new_index, cap)) }
  }
}
