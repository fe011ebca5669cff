// The outline of a solid with few faces, in which an edge is four nibbles. Its limits are in
// capacity.stet.

part of outlines

// `face_corners` has a bit for each corner of each face. Edges past the count are zero.
pub type Packed {
  edges: [u16; max_packed_edges] = [0; max_packed_edges],
  pub readonly face_corners: [u16; max_packed_faces] = [0; max_packed_faces],
  pub readonly tags: Tags = Tags {},
  edge_count: u8 = 0,
}
  claim @edge_count <= max_packed_edges
  claim every at in 0..@edge_count { is_on_its_faces(unpack(@edges[at]), @face_corners) }

spec fn is_on_its_faces(edge: Edge, face_corners: [u16]) -> Bool {
  edge.left < face_corners.size
    and edge.right < face_corners.size
    and has_bit(face_corners[edge.left], edge.start)
    and has_bit(face_corners[edge.left], edge.end)
    and has_bit(face_corners[edge.right], edge.start)
    and has_bit(face_corners[edge.right], edge.end)
}

spec fn Packed.edge_list(self) -> [Edge] {
  opaque

  claim result.size == @edge_count
  claim every at in 0..@edge_count { result[at] == unpack(@edges[at]) }

  @edges[..@edge_count].map(unpack)
}

fn Packed.unpacked(self) -> List<Edge> {
  claim result == @edge_list()

  @edges[..@edge_count].map(unpack)
}

inline fn pack(start: Nibble, end: Nibble, left: Nibble, right: Nibble) -> u16 {
  claim unpack(result) == Edge(u32(start), u32(end), u32(left), u32(right))

  u16(start | (end << 4) | (left << 8) | (right << 12))
}

inline fn nibble(bits: u16, at: Int) -> Nibble { Int(bits >> (4 * at)) & 15 }

fn unpack(edge: u16) -> Edge {
  Edge(u32(nibble(edge, 0)), u32(nibble(edge, 1)), u32(nibble(edge, 2)), u32(nibble(edge, 3)))
}

fn Packed.new(edges: [Edge], planes: [Plane]) -> Packed {
  claim result.edge_list() == edges

  var tags = Tags {}, packed = [u16(0); max_packed_edges], face_corners = [u16(0); max_packed_faces]
  for at, plane in planes { tags.of_planes[at] = tag_of(plane) }
  for at, edge in edges {
    invariant every k in 0..at {
      unpack(packed[k]) == edges[k] and is_on_its_faces(edges[k], face_corners)
    }

    packed[at] = pack(edge.start, edge.end, edge.left, edge.right)
    face_corners[edge.left] = with_bits(face_corners[edge.left], edge.start, edge.end)
    face_corners[edge.right] = with_bits(face_corners[edge.right], edge.start, edge.end)
  }

  Packed { edges: packed, face_corners, tags, edge_count: u8(edges.size) }
}

inline fn with_bits(bits: u16, first: Nibble, second: Nibble) -> u16 {
  claim every k in 0..64 {
    has_bit(result, k) == (has_bit(bits, k) or k == first or k == second)
  }

  bits | (u16(1) << first) | (u16(1) << second)
}

// Whether an edge runs between these corners and faces, whichever way round it's stored.
pub inline fn Packed.has_edge(
  self,
  start: Nibble,
  end: Nibble,
  left: Nibble,
  right: Nibble,
) -> Bool {
  (forward, backward) = (pack(start, end, left, right), pack(end, start, right, left))
  @edges_where(edge => (edge == forward) | (edge == backward)) != 0
}

// Has a bit for each edge that passes the test, and perhaps for those past the count.
inline fn Packed.edges_where(self, test: fn(u16) -> Bool) -> u64 {
  claim every k in 0..max_packed_edges { has_bit(result, k) == test(@edges[k]) }

  // Sixteen edges are tested at a time. The second test takes the last sixteen, so as not to read
  // past the array, and the edges that both tests cover get the same bit twice.
  last = max_packed_edges - 16
  low = masks.bitmask_x16(k => test(@edges[k]))
  high = masks.bitmask_x16(k => test(@edges[last + k]))
  u64(low) | (u64(high) << last)
}

// Has a bit for each face that has any of these corners.
pub inline fn Packed.faces_at(self, corners: u16) -> u16 {
  claim every k in 0..64 {
    has_bit(result, k) == (k < max_packed_faces and (@face_corners[k] & corners) != 0)
  }

  masks.bitmask_x16(k => k < max_packed_faces and (@face_corners[k] & corners) != 0)
}

inline fn Packed.ring<C: Plain + Placed>(
  self,
  face: Int,
  planes: [Plane],
  corners: [C],
) -> (List<C>, List<Plane>) {
  spec points = points_of(corners)

  proved require 0 <= face < planes.size,
    every edge in @edge_list() { is_edge_both_ways(edge, planes, points) }

  claim is_ring_of(result.0, result.1, face, planes, corners)

  around = @edges_around(face)

  // For each corner, the edge that leaves it with the face on its left, or else zero.
  var leaving = [u16(0); nibble_values]
  each_bit(around, at => {
    invariant every k in 0..nibble_values {
      leaving[k] == 0 or leaves(unpack(leaving[k]), k, face, planes, points)
    }

    edge = turned(@edges[at], face)
    prove leaves(unpack(edge), nibble(edge, 0), face, planes, points)
    leaving[nibble(edge, 0)] = edge
  })

  count = around.count_ones()
  first = nibble(turned(@edges[masks.first_set_bit(around)], face), 0)
  var ring = List<C>(), borders = List<Plane>(), next = first
  ring.reserve_exact(count)
  borders.reserve_exact(count)
  for at in 0..count {
    invariant ring.size == at, borders.size == at
    invariant every corner in ring { corners.has(corner) },
      every border in borders { planes.has(border) }
    invariant if at == 0 {
      next == first
    } else {
      max(first, next) < corners.size and ring[0] == corners[first]
    }

    invariant every k in 0..at {
      end = if k + 1 < at { ring[k + 1].point() } else { points[next] }
      runs_along(ring[k].point(), end, row(planes[face]), row(borders[k]))
    }

    edge = leaving[next]
    if edge == 0 { panic("a face is a closed ring") }
    ring.push(corners[nibble(edge, 0)])
    borders.push(planes[nibble(edge, 3)])
    next = nibble(edge, 1)
  }

  if next != first or count == 0 { panic("a face is a closed ring") }
  (ring, borders)
}

spec fn leaves(edge: Edge, corner: Int, face: Int, planes: [Plane], points: [Fraction]) -> Bool {
  edge.start == corner and edge.left == face and is_edge(edge, planes, points)
}

// Has a bit for each edge of the face.
inline fn Packed.edges_around(self, face: Int) -> u64 {
  claim every k in 0..64 {
    if has_bit(result, k) {
      k < @edge_count and (nibble(@edges[k], 2) == face or nibble(@edges[k], 3) == face)
    }
  }

  index = u16(face)
  found = @edges_where(edge => (((edge >> 8) & 15) == index) | ((edge >> 12) == index))
  found & ((u64(1) << @edge_count) - 1)
}

// The edge, reversed if that's needed to have the face on its left.
inline fn turned(edge: u16, face: Int) -> u16 {
  if nibble(edge, 2) == face { edge } else { reversed(edge) }
}

inline fn reversed(edge: u16) -> u16 {
  claim unpack(result) == unpack(edge).reversed()

  ((edge >> 4) & 0x0f0f) | ((edge & 0x0f0f) << 4)
}

// Has a bit for each edge that has an end at any of these corners.
inline fn Packed.edges_at(self, corners: u16) -> u64 {
  claim every k in 0..64 {
    has_bit(result, k) == (k < @edge_count and is_at(@edges[k], corners))
  }

  found = masks.bitmask_x32(k => k < max_packed_edges and is_at(@edges[k], corners))
  found & ((u64(1) << @edge_count) - 1)
}

inline fn is_at(edge: u16, corners: u16) -> Bool {
  claim result == (has_bit(corners, nibble(edge, 0)) or has_bit(corners, nibble(edge, 1)))

  bits = u32(corners)
  (((bits >> (u32(edge) & 15)) | (bits >> ((u32(edge) >> 4) & 15))) & 1) != 0
}

inline fn Packed.add_crossings<C: Plain + Placed>(
  self,
  planes: [Plane],
  points: ProofOnly<List<Fraction>>,
  plane: Plane,
  sides: Sides,
  edit crossings: List<C>,
  convert: fn(Corner) -> C,
) {
  spec whole = Shape { planes, points, edges: @edge_list() }

  proved require whole.is_convex(), sides.are_of(points, plane), crossings.is_empty()
  claim whole.has_crossings(points_of(crossings), whole.edges.size, plane)

  (lower, upper) = (@edges_at(sides.below), @edges_at(sides.above))
  crossed = lower & upper
  prove every at in 0..64 { has_bit(crossed, at) == whole.crosses(at, plane) }

  spec var done = 0
  each_bit(crossed, at => {
    invariant 0 <= done <= min(at, whole.edges.size)
    invariant every k in done..at { not has_bit(crossed, k) }

    proof halves.no_crossings_between(whole, points_of(crossings), done, at, plane)
    edge = @edges[at]
    upward = if is_set(sides.below, nibble(edge, 0)) { edge } else { reversed(edge) }
    corner = convert(Corner.ordered(planes[nibble(upward, 2)], planes[nibble(upward, 3)], plane))
    proof halves.crossing_is_added(whole, points_of(crossings), corner.point(), at, plane)
    prove points_of(crossings + [corner]) == points_of(crossings) + [corner.point()]
    crossings.push(corner)
    spec done = at + 1
  })

  proof halves.no_crossings_between(whole, points_of(crossings), done, whole.edges.size, plane)
}

inline fn is_set(bits: u16, at: Nibble) -> Bool {
  claim result == has_bit(bits, at)

  ((bits >> at) & 1) == 1
}
