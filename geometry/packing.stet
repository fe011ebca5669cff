// The outline of a solid with up to ten faces. By Euler's formula, that has at most 16 corners and
// 24 edges, so an index takes four bits, and a set of corners or faces takes 16.

part of outlines

const max_packed_faces = 10

type Nibble = Int where 0 <= it < 16

// `face_corners` has a bit for each corner of each face. Edges past the count are zero.
pub type Packed {
  edges: [u16; 24] = [0; 24],
  pub readonly face_corners: [u16; max_packed_faces] = [0; max_packed_faces],
  pub readonly tags: Tags = Tags {},
  edge_count: u8 = 0,
}
  claim @edge_count <= 24

spec fn Packed.edge_list(self) -> [Edge] {
  opaque

  claim result.size == @edge_count
  claim every at in 0..@edge_count { result[at] == unpack(@edges[at]) }

  @edges[..@edge_count].map(unpack)
}

fn Packed.unpacked(self) -> List<Edge> {
  claim result == @edge_list()

  @edges[..@edge_count].map(unpack)
}

inline fn pack(start: Nibble, end: Nibble, left: Nibble, right: Nibble) -> u16 {
  claim unpack(result) == Edge(u32(start), u32(end), u32(left), u32(right))

  u16(start | (end << 4) | (left << 8) | (right << 12))
}

inline fn nibble(bits: u16, at: Int) -> Nibble { Int(bits >> (4 * at)) & 15 }

fn unpack(edge: u16) -> Edge {
  Edge(u32(nibble(edge, 0)), u32(nibble(edge, 1)), u32(nibble(edge, 2)), u32(nibble(edge, 3)))
}

fn Packed.new(edges: [Edge], planes: [Plane]) -> Packed {
  require edges.size <= 24
  claim result.edge_list() == edges

  var packed = Packed { edge_count: u8(edges.size) }
  for at, plane in planes { packed.tags.of_planes[at] = tag_of(plane) }
  for at, edge in edges {
    invariant every k in 0..at { unpack(packed.edges[k]) == edges[k] }

    packed.edges[at] = pack(edge.start, edge.end, edge.left, edge.right)

    // Each corner of a face starts just one of the edges around it.
    packed.face_corners[edge.left] |= u16(1) << edge.start
    packed.face_corners[edge.right] |= u16(1) << edge.end
  }

  packed
}

// Whether an edge runs between these corners and faces, whichever way round it's stored.
pub inline fn Packed.has_edge(
  self,
  start: Nibble,
  end: Nibble,
  left: Nibble,
  right: Nibble,
) -> Bool {
  (forward, backward) = (pack(start, end, left, right), pack(end, start, right, left))
  @edges_where(edge => (edge == forward) | (edge == backward)) != 0
}

// Has a bit for each edge that passes the test, and perhaps for those past the count.
inline fn Packed.edges_where(self, test: fn(u16) -> Bool) -> u64 {
  u64(masks.bitmask_x16(k => test(@edges[k])))
    | (u64(masks.bitmask_x16(k => test(@edges[k + 8]))) << 8)
}

// Has a bit for each face that has any of these corners.
pub inline fn Packed.faces_at(self, corners: u16) -> u16 {
  masks.bitmask_x16(k => k < max_packed_faces and (@face_corners[k] & corners) != 0)
}

inline fn Packed.ring<C: Plain>(
  self,
  face: Int,
  planes: [Plane],
  corners: [C],
) -> (List<C>, List<Plane>) {
  index = u16(face)
  around = @edges_where(edge => (((edge >> 8) & 15) == index) | ((edge >> 12) == index))
    & ((u64(1) << @edge_count) - 1)

  // For each corner, the edge that leaves it with the face on its left.
  var leaving = [u16(0); 16]
  each_bit(around, at => {
    edge = turned(@edges[at], face)
    leaving[nibble(edge, 0)] = edge
  })

  count = around.count_ones()
  var next = nibble(turned(@edges[masks.first_set_bit(around)], face), 0)
  var ring = List<C>(), borders = List<Plane>()
  ring.reserve_exact(count)
  borders.reserve_exact(count)
  for _ in 0..count {
    edge = leaving[next]
    ring.push(corners[nibble(edge, 0)])
    borders.push(planes[nibble(edge, 3)])
    next = nibble(edge, 1)
  }

  (ring, borders)
}

// The edge, reversed if that's needed to have the face on its left.
inline fn turned(edge: u16, face: Int) -> u16 {
  if nibble(edge, 2) == face { edge } else { reversed(edge) }
}

inline fn reversed(edge: u16) -> u16 {
  claim unpack(result) == unpack(edge).reversed()

  ((edge >> 4) & 0x0f0f) | ((edge & 0x0f0f) << 4)
}

// Has a bit for each edge that has an end at any of these corners.
inline fn Packed.edges_at(self, corners: u16) -> u64 {
  claim every k in 0..64 {
    has_bit(result, k) == (k < @edge_count and is_at(@edges[k], corners))
  }

  found = masks.bitmask_x32(k => k < 24 and is_at(@edges[k], corners))
  proof low_bits_are_kept(found, @edge_count)
  found & ((u64(1) << @edge_count) - 1)
}

inline fn is_at(edge: u16, corners: u16) -> Bool {
  claim result == (has_bit(corners, nibble(edge, 0)) or has_bit(corners, nibble(edge, 1)))

  bits = u32(corners)
  (((bits >> (u32(edge) & 15)) | (bits >> ((u32(edge) >> 4) & 15))) & 1) != 0
}

inline fn Packed.add_crossings(
  self,
  planes: [Plane],
  points: ProofOnly<List<Fraction>>,
  plane: Plane,
  sides: Sides,
  edit crossings: List<Corner>,
) {
  spec whole = Shape { planes, points, edges: @edge_list() }

  proved require whole.is_convex(), sides.are_of(points, plane), crossings.is_empty()
  claim whole.has_crossings(points_of(crossings), whole.edges.size, plane)

  (lower, upper) = (@edges_at(sides.below), @edges_at(sides.above))
  crossed = lower & upper
  prove every at in 0..64 { has_bit(crossed, at) == whole.crosses(at, plane) } by {
    prove has_bit(crossed, at) == (has_bit(lower, at) and has_bit(upper, at))
    if at < whole.edges.size { halves.edge_is_in_order(whole, at) }
  }

  proof halves.no_crossings_yet(whole, plane)
  prove points_of(crossings) == []
  spec var done = 0
  each_bit(crossed, at => {
    invariant 0 <= done <= min(at, whole.edges.size)
    invariant every k in done..at { not has_bit(crossed, k) }
    invariant whole.has_crossings(points_of(crossings), done, plane)

    proof halves.no_crossings_between(whole, points_of(crossings), done, at, plane)
    proof halves.edge_is_in_order(whole, at)
    edge = @edges[at]
    upward = if is_set(sides.below, nibble(edge, 0)) { edge } else { reversed(edge) }
    corner = Corner.ordered(planes[nibble(upward, 2)], planes[nibble(upward, 3)], plane)
    proof halves.crossing_is_added(whole, points_of(crossings), corner.point(), at, plane)
    prove points_of(crossings + [corner]) == points_of(crossings) + [corner.point()]
    crossings.push(corner)
    spec done = at + 1
  })

  proof halves.no_crossings_between(whole, points_of(crossings), done, whole.edges.size, plane)
}

// Does what `listed_piece` does, for a solid that has room for one more face.
fn Packed.piece<C: Plain + Placed>(self, side: Side, cap: Plane, cut: Division<C>) -> Mesh<C> {
  inside = if side is :below { cut.sides.below } else { cut.sides.above }
  outside = (cut.sides.below | cut.sides.above) ^ inside

  // A corner that's cut away keeps the new index 0.
  kept = ((u64(1) << cut.corners.size) - 1) & ~u64(outside)
  var new_corner = [u8(0); 16], corner_count = cut.crossings.size
  each_bit(kept, index => {
    new_corner[index] = u8(corner_count)
    corner_count += 1
  })

  kept_faces = @faces_at(inside)
  var packed = Packed {}, new_face = [u8(0); 16], cap_index = 0
  each_bit(kept_faces, index => {
    new_face[index] = u8(cap_index)
    packed.tags.of_planes[cap_index] = @tags.of_planes[index]
    cap_index += 1
  })

  packed.tags.of_planes[cap_index] = tag_of(cap)
  packed.add_edges(self, @edges_at(inside), @edges_at(outside), new_corner, new_face, cap_index)

  // The lists come last, so that nothing here has to wait for writes to memory that isn't cached.
  var mesh = Mesh<C> { planes: [], corners: [], outline: :packed(packed) }
  mesh.planes.reserve_exact(cap_index + 1)
  push_picked(edit mesh.planes, cut.planes, kept_faces)
  mesh.planes.push(cap)

  mesh.corners.reserve_exact(corner_count)
  for corner in cut.crossings { mesh.corners.push(corner) }
  push_picked(edit mesh.corners, cut.corners, kept)
  mesh
}

// Adds the `kept` edges of the whole under their new indexes, and then those around the cap. An
// edge that's also among the `shortened` ones ends at the next of the crossings.
inline fn Packed.add_edges(
  edit self,
  whole: Packed,
  kept: u64,
  shortened: u64,
  new_corner: [u8; 16],
  new_face: [u8; 16],
  cap: Nibble,
) {
  // For each face, the low half has the corners that start its edges, and the high half their ends.
  var tips = [u32(0); 16], count = 0, crossing = 0
  each_bit(kept, at => {
    edge = whole.edges[at]

    // The crossings come before the other corners, so this only replaces one that's cut away.
    start = max(new_corner[nibble(edge, 0)], crossing)
    end = max(new_corner[nibble(edge, 1)], crossing)
    crossing += Int((shortened >> at) & 1)

    (left, right) = (new_face[nibble(edge, 2)], new_face[nibble(edge, 3)])
    @edges[count] = pack(start, end, left, right)
    count += 1

    both = (u32(1) << start) | (u32(0x1_0000) << end)
    tips[left] |= both
    tips[right] |= both.rotate_left(16)
  })

  // A face that was cut has an end that no edge starts from, and a start that no edge ends at.
  var cap_corners = u16(0)
  for face in 0..cap {
    (starts, ends) = (u16.wrap(tips[face]), u16(tips[face] >> 16))
    @face_corners[face] = starts | ends
    cap_corners |= starts ^ ends
    if starts == ends { continue }

    @edges[count] =
      pack((ends & ~starts).trailing_zeros(), (starts & ~ends).trailing_zeros(), face, cap)
    count += 1
  }

  @face_corners[cap] = cap_corners
  @edge_count = u8(count)
}

inline fn is_set(bits: u16, at: Nibble) -> Bool {
  claim result == has_bit(bits, at)

  ((bits >> at) & 1) == 1
}
