// The outline of a solid with up to ten faces. By Euler's formula, that has at most 16 corners and
// 24 edges, so an index takes four bits, and a set of corners or faces takes 16.

part of outlines

pub const max_packed_faces = 10

type Nibble = Int where 0 <= it < 16

// `face_corners` has a bit for each corner of each face. Edges past the count are zero.
pub type Packed {
  edges: [u16; 24] = [0; 24],
  pub readonly face_corners: [u16; max_packed_faces] = [0; max_packed_faces],
  edge_count: u8 = 0,
}

inline fn pack(start: Nibble, end: Nibble, left: Nibble, right: Nibble) -> u16 {
  u16(start | (end << 4) | (left << 8) | (right << 12))
}

inline fn nibble(bits: u16, at: Int) -> Nibble { Int(bits >> (4 * at)) & 15 }

fn unpack(edge: u16) -> Edge {
  Edge(u32(nibble(edge, 0)), u32(nibble(edge, 1)), u32(nibble(edge, 2)), u32(nibble(edge, 3)))
}

fn Packed.new(edges: [Edge]) -> Packed {
  var packed = Packed {}
  for edge in edges { packed.add(edge.start, edge.end, edge.left, edge.right) }
  packed
}

inline fn Packed.add(edit self, start: Nibble, end: Nibble, left: Nibble, right: Nibble) {
  @edges[@edge_count] = pack(start, end, left, right)
  @edge_count += 1

  // Each corner of a face starts just one of the edges around it.
  @face_corners[left] |= u16(1) << start
  @face_corners[right] |= u16(1) << end
}

// Whether an edge runs between these corners and faces, whichever way round it's stored.
pub inline fn Packed.has_edge(
  self,
  start: Nibble,
  end: Nibble,
  left: Nibble,
  right: Nibble,
) -> Bool {
  (forward, backward) = (pack(start, end, left, right), pack(end, start, right, left))
  @edges_where(edge => (edge == forward) | (edge == backward)) != 0
}

// Has a bit for each edge that passes the test, and perhaps for those past the count.
inline fn Packed.edges_where(self, test: fn(u16) -> Bool) -> u64 {
  u64(masks.bitmask_x16(k => test(@edges[k])))
    | (u64(masks.bitmask_x16(k => test(@edges[k + 8]))) << 8)
}

// Has a bit for each face that has any of these corners.
pub inline fn Packed.faces_at(self, corners: u16) -> u16 {
  masks.bitmask_x16(k => k < max_packed_faces and (@face_corners[k] & corners) != 0)
}

inline fn Packed.ring<C: Plain>(
  self,
  face: Int,
  planes: [Plane],
  corners: [C],
) -> (List<C>, List<Plane>) {
  index = u16(face)
  around = @edges_where(edge => (((edge >> 8) & 15) == index) | ((edge >> 12) == index))
    & ((u64(1) << @edge_count) - 1)

  // For each corner, the edge that leaves it with the face on its left.
  var leaving = [u16(0); 16]
  each_bit(around, at => {
    edge = turned(@edges[at], face)
    leaving[nibble(edge, 0)] = edge
  })

  count = around.count_ones()
  var next = nibble(turned(@edges[masks.first_set_bit(around)], face), 0)
  var ring = List<C>(), borders = List<Plane>()
  ring.reserve_exact(count)
  borders.reserve_exact(count)
  for _ in 0..count {
    edge = leaving[next]
    ring.push(corners[nibble(edge, 0)])
    borders.push(planes[nibble(edge, 3)])
    next = nibble(edge, 1)
  }

  (ring, borders)
}

// The edge, reversed if that's needed to have the face on its left.
inline fn turned(edge: u16, face: Int) -> u16 {
  reversed = ((edge >> 4) & 0x0f0f) | ((edge & 0x0f0f) << 4)
  if nibble(edge, 2) == face { edge } else { reversed }
}

// Does what `listed_piece` does, for a solid that has room for one more face.
fn Packed.piece<C: Plain>(self, side: Side, cap: Plane, cut: Division<C>) -> Mesh<C> {
  var inside: u16 = 0, kept: u16 = 0, new_corner = [u8(0); 16], count = cut.crossings.size
  for index, other in cut.sides {
    is_kept = not other.is_opposite(side)
    inside |= u16(other == side) << index
    kept |= u16(is_kept) << index
    new_corner[index] = u8(count)
    count += Int(is_kept)
  }

  var corners = List<C>()
  corners.reserve_exact(count)
  corners.extend(cut.crossings)
  each_bit(kept, index => corners.push(cut.corners[index]))

  var kept_faces: u16 = 0, new_face = [u8(0); 16], cap_index = 0
  for index, face in @face_corners[..cut.planes.size] {
    is_kept = (face & inside) != 0
    kept_faces |= u16(is_kept) << index
    new_face[index] = u8(cap_index)
    cap_index += Int(is_kept)
  }

  var planes = List<Plane>()
  planes.reserve_exact(cap_index + 1)
  each_bit(kept_faces, index => planes.push(cut.planes[index]))
  planes.push(cap)

  var packed = Packed {}, exits = [u8(0); 16], entries = [u8(0); 16], crossing = u8(0)
  for edge in @edges[..@edge_count] {
    (start, end) = (nibble(edge, 0), nibble(edge, 1))
    if not (has_bit(inside, start) | has_bit(inside, end)) { continue }

    first = if has_bit(kept, start) { new_corner[start] } else { crossing }
    last = if has_bit(kept, end) { new_corner[end] } else { crossing }
    crossing += u8(not (has_bit(kept, start) & has_bit(kept, end)))
    (left, right) = (new_face[nibble(edge, 2)], new_face[nibble(edge, 3)])
    packed.add(first, last, left, right)

    if not has_bit(inside, start) { (entries[left], exits[right]) = (first, first) }
    if not has_bit(inside, end) { (exits[left], entries[right]) = (last, last) }
  }

  for face in 0..cap_index {
    if exits[face] != entries[face] { packed.add(exits[face], entries[face], face, cap_index) }
  }

  Mesh { planes, corners, outline: :packed(packed) }
}

inline fn has_bit(bits: u16, at: Nibble) -> Bool { ((bits >> at) & 1) == 1 }

inline fn each_bit(bits: u64, visit: fn(Int)) {
  var rest = bits
  while rest != 0 {
    visit(masks.first_set_bit(rest))
    rest = masks.clear_first_set_bit(rest)
  }
}
