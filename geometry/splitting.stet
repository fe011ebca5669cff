// Makes a piece of a solid whose outline is packed, and has room for one more face.

part of outlines

// Does what `listed_piece` does.
fn Packed.piece<C: Plain + Placed>(self, side: Side, cap: Plane, cut: Division<C>) -> Mesh<C> {
  spec whole = cut.shape(@edge_list())

  require cut.corners.size <= max_packed_corners, cut.planes.size < max_packed_faces
  proved require cut.is_by(@edge_list(), side, cap)
  claim result.shape().is_piece(whole, cap), cut.keeps(result.corners, cap)

  (inside, outside, kept) = corner_masks(side, cut.sides, cut.corners.size)
  (new_corner, corner_count) = numbering(kept, cut.crossings.size)
  kept_faces = @faces_at(inside) & low_bits(cut.planes.size)
  (new_face, cap_index) = numbering(kept_faces, 0)

  var tags = Tags {}
  each_bit(kept_faces, index => tags.of_planes[new_face[index]] = @tags.of_planes[index])
  tags.of_planes[cap_index] = tag_of(cap)

  spec corners = cut.crossings + picked(cut.corners, kept, 64)
  spec points = points_of(corners)
  spec planes = picked(cut.planes, kept_faces, 64) + [cap]
  proof {
    picked_items_go_by_rank(cut.corners, kept, 64)
    picked_items_go_by_rank(cut.planes, kept_faces, 64)
    prove cut.keeps(corners, cap)
    prove every k in 0..cut.crossings.size { points[k] == points_of(cut.crossings)[k] }
    prove are_new_corners(new_corner, whole, cut.crossings.size, cap, points)

    kept_corners_are_among(cut, @edge_list(), side, cap, corners)
  }

  (kept_edges, shortened) = (@edges_at(inside), @edges_at(outside))
  crossed = kept_edges & shortened
  proof {
    prove every at in 0..64 { has_bit(crossed, at) == whole.crosses(at, cap) } by {
      prove has_bit(crossed, at) == (has_bit(kept_edges, at) and has_bit(shortened, at))
      if at < whole.edges.size { halves.edge_is_in_order(whole, at) }
    }

    prove every at in 0..64 { rank(crossed, at) == whole.crossing_count(at, cap) }
  }

  prove every at in 0..@edge_count {
    if has_bit(kept_edges, at) {
      is_renumbered(@edges[at], rank(crossed, at), new_corner, new_face, planes, points)
    }
  } by {
    edge = whole.edges[at]
    halves.edge_is_in_order(whole, at)
    face_is_kept(@face_corners[edge.left], inside, edge.start, edge.end)
    face_is_kept(@face_corners[edge.right], inside, edge.start, edge.end)
    prove has_bit(kept_faces, edge.left) and has_bit(kept_faces, edge.right)
    edge_is_renumbered(
      whole,
      at,
      @edges[at],
      points_of(cut.crossings),
      new_corner,
      new_face,
      planes,
      points,
    )
  }

  proof halves.crossings_are_among(whole, points_of(cut.crossings), cap)
  var rim = low_bits(cut.crossings.size)
  each_bit(kept & ~inside, index => {
    invariant are_on_cap(rim, points, cap)

    prove has_bit(kept, index) and not has_bit(inside, index)
    rim = with_bits(rim, new_corner[index], new_corner[index])
  })

  spec piece = Shape { planes, points, edges: [] }
  draft = Draft(self, kept_edges, crossed, new_corner, new_face, proof_only(piece))
  packed = draft.closed(rim, cap_index, tags, proof_only(piece))
  proof halves.piece_is_convex(Shape { planes, points, edges: packed.edge_list() }, whole, cap)

  // The lists come last, so that nothing here has to wait for writes to memory that isn't cached.
  var mesh = Mesh<C> { planes: [], corners: [], outline: :packed(packed) }
  mesh.planes.reserve_exact(cap_index + 1)
  push_picked(edit mesh.planes, cut.planes, kept_faces)
  mesh.planes.push(cap)

  mesh.corners.reserve_exact(corner_count)
  for corner in cut.crossings { mesh.corners.push(corner) }
  push_picked(edit mesh.corners, cut.corners, kept)
  prove mesh.planes == planes and mesh.corners == corners
  mesh
}

// Returns the corners that are on this side, those on the other, and those that a piece keeps.
inline fn corner_masks(side: Side, sides: Sides, count: Size) -> (u16, u16, u16) {
  require count <= max_packed_corners
  proved require side is not :on, count == sides.all.size
  claim every k in 0..64 { has_bit(result.0, k) == (k < count and sides.all[k] == side) }
  claim every k in 0..64 {
    has_bit(result.1, k) == (k < count and sides.all[k].is_opposite(side))
  }

  claim every k in 0..64 {
    has_bit(result.2, k) == (k < count and not sides.all[k].is_opposite(side))
  }

  (inside, outside) = if side is :below {
    (sides.below, sides.above)
  } else {
    (sides.above, sides.below)
  }

  (inside, outside, low_bits(count) & ~outside)
}

// A piece's edges, before those around the cap. For each face, the low half of `tips` has the
// corners that start its edges, and the high half their ends.
type Draft { edges: [u16; max_packed_edges], count: Size, tips: [u32; nibble_values] }

// Has the `kept` edges of the whole under their new indexes. Each of the `crossed` ones ends at the
// next of the crossings.
inline fn Draft.new(
  whole: Packed,
  kept: u64,
  crossed: u64,
  new_corner: [u8; nibble_values],
  new_face: [u8; nibble_values],
  piece: ProofOnly<Shape>,
) -> Draft {
  proved require every at in 0..64 {
    if has_bit(crossed, at) { has_bit(kept, at) }
  }

  proved require every at in 0..max_packed_edges {
    if has_bit(kept, at) {
      is_renumbered(
        whole.edges[at],
        rank(crossed, at),
        new_corner,
        new_face,
        piece.planes,
        piece.points,
      )
    }
  }

  claim result.is_of(piece)

  var draft = Draft { edges: [0; max_packed_edges], count: 0, tips: [0; nibble_values] }
  var crossing = 0
  each_bit(kept, at => {
    invariant crossing == rank(crossed, at), draft.is_of(piece)

    edge = whole.edges[at]

    // A corner that's cut away has the new index 0, and the crossings come before the other
    // corners. So this only replaces one that's cut away.
    start = max(new_corner[nibble(edge, 0)], crossing)
    end = max(new_corner[nibble(edge, 1)], crossing)
    crossing += Int((crossed >> at) & 1)
    prove crossing == rank(crossed, at + 1)
    draft.add(start, end, new_face[nibble(edge, 2)], new_face[nibble(edge, 3)], piece)
  })

  draft
}

inline fn Draft.add(
  edit self,
  start: Nibble,
  end: Nibble,
  left: Nibble,
  right: Nibble,
  piece: ProofOnly<Shape>,
) {
  proved require @is_of(piece), is_left_of_edge(start, end, left, right, piece.planes, piece.points)
  claim @is_of(piece)

  @edges[@count] = pack(start, end, left, right)
  @count += 1
  @tips[left] = with_tips(@tips[left], start, end)
  @tips[right] = with_tips(@tips[right], end, start)
}

inline fn with_tips(tips: u32, start: Nibble, end: Nibble) -> u32 {
  claim every k in 0..nibble_values {
    has_bit(starts_in(result), k) == (has_bit(starts_in(tips), k) or k == start)
  }

  claim every k in 0..nibble_values {
    has_bit(ends_in(result), k) == (has_bit(ends_in(tips), k) or k == end)
  }

  tips | (u32(1) << start) | ((u32(1) << nibble_values) << end)
}

inline fn starts_in(tips: u32) -> u16 { u16.wrap(tips) }
inline fn ends_in(tips: u32) -> u16 { u16(tips >> nibble_values) }

// Adds the edges around the cap. `rim` has the corners that are on it.
inline fn Draft.closed(self, rim: u16, cap: Nibble, tags: Tags, piece: ProofOnly<Shape>) -> Packed {
  proved require @is_of(piece), cap == piece.planes.size - 1
  proved require are_on_cap(rim, piece.points, piece.planes[cap])
  claim every edge in result.edge_list() { is_edge(edge, piece.planes, piece.points) }

  var edges = @edges
  var count = @count
  var face_corners = [u16(0); max_packed_faces]
  var cap_corners = u16(0)
  for face in 0..cap {
    invariant @count <= count <= max_packed_edges, face <= max_packed_faces
    invariant every at in 0..@count { edges[at] == @edges[at] }
    invariant every k in 0..face { face_corners[k] == (starts_in(@tips[k]) | ends_in(@tips[k])) }
    invariant every at in @count..count {
      is_cap_edge(unpack(edges[at]), face, cap, face_corners, cap_corners, piece)
    }

    (starts, ends) = (starts_in(@tips[face]), ends_in(@tips[face]))
    face_corners[face] = starts | ends
    if starts == ends { continue }

    // A face that was cut has an end that no edge starts from, and a start that no edge ends at.
    (exit, entry) = (loose_tip(ends, starts, rim), loose_tip(starts, ends, rim))
    proof halves.face_is_closed(
      piece.points[exit],
      piece.points[entry],
      piece.planes[face],
      piece.planes[cap],
      piece.points,
    )
    edges[count] = pack(exit, entry, face, cap)
    count += 1
    cap_corners = with_bits(cap_corners, exit, entry)
  }

  face_corners[cap] = cap_corners
  Packed { edges, face_corners, tags, edge_count: u8(count) }
}

inline fn loose_tip(tips: u16, others: u16, rim: u16) -> Nibble {
  claim has_bit(tips, result), has_bit(rim, result)

  loose = tips & ~others & rim
  if loose == 0 { panic("a face is a closed ring") }
  masks.first_set_bit(loose)
}

spec fn are_on_cap(corners: u16, points: [Fraction], cap: Plane) -> Bool {
  every k in 0..nibble_values {
    if has_bit(corners, k) { k < points.size and points[k].height(row(cap)) == 0 }
  }
}

// The last of the planes is the cap.
spec fn is_left_of_edge(
  start: Int,
  end: Int,
  left: Int,
  right: Int,
  planes: [Plane],
  points: [Fraction],
) -> Bool {
  0 <= start < points.size
    and 0 <= end < points.size
    and 0 <= left < planes.size - 1
    and 0 <= right < planes.size - 1
    and is_remnant(
      points[start],
      points[end],
      planes[left],
      planes[right],
      planes[planes.size - 1],
      points,
    )
}

spec fn is_renumbered(
  edge: u16,
  crossing: Int,
  new_corner: [u8; nibble_values],
  new_face: [u8; nibble_values],
  planes: [Plane],
  points: [Fraction],
) -> Bool {
  start = max(Int(new_corner[nibble(edge, 0)]), crossing)
  end = max(Int(new_corner[nibble(edge, 1)]), crossing)
  is_left_of_edge(start, end, new_face[nibble(edge, 2)], new_face[nibble(edge, 3)], planes, points)
}

spec fn Draft.is_of(self, piece: Shape) -> Bool {
  @count <= max_packed_edges
    and (every at in 0..@count { @has_tips_of(unpack(@edges[at]), piece) })
    and every face in 0..nibble_values { are_tips(@tips[face], face, piece) }
}

spec fn Draft.has_tips_of(self, edge: Edge, piece: Shape) -> Bool {
  is_edge(edge, piece.planes, piece.points)
    and edge.left < min(piece.planes.size - 1, nibble_values)
    and edge.right < min(piece.planes.size - 1, nibble_values)
    and has_bit(starts_in(@tips[edge.left]), edge.start)
    and has_bit(ends_in(@tips[edge.left]), edge.end)
    and has_bit(starts_in(@tips[edge.right]), edge.end)
    and has_bit(ends_in(@tips[edge.right]), edge.start)
}

// Each of them is on the face, and an end that's on the cap is an exit.
spec fn are_tips(tips: u32, face: Int, piece: Shape) -> Bool {
  every k in 0..nibble_values {
    if has_bit(starts_in(tips), k) or has_bit(ends_in(tips), k) {
      0 <= face < piece.planes.size
        and k < piece.points.size
        and piece.points[k].height(row(piece.planes[face])) == 0
        and if has_bit(ends_in(tips), k)
            and piece.points[k].height(row(piece.planes[piece.planes.size - 1])) == 0 {
              is_exit(
                piece.points[k],
                piece.planes[face],
                piece.planes[piece.planes.size - 1],
                piece.points,
              )
            }
    }
  }
}

spec fn is_cap_edge(
  edge: Edge,
  faces_done: Int,
  cap: Int,
  face_corners: [u16],
  cap_corners: u16,
  piece: Shape,
) -> Bool {
  is_edge(edge, piece.planes, piece.points)
    and edge.left < min(faces_done, face_corners.size)
    and edge.right == cap
    and has_bit(face_corners[edge.left], edge.start)
    and has_bit(face_corners[edge.left], edge.end)
    and has_bit(cap_corners, edge.start)
    and has_bit(cap_corners, edge.end)
}

proof fn face_is_kept(face_corners: u16, inside: u16, start: Int, end: Int) {
  require has_bit(face_corners, start), has_bit(face_corners, end)
  require has_bit(inside, start) or has_bit(inside, end)
  claim (face_corners & inside) != 0
}

spec fn are_new_corners(
  new_corner: [u8; nibble_values],
  whole: Shape,
  first: Int,
  cap: Plane,
  points: [Fraction],
) -> Bool {
  whole.points.size <= max_packed_corners and every k in 0..whole.points.size {
    if whole.height(k, cap) > 0 {
      new_corner[k] == 0
    } else {
      first <= new_corner[k] < points.size and points[new_corner[k]] == whole.points[k]
    }
  }
}

proof fn edge_is_renumbered(
  whole: Shape,
  at: Int,
  packed: u16,
  crossings: [Fraction],
  new_corner: [u8; nibble_values],
  new_face: [u8; nibble_values],
  planes: [Plane],
  points: [Fraction],
) {
  spec edge = unpack(packed)
  spec cap = planes[planes.size - 1]
  spec crossing = whole.crossing_count(at, cap)

  require planes.size > 0, whole.is_convex(), whole.has_crossings(crossings, whole.edges.size, cap)
  require 0 <= at < whole.edges.size,
    whole.edges[at] == edge,
    is_edge(edge, whole.planes, whole.points)
  require whole.height(edge.start, cap) < 0 or whole.height(edge.end, cap) < 0
  require crossings.size <= points.size, every k in 0..crossings.size { points[k] == crossings[k] }
  require are_new_corners(new_corner, whole, crossings.size, cap, points)
  require every point in points { is_among(point, whole.points) }
  require new_face[edge.left] < planes.size - 1,
    planes[new_face[edge.left]] == whole.planes[edge.left]
  require new_face[edge.right] < planes.size - 1,
    planes[new_face[edge.right]] == whole.planes[edge.right]

  claim is_renumbered(packed, crossing, new_corner, new_face, planes, points)

  halves.count_grows(whole, at, whole.edges.size, cap)
  first = max(Int(new_corner[edge.start]), crossing)
  last = max(Int(new_corner[edge.end]), crossing)
  halves.edge_is_kept(whole, at, cap, points[first], points[last], points)
}
