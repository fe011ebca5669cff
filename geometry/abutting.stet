// Neighbors usually have the very same planes where they meet. What they share can then be read
// from their outlines, without finding any corner's side.
//
// Say that some planes bound both solids, but from opposite sides. All that the solids share is on
// those planes, where each of them has a region: a face, an edge or a corner. If every other plane
// that touches the second solid's region bounds the first solid too, then the first one's region is
// inside the second's, and so is exactly what they share.

part of polyhedra

// `corners` has a bit for each corner that's shared, and `faces` for each face that's against the
// other solid. They're the first solid's.
data Abutment { corners: u16, faces: u16 }

// Returns none if their planes alone don't settle it.
inline fn Solid.abutment(self, other: Solid) -> Abutment? {
  claim if result is not none { @is_against(other) }

  :packed(own) = @outline else return none
  :packed(others) = other.outline else return none
  (planes, other_planes) = (@planes[..], other.planes[..])

  (same, against) = others.tags.matches(own.tags)
  all = (u64(1) << other_planes.size) - 1
  var corners = ~u16(0), other_corners = ~u16(0), faces = 0, rest = against & all
  if rest == 0 { return none }
  while rest != 0 {
    invariant rest == against & all or @is_against(other)

    at = masks.first_set_bit(rest)

    // Turning a tag's lowest bit over gives the tag of the flipped plane.
    index = own.tags.find(others.tags.of_planes[at] ^ 1)
    if at >= other_planes.size or index >= planes.size { return none }
    if planes[index] != other_planes[at].flipped() { return none }

    corners &= own.face_corners[index]
    other_corners &= others.face_corners[at]
    faces |= 1 << index
    rest = masks.clear_first_set_bit(rest)
  }

  // Each face that touches the other's region has to be on a plane of this solid's too.
  if (others.faces_at(other_corners) & ~(against | same)) != 0 { return none }

  // That trusted `same`, but tags can match by chance. So its planes are compared in full, as those
  // of `against` were.
  rest = same & all
  while rest != 0 {
    at = masks.first_set_bit(rest)
    index = own.tags.find(others.tags.of_planes[at])
    if index >= planes.size or planes[index] != other_planes[at] { return none }
    rest = masks.clear_first_set_bit(rest)
  }

  Abutment { corners: if other_corners == 0 { 0 } else { corners }, faces: u16(faces) }
}

// A segment runs the way that it does around the first face that it's on.
inline fn Solid.shared_region(self, other: Solid, abutment: Abutment) -> Region {
  claim result is not :solid(_), every point in result.points() { points_of(@corners).has(point) }

  Abutment { corners, faces } = abutment
  if corners == 0 { return :empty }

  (first, rest) = (masks.first_set_bit(corners), masks.clear_first_set_bit(corners))
  if rest == 0 { return :point(@corners[first]) }

  left = masks.first_set_bit(faces)
  more_faces = masks.clear_first_set_bit(faces)
  if more_faces == 0 {
    // A caller that's going through a list of contacts will soon want the other's corners too.
    for index in 0..other.corners.size { other.corners.prefetch(index) }
    return :face(@face(left))
  }

  :packed(own) = @outline else panic("only a packed solid abuts")
  (second, right) = (masks.first_set_bit(rest), masks.first_set_bit(more_faces))
  start = if own.has_edge(first, second, left, right) { first } else { second }
  :segment(Segment(@corners[start], @corners[first + second - start]))
}
