// Neighbors usually have the very same planes where they meet. What they share can then be read
// from their outlines, without finding any corner's side.
//
// Say that some planes bound both solids, but from opposite sides. All that the solids share is on
// those planes, where each of them has a face, an edge or a corner. If every other plane that
// touches the second solid's part bounds the first solid too, then the first one's part is inside
// the second's, and so is exactly what they share.

part of polyhedra

// A hash of each of a solid's planes, which is the same for a plane and its flip.
type Tags { of_planes: [u16; 16] = [0; 16] }

// `corners` has a bit for each corner that's shared, and `faces` for each face that's against the
// other solid. They're the first solid's.
data Abutment { corners: u16, faces: u16 }

fn Tags.new(planes: [Plane]) -> Tags {
  var tags = Tags {}
  if planes.size > max_packed_faces { return tags }

  for index, plane in planes {
    sum = plane.a *% 0x1e37_79b9_7f4a_7c15
      +% plane.b *% 0x42b2_ae3d_27d4_eb4f
      +% plane.c *% 0x1656_67b1_9e37_79f9
      +% plane.d *% 0x517c_c1b7_2722_0a95
    tags.of_planes[index] = u16.wrap((sum *% sum) >> 48) | 1
  }

  tags
}

// Returns none if their planes alone don't settle it.
inline fn Solid.abutment(self, other: Solid) -> Abutment? {
  :packed(own) = @outline else return none
  :packed(others) = other.outline else return none

  var corners = ~u16(0), other_corners = ~u16(0), faces = u16(0), unmatched = u16(0)
  for at, plane in other.planes {
    tag = other.tags.of_planes[at]
    index = masks.first_set_bit(masks.bitmask_x16(k => @tags.of_planes[k] == tag))
    if index >= @planes.size {
      unmatched |= others.face_corners[at]
    } else if @planes[index] == plane {} else if @planes[index] == plane.flipped() {
      corners &= own.face_corners[index]
      other_corners &= others.face_corners[at]
      faces |= u16(1) << index
    } else {
      unmatched |= others.face_corners[at]
    }
  }

  if faces == 0 or (other_corners & unmatched) != 0 { return none }
  Abutment { corners: if other_corners == 0 { 0 } else { corners }, faces }
}

// A segment runs the way that it does around the first face that it's on.
inline fn Solid.shared_part(self, abutment: Abutment) -> Region {
  Abutment { corners, faces } = abutment
  if corners == 0 { return :empty }

  (first, rest) = (masks.first_set_bit(corners), masks.clear_first_set_bit(corners))
  if rest == 0 { return :point(@corners[first]) }

  left = masks.first_set_bit(faces)
  more_faces = masks.clear_first_set_bit(faces)
  if more_faces == 0 { return :face(@face(left)) }

  :packed(own) = @outline else panic("only a packed solid abuts")
  (second, right) = (masks.first_set_bit(rest), masks.first_set_bit(more_faces))
  start = if own.has_edge(first, second, left, right) { first } else { second }
  :segment(Segment(@corners[start], @corners[first + second - start]))
}
