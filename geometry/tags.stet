// Short hashes of planes, for finding those that two solids have in common. They only suggest which
// planes to compare, so it's merely slower when two are the same by chance.

import masks
import ./capacity { max_packed_faces }
import ./planes { Plane }

// `masks.bitmask_x16` tests this many tags side by side, which has to be all of a solid's.
const lanes = 16

expect max_packed_faces <= lanes

// One for each of a solid's planes, and then zeros.
pub data Tags { of_planes: [u16; max_packed_faces] = [0; max_packed_faces] }

// A plane's tag and its flip's differ in just the lowest bit.
pub inline fn tag_of(plane: Plane) -> u16 {
  sum = plane.a *% 0x1e37_79b9_7f4a_7c15
    +% plane.b *% 0x42b2_ae3d_27d4_eb4f
    +% plane.c *% 0x1656_67b1_9e37_79f9
    +% plane.d *% 0x517c_c1b7_2722_0a95
  (u16.wrap((sum *% sum) >> 48) & ~1) | u16(sum < 0)
}

inline fn Tags.row(self) -> [u16; lanes] {
  var row = [u16(0); lanes]
  for k in 0..lanes {
    row[k] = if k < max_packed_faces { @of_planes[k] } else { 0 }
  }

  row
}

// The index of the first plane that has the tag. It's past the last plane if none does.
pub inline fn Tags.find(self, tag: u16) -> Int {
  masks.first_set_bit(masks.bitmask_x16(k => k < max_packed_faces and @of_planes[k] == tag))
}

// A bit for each plane that seems to be among the other's, and a bit for each whose flip does.
pub inline fn Tags.matches(self, other: Tags) -> (u16, u16) {
  row = @row()
  var nearest = [u16.max_value(); lanes]
  for index in 0..max_packed_faces {
    tag = other.of_planes[index]
    for k in 0..lanes { nearest[k] = min(nearest[k], row[k] ^ tag) }
  }

  (masks.bitmask_x16(k => nearest[k] == 0), masks.bitmask_x16(k => nearest[k] == 1))
}
