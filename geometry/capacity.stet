// What fits in a packed outline. Change `max_packed_faces`, and the other limits follow.

pub const max_packed_faces = 10

// By Euler's formula, a solid with that many faces has no more corners and edges than these.
pub const max_packed_corners = 2 * max_packed_faces - 4
pub const max_packed_edges = 3 * max_packed_faces - 6

// The index of a corner or a face is a nibble, and a set of them is a u16, with a bit for each of
// this many. A table with this many entries takes any index without a test.
pub const nibble_values = 16

pub type Nibble = Int where 0 <= it < nibble_values

// More faces would need wider indexes.
expect max_packed_corners <= nibble_values

// `Packed.edges_where` tests the edges in two masks of sixteen, which may overlap.
expect 16 <= max_packed_edges <= 32
