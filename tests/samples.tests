// Random geometry for the tests.

import random { Rng }
import solids { Plane, Solid, max_coefficient }
import ../bench/numbers { signed }

// Coefficients this small often make planes that are parallel, or share a line or a point.
pub fn small_plane(edit rng: Rng) -> Plane {
  loop {
    (a, b, c) = (signed(edit rng, 1), signed(edit rng, 1), signed(edit rng, 2))
    if a != 0 or b != 0 or c != 0 { return Plane(a, b, c, signed(edit rng, 3)) }
  }
}

// A plane with coefficients of up to `limit`, which passes within a unit or so of the origin.
pub fn large_plane(edit rng: Rng, limit: Int) -> Plane {
  Plane(
    signed(edit rng, limit),
    signed(edit rng, limit),
    1 + rng.below(limit),
    signed(edit rng, limit),
  )
}

pub fn cube(radius: Int) -> Solid { Solid.box([-radius; 3], [radius; 3]) }

// A small box near the origin, with a few parts cut away.
pub fn small_solid(edit rng: Rng) -> Solid {
  low = [rng.below(3) - 2, rng.below(3) - 2, rng.below(3) - 2]
  high = [low[0] + 1 + rng.below(3), low[1] + 1 + rng.below(3), low[2] + 1 + rng.below(3)]
  var solid = Solid.box(low, high)
  for _ in 0..rng.below(6) {
    if solid.cut(small_plane(edit rng)) is :split(pieces) { solid = pieces.below }
  }

  solid
}

// A change of coordinates, which makes small planes large. Planes that met exactly still do, unless
// it also nudges each one, and then they miss by a hair.
pub type Warp { matrix: [[Int; 4]; 4], nudge: Int }

// Corners take one, two or three words, depending on the scale that's drawn.
pub fn Warp.new(edit rng: Rng) -> Warp {
  scale = [2, 1 << 19, 1 << 30, 1 << 41, max_coefficient / 8][rng.below(5)]
  var matrix = [[0; 4]; 4]
  for row in 0..3 {
    for column in 0..4 { matrix[row][column] = signed(edit rng, scale / 4) }
  }

  // The diagonal outweighs the rest, so the change can be undone.
  for i in 0..4 { matrix[i][i] = scale - rng.below(scale / 2) }
  Warp { matrix, nudge: Int(rng.below(3) == 0) }
}

pub fn Warp.apply(self, plane: Plane, edit rng: Rng) -> Plane {
  var out = [0, 0, 0, signed(edit rng, @nudge)]
  for row, coefficient in [plane.a, plane.b, plane.c, plane.d] {
    for column in 0..4 { out[column] += coefficient * @matrix[row][column] }
  }

  Plane(out[0], out[1], out[2], out[3])
}

pub fn Warp.planes(self, solid: Solid, edit rng: Rng) -> List<Plane> {
  solid.planes.map(plane => @apply(plane, edit rng))
}
