// A slow, plain version of the geometry, in integers of any size. It reads the coefficients of
// planes, and calls nothing else of the package's.

import big { Integer }
import solids { Plane, Side }

// The point (x/w, y/w, z/w) as [x, y, z, w], with w positive.
pub data Spot { parts: List<Integer> }

pub fn determinant(rows: [List<Integer>]) -> Integer {
  var sum = Integer.from_int(0)
  for i in 0..3 {
    (j, k) = ((i + 1) % 3, (i + 2) % 3)
    sum = sum.add(rows[0][i].mul(rows[1][j].mul(rows[2][k]).sub(rows[1][k].mul(rows[2][j]))))
  }

  sum
}

// Solves three planes' equations by Cramer's rule.
pub fn meet(planes: [Plane]) -> Spot? {
  normals = planes.map(plane => [plane.a, plane.b, plane.c].map(n => Integer.from_int(n)))
  w = determinant(normals)
  if w.is_zero() { return none }

  numerators = List.filled_by(3, column => {
    var rows = copy normals
    for row, plane in planes { rows[row][column] = Integer.from_int(plane.d) }
    determinant(rows).mul_int(w.sign())
  })

  Spot { parts: numerators + [w.abs()] }
}

pub fn Spot.side(self, plane: Plane) -> Side {
  sum = @parts[0].mul_int(plane.a).add(@parts[1].mul_int(plane.b)).add(@parts[2].mul_int(plane.c))
  order = sum.compare(@parts[3].mul_int(plane.d))
  if order < 0 { :below } else if order == 0 { :on } else { :above }
}
