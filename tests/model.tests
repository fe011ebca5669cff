// A slow, plain version of the geometry, in integers of any size. It reads the coefficients of
// planes, and calls nothing else of the package's.

import big { Integer }
import solids { Offset, Plane, Side }

// The point (x/w, y/w, z/w) as [x, y, z, w], with w positive.
pub data Spot { parts: List<Integer> }

pub fn determinant(rows: [List<Integer>]) -> Integer {
  var sum = Integer.from_int(0)
  for i in 0..3 {
    (j, k) = ((i + 1) % 3, (i + 2) % 3)
    sum = sum.add(rows[0][i].mul(rows[1][j].mul(rows[2][k]).sub(rows[1][k].mul(rows[2][j]))))
  }

  sum
}

// Solves three planes' equations by Cramer's rule.
pub fn meet(planes: [Plane]) -> Spot? {
  normals = planes.map(plane => [plane.a, plane.b, plane.c].map(n => Integer.from_int(n)))
  w = determinant(normals)
  if w.is_zero() { return none }

  numerators = List.filled_by(3, column => {
    var rows = copy normals
    for row, plane in planes { rows[row][column] = Integer.from_int(plane.d) }
    determinant(rows).mul_int(w.sign())
  })

  Spot { parts: numerators + [w.abs()] }
}

pub fn Spot.side(self, plane: Plane) -> Side {
  sum = @parts[0].mul_int(plane.a).add(@parts[1].mul_int(plane.b)).add(@parts[2].mul_int(plane.c))
  order = sum.compare(@parts[3].mul_int(plane.d))
  if order < 0 { :below } else if order == 0 { :on } else { :above }
}

pub fn Spot.is_at(self, other: Spot) -> Bool {
  [0, 1, 2].all(i => @parts[i].mul(other.parts[3]) == other.parts[i].mul(@parts[3]))
}

pub fn Spot.moved(self, offset: Offset) -> Spot {
  w = @parts[3]
  Spot { parts: List.filled_by(3, axis => @parts[axis].add(w.mul_int(offset[axis]))) + [w] }
}

// A point that's strictly inside the solid that has these corners.
pub fn middle(spots: [Spot]) -> Spot {
  var parts = List.filled(4, Integer.from_int(0))
  for spot in spots {
    for i in 0..4 { parts[i] = parts[i].add(spot.parts[i]) }
  }

  Spot { parts }
}

// The corners of the region that's on or below all of the planes, found by trying every three.
pub fn corners(planes: [Plane]) -> List<Spot> {
  var found = List<Spot>()
  for i, p in planes {
    for j, q in planes[..i] {
      for r in planes[..j] {
        spot = meet([p, q, r]) else continue
        if planes.any(plane => spot.side(plane) is :above) { continue }
        if not found.any(other => other.is_at(spot)) { found.push(spot) }
      }
    }
  }

  found
}

// The dimension of the bounded region that has these planes and corners, or -1 if it's empty.
pub fn dimension(planes: [Plane], spots: [Spot]) -> Int {
  if spots.size < 3 { return spots.size - 1 }
  if planes.any(plane => spots.all(spot => spot.side(plane) is :on)) { 2 } else { 3 }
}

pub fn are_same(first: [Spot], second: [Spot]) -> Bool {
  first.size == second.size
    and first.all(spot => second.any(other => other.is_at(spot)))
    and second.all(spot => first.any(other => other.is_at(spot)))
}

// Whether the path from p by q to r turns left, seen from above the plane.
pub fn turns_left(plane: Plane, p: Spot, q: Spot, r: Spot) -> Bool {
  normal = [plane.a, plane.b, plane.c].map(n => Integer.from_int(n))
  determinant([direction(p, q), direction(q, r), normal]).sign() > 0
}

fn direction(start: Spot, end: Spot) -> List<Integer> {
  List.filled_by(3, i => end.parts[i].mul(start.parts[3]).sub(start.parts[i].mul(end.parts[3])))
}

// An exact volume or area, in lowest terms.
pub data Ratio { numerator: Integer, denominator: Integer }

pub fn Ratio.new(numerator: Int, denominator: Int = 1) -> Ratio {
  reduced(Integer.from_int(numerator), Integer.from_int(denominator))
}

// The signed volume of the tetrahedron between the origin and a triangle.
pub fn volume_under(p: Spot, q: Spot, r: Spot) -> Ratio {
  scale = p.parts[3].mul(q.parts[3]).mul(r.parts[3])
  reduced(determinant([p.parts, q.parts, r.parts]), scale.mul_int(6))
}

// The signed area of a triangle on the plane, times the length of the plane's normal.
pub fn scaled_area(plane: Plane, p: Spot, q: Spot, r: Spot) -> Ratio {
  normal = [plane.a, plane.b, plane.c].map(n => Integer.from_int(n))
  scale = p.parts[3].mul(q.parts[3]).mul(q.parts[3]).mul(r.parts[3])
  reduced(determinant([direction(p, q), direction(q, r), normal]), scale.mul_int(2))
}

pub fn Ratio.add(self, other: Ratio) -> Ratio {
  sum = @numerator.mul(other.denominator).add(other.numerator.mul(@denominator))
  reduced(sum, @denominator.mul(other.denominator))
}

fn reduced(numerator: Integer, denominator: Integer) -> Ratio {
  divisor = Integer.from_sign_and_magnitude(false, numerator.magnitude.gcd(denominator.magnitude))
  parts = [numerator, denominator].map(n => n.div_rem_floor(divisor) else panic("zero denominator"))
  Ratio { numerator: parts[0].quotient, denominator: parts[1].quotient }
}
