// Exact volumes. These are the only numbers in the package that have no fixed width.

import big { Integer }
import parallel
import ./corners { Corner }
import ./faces { Face }
import ./wide { Wide }

// With fewer terms than this, half of a sum isn't worth handing to another thread.
const min_shared_terms = 256

// A fraction in lowest terms, with a positive denominator. So `==` compares values.
pub type Volume { pub readonly numerator: Integer, pub readonly denominator: Integer }

pub Volume is Equal

pub Volume is Shown {
  fn text(self) -> Text {
    if @denominator.to_int() == 1 { "{@numerator}" } else { "{@numerator}/{@denominator}" }
  }
}

pub fn Volume.new(numerator: Int, denominator: Int = 1) -> Volume {
  require numerator >= 0, denominator > 0

  reduced(Integer.from_int(numerator), Integer.from_int(denominator))
}

// Only a factor that the denominators share can cancel. Finding that first keeps it cheap to add a
// short fraction to a long one.
pub fn Volume.add(self, other: Volume) -> Volume {
  common = gcd(@denominator, other.denominator)
  (own, others) = (divided(@denominator, common), divided(other.denominator, common))
  sum = reduced(@numerator.mul(others).add(other.numerator.mul(own)), common)
  Volume { numerator: sum.numerator, denominator: sum.denominator.mul(own).mul(others) }
}

// Returns -1, 0 or 1, as this volume is less than, equal to or greater than the other.
pub fn Volume.compare(self, other: Volume) -> Int {
  @numerator.mul(other.denominator).compare(other.numerator.mul(@denominator))
}

// The nearest float. No solid is too large for one, but a sum can be, and is then infinite.
pub fn Volume.to_float(self) -> F64 { @numerator.divide_to_float(@denominator) else F64.infinity() }

// Adds the halves of the list separately, so that few of the sums are long.
internal fn total(volumes: [Volume]) -> Volume {
  decreases volumes.size

  if volumes.size <= 1 { return volumes.first() else Volume(0) }
  (earlier, later) = (volumes[..volumes.size / 2], volumes[volumes.size / 2..])
  if volumes.size < min_shared_terms { return total(earlier).add(total(later)) }

  (first, second) = parallel.both_complete(() => total(earlier), () => total(later))
  first.add(second)
}

// The volume between a face and the origin, which is negative if the origin is above the face. So
// those of a solid's faces add up to its own.
internal fn pyramid_on(face: Face) -> Volume {
  ring = face.corners.map(corner => exact_position(corner))
  total(List.filled_by(ring.size - 2, at => tetrahedron_on(ring[0], ring[at + 1], ring[at + 2])))
}

// The point (x/w, y/w, z/w).
data Position { x: Integer, y: Integer, z: Integer, w: Integer }

fn exact_position(corner: Corner) -> Position {
  [x, y, z, w] = corner.determinants()
  Position { x: integer(x), y: integer(y), z: integer(z), w: integer(w) }
}

fn integer(wide: Wide) -> Integer {
  Integer.from_int(wide.high).shl(64).add_int(wide.middle).shl(64).add_int(wide.low)
}

fn tetrahedron_on(p: Position, q: Position, r: Position) -> Volume {
  along_x = p.x.mul(q.y.mul(r.z).sub(q.z.mul(r.y)))
  along_y = p.y.mul(q.z.mul(r.x).sub(q.x.mul(r.z)))
  along_z = p.z.mul(q.x.mul(r.y).sub(q.y.mul(r.x)))
  reduced(along_x.add(along_y).add(along_z), p.w.mul(q.w).mul(r.w).mul_int(6))
}

fn reduced(numerator: Integer, denominator: Integer) -> Volume {
  common = gcd(numerator, denominator)
  Volume { numerator: divided(numerator, common), denominator: divided(denominator, common) }
}

fn gcd(first: Integer, second: Integer) -> Integer {
  first.magnitude.gcd(second.magnitude).to_integer()
}

fn divided(number: Integer, factor: Integer) -> Integer {
  division = number.div_rem_floor(factor) else panic("a denominator has no factor of zero")
  division.quotient
}
