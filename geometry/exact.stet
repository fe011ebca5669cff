// The geometry that claims are stated in. Its integers have no limit, and none of it is compiled.

import ./corners { Side }
import ./planes { Offset, Plane, Point }

// The point (x/w, y/w, z/w), if w is positive. If w is zero, it's a direction.
pub spec data Fraction { x: Int, y: Int, z: Int, w: Int }

// A plane's coefficients. A proof can also use planes that are too large for a Plane.
pub spec data Row { a: Int, b: Int, c: Int, d: Int }

pub spec fn row(plane: Plane) -> Row { Row { a: plane.a, b: plane.b, c: plane.c, d: plane.d } }

pub spec fn Row.flipped(self) -> Row { Row { a: -@a, b: -@b, c: -@c, d: -@d } }

pub spec fn Row.moved(self, offset: Offset) -> Row {
  Row { ..self, d: @d + @a * offset[0] + @b * offset[1] + @c * offset[2] }
}

// The value of a*x + b*y + c*z - d at the point, times w.
pub spec fn Fraction.height(self, plane: Row) -> Int {
  opaque

  plane.a * @x + plane.b * @y + plane.c * @z - plane.d * @w
}

pub spec fn Fraction.side(self, plane: Plane) -> Side { side_at(@height(row(plane))) }

spec fn side_at(height: Int) -> Side {
  if height < 0 { :below } else if height == 0 { :on } else { :above }
}

pub spec fn Fraction.is_at(self, other: Fraction) -> Bool {
  @x * other.w == other.x * @w and @y * other.w == other.y * @w and @z * other.w == other.z * @w
}

pub spec fn Fraction.moved(self, offset: Offset) -> Fraction {
  Fraction { x: @x + offset[0] * @w, y: @y + offset[1] * @w, z: @z + offset[2] * @w, w: @w }
}

// Whether the point is in the solid that the planes bound, which includes its surface.
pub spec fn Fraction.is_in(self, planes: [Plane]) -> Bool {
  every plane in planes { @height(row(plane)) <= 0 }
}

// Whether the point is in that solid, and not on its surface.
pub spec fn Fraction.is_inside(self, planes: [Plane]) -> Bool {
  every plane in planes { @height(row(plane)) < 0 }
}

// Whether the point is in the box from `low` to `high`, which includes its surface.
pub spec fn Fraction.is_between(self, low: Point, high: Point) -> Bool {
  low[0] * @w <= @x <= high[0] * @w
    and low[1] * @w <= @y <= high[1] * @w
    and low[2] * @w <= @z <= high[2] * @w
}

// Where three planes meet, by Cramer's rule.
pub spec fn meet(p: Row, q: Row, r: Row) -> Fraction {
  opaque

  Fraction {
    x: p.b * (q.c * r.d - q.d * r.c)
      - p.c * (q.b * r.d - q.d * r.b)
      + p.d * (q.b * r.c - q.c * r.b),
    y: p.a * (q.d * r.c - q.c * r.d)
      - p.d * (q.a * r.c - q.c * r.a)
      + p.c * (q.a * r.d - q.d * r.a),
    z: p.a * (q.b * r.d - q.d * r.b)
      - p.b * (q.a * r.d - q.d * r.a)
      + p.d * (q.a * r.b - q.b * r.a),
    w: p.a * (q.b * r.c - q.c * r.b)
      - p.b * (q.a * r.c - q.c * r.a)
      + p.c * (q.a * r.b - q.b * r.a),
  }
}

// A corner, or anything that stands for one.
pub trait Placed {
  spec point(self) -> Fraction
}
