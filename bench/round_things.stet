// Round things, as solids with many sides.

import math { tau }
import solids { Plane, Property, Solid }
import ./numbers { whole }

pub fn plot() -> Property { Property([Solid.box([-30_000; 3], [30_000; 3])]) }

// The part of a convex property that's on or below all of the planes.
pub fn within(block: Property, planes: [Plane]) -> Property {
  Property([Solid(block.parts[0].planes + planes)])
}

// The sides of an upright shaft, in order round it.
pub fn round(count: Size, radius: Int) -> List<Plane> {
  List.filled_by(count, k => {
    t = tau * F64(k) / F64(count)
    (a, b) = (whole(1e5 * t.cos()), whole(1e5 * t.sin()))
    Plane(a, b, 0, whole(F64(radius) * F64(a * a + b * b).sqrt()))
  })
}

// The faces of a ball of radius 20,000, in a spiral from its top.
pub fn ball(count: Size) -> List<Plane> {
  List.filled_by(count, k => {
    h = 1.0 - F64(2 * k + 1) / F64(count)
    (s, t) = ((1.0 - h * h).sqrt(), 2.399963229728653 * F64(k))
    Plane(whole(1e5 * s * t.cos()), whole(1e5 * s * t.sin()), whole(1e5 * h), 2_000_000_000)
  })
}

// The sides of a cone whose tip is at the origin, and then its base.
pub fn cone(count: Size) -> List<Plane> {
  sides = List.filled_by(count, k => {
    t = tau * F64(k) / F64(count)
    Plane(whole(1e6 * t.cos()), whole(1e6 * t.sin()), 1_000_000, 0)
  })

  sides + [Plane(0, 0, -1, 10_000)]
}

// Each wedge is beyond one side of a shaft and within the side before. Together they're the rest of
// the block, and every one of the sides goes through some of them.
pub fn wedges(block: Property, sides: [Plane]) -> List<Solid> {
  List.filled_by(sides.size, k => {
    Solid(block.parts[0].planes + [sides[k].flipped(), sides[(k - 1).floor_mod(sides.size)]])
  })
}

// A curved, gently rising tunnel of overlapping rings, which are a meter apart and have 32 sides.
pub fn tunnel(length: Size) -> Property {
  Property(List.filled_by(length, k => {
    (cos, sin) = ((F64(k) / 1000.0).cos(), (F64(k) / 1000.0).sin())
    center = [1e6 * cos, 1e6 * sin, 5.0 * F64(k) - 40_000.0]
    sides = List.filled_by(32, side => {
      t = tau * F64(side) / 32.0
      facing([cos * t.cos(), sin * t.cos(), t.sin()], center, 3000.0)
    })

    Solid(
      sides + [facing([-sin, cos, 0.0], center, 510.0), facing([sin, -cos, 0.0], center, 510.0)]
    )
  }))
}

// The plane with this unit normal that's `reach` beyond the point.
fn facing(normal: [F64; 3], point: [F64; 3], reach: F64) -> Plane {
  (a, b, c) = (whole(1e5 * normal[0]), whole(1e5 * normal[1]), whole(1e5 * normal[2]))
  Plane(a, b, c, whole(F64(a) * point[0] + F64(b) * point[1] + F64(c) * point[2] + 1e5 * reach))
}
