// Round things, as solids with many sides.

import math { tau }
import solids { Plane, Point, Property, Solid }

pub fn plot() -> Property { Property([Solid.box([-30_000; 3], [30_000; 3])]) }

// The part of a convex property that's on or below all of the planes.
pub fn within(block: Property, planes: [Plane]) -> Property {
  Property([Solid(block.parts[0].planes + planes)])
}

// The sides of an upright shaft, in order round it.
pub fn round(count: Size, radius: Int) -> List<Plane> {
  List.filled_by(count, k => {
    t = tau * F64(k) / F64(count)
    (a, b) = (whole(1e5 * t.cos()), whole(1e5 * t.sin()))
    Plane(a, b, 0, whole(F64(radius) * F64(a * a + b * b).sqrt()))
  })
}

// The faces of a ball of radius 20,000, in a spiral from its top.
pub fn ball(count: Size) -> List<Plane> {
  List.filled_by(count, k => {
    h = 1.0 - F64(2 * k + 1) / F64(count)
    (s, t) = ((1.0 - h * h).sqrt(), 2.399963229728653 * F64(k))
    Plane(whole(1e5 * s * t.cos()), whole(1e5 * s * t.sin()), whole(1e5 * h), 2_000_000_000)
  })
}

// The sides of a cone whose tip is at the origin, and then its base.
pub fn cone(count: Size) -> List<Plane> {
  sides = List.filled_by(count, k => {
    t = tau * F64(k) / F64(count)
    Plane(whole(1e6 * t.cos()), whole(1e6 * t.sin()), 1_000_000, 0)
  })

  sides + [Plane(0, 0, -1, 10_000)]
}

// Each wedge is beyond one side of a shaft and within the side before. Together they're the rest of
// the block, and every one of the sides goes through some of them.
pub fn wedges(block: Property, sides: [Plane]) -> List<Solid> {
  List.filled_by(sides.size, k => {
    Solid(block.parts[0].planes + [sides[k].flipped(), sides[(k - 1).floor_mod(sides.size)]])
  })
}

fn whole(number: F64) -> Int { number.round().to_int() else panic("no shape is that large") }
