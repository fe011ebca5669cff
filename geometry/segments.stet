// Straight lines between two corners.

import ./corners { Corner }
import ./planes { Plane }
import ./regions { Region }

// The ends are different points. The segment lies where `left` meets `right`, and points along the
// cross product of their normals.
pub type Segment { pub readonly start: Corner, pub readonly end: Corner, left: Plane, right: Plane }

internal fn Segment.new(start: Corner, end: Corner, left: Plane, right: Plane) -> Segment {
  Segment { start, end, left, right }
}

// The part that's on or below a plane, of a segment that reaches above it.
internal fn Segment.trimmed(self, plane: Plane) -> Region {
  match (@start.side(plane), @end.side(plane)) {
    (:below, _) => :segment(Segment { ..self, end: Corner.crossing(@left, @right, plane, :below) })
    (_, :below) =>
      :segment(Segment { ..self, start: Corner.crossing(@left, @right, plane, :above) })
    (:on, _) => :point(@start)
    (_, :on) => :point(@end)
    (:above, :above) => :empty
  }
}
