// Flat convex polygons in space.

import ./corners { Corner }
import ./planes { Plane }
import ./regions { Region }
import ./segments { Segment }

// The corners run counterclockwise, seen from above the plane. The face lies below each of its
// borders, and border i passes through corner i and the next one.
pub type Face {
  pub readonly plane: Plane,
  pub readonly corners: List<Corner>,
  pub readonly borders: List<Plane>,
} where corners.size >= 3 and borders.size == corners.size

internal fn Face.new(plane: Plane, take corners: List<Corner>, take borders: List<Plane>) -> Face {
  Face { plane, corners, borders }
}

// The part that's on or below a plane, of a face that reaches above it.
internal fn Face.trimmed(self, plane: Plane) -> Region {
  sides = @corners.map(corner => corner.side(plane))
  var corners = List<Corner>(), borders = List<Plane>()
  for at, border in @borders {
    (start, end) = (sides[at], sides[(at + 1) % sides.size])
    if start is not :above {
      corners.push(@corners[at])
      borders.push(if start is :on and end is :above { plane } else { border })
    }

    if start.is_opposite(end) {
      corners.push(Corner.crossing(@plane, border, plane, start))
      borders.push(if start is :below { plane } else { border })
    }
  }

  match corners {
    [] => :empty
    [corner] => :point(corner)
    [first, second] => {
      // Only an edge is left. If it closes the ring, its end was found before its start.
      if sides[0] is :on and sides[1] is :above {
        :segment(Segment(second, first, @plane, borders[1]))
      } else {
        :segment(Segment(first, second, @plane, borders[0]))
      }
    }
    else => :face(Face(@plane, corners, borders))
  }
}
