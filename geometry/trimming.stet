// Trims a solid by one plane after another. What's left may shrink to a face, a segment or a point,
// and those are kept exactly too. So no number here is wider than in a cut.

part proofs/remainders

import ./corners { Corner, Located, Side }
import ./exact { Fraction, meet, row }
import ./outlines { Edge, Mesh }
import ./planes { Plane }
import ./proofs/halves
import ./proofs/lines { is_among, is_on_both, runs_along }
import ./proofs/solidity
import ./shapes { are_in, is_edge, is_ring, points_of }
import ./sides { Sides }

// A Region that's still being trimmed, so its corners keep their determinants.
pub type Remainder = empty | point(Located) | segment(Line) | face(Polygon) | solid(Mesh<Located>)

// It lies where `left` meets `right`, and points along the cross product of their normals.
pub data Line { start: Located, end: Located, left: Plane, right: Plane }

// This is laid out as a Face is.
pub data Polygon { plane: Plane, corners: List<Located>, borders: List<Plane> }

pub spec fn Remainder.points(self) -> [Fraction] {
  match self {
    :empty => []
    :point(corner) => [corner.point()]
    :segment(line) => [line.start.point(), line.end.point()]
    :face(polygon) => points_of(polygon.corners)
    :solid(mesh) => points_of(mesh.corners)
  }
}

// No corner is above the trimmers, which are the planes that it's been trimmed by, and its edges
// run the right way. If it's still a solid, it shares some volume with the trimmers.
pub spec fn Remainder.is_within(self, trimmers: [Plane]) -> Bool {
  are_in(@points(), trimmers) and match self {
    :empty | :point(_) => true
    :segment(line) => line.is_sound()
    :face(polygon) => polygon.is_sound()
    :solid(mesh) => mesh.shape().is_within(trimmers)
  }
}

spec fn Line.is_sound(self) -> Bool {
  runs_along(@start.point(), @end.point(), row(@left), row(@right))
}

spec fn Polygon.is_sound(self) -> Bool {
  @corners.size > 0
    and is_ring(points_of(@corners), @plane, @borders)
    and are_in(points_of(@corners), @borders)
}

// Keeps what's on or below the plane.
internal fn Remainder.trim(edit self, plane: Plane, trimmers: ProofOnly<List<Plane>>) {
  proved require @is_within(trimmers)
  claim @is_within(trimmers + [plane])
  claim if (old self) is :solid(_) { self is not :face(_) }

  match self {
    :empty => {}
    :point(corner) => if corner.side(plane) is :above { self = :empty }
    :segment(line) => {
      (start, end) = (line.start.side(plane), line.end.side(plane))
      if start is :above or end is :above { self = line.trimmed(plane, start, end, trimmers) }
    }
    :face(polygon) => {
      sides = Sides.of(polygon.corners, corner => corner.side(plane))
      if sides.has_above() { self = polygon.trimmed(plane, sides, trimmers) }
    }
    :solid(mesh) => {
      sides = Sides.of(mesh.corners, corner => corner.side(plane))
      proof halves.sides_are_found(sides, mesh.shape(), plane)
      if sides.has_above() {
        self = trimmed_solid(mesh, plane, sides, trimmers)
      } else {
        if not sides.has_below() { panic("a solid's corners aren't all on one plane") }
        proof solidity.whole_is_within(mesh.shape(), trimmers, plane)
      }
    }
  }
}

pub fn has_corner(corners: [Located], side: Side, plane: Plane) -> Bool {
  claim result == any point in points_of(corners) { point.side(plane) == side }

  corners.any(corner => corner.side(plane) == side)
}

// Half of a cut, by a plane that has corners on both sides.
internal fn piece_below(mesh: Mesh<Located>, plane: Plane, sides: Sides) -> Mesh<Located> {
  proved require mesh.shape().is_convex(), sides.are_of(points_of(mesh.corners), plane)
  claim result.shape().is_piece(mesh.shape(), plane)

  cut = mesh.outline.divide(mesh.planes, mesh.corners, plane, sides, corner => corner.located())
  mesh.outline.piece(:below, plane, cut)
}

// The solid has to reach above the plane, and have no face on it.
fn trimmed_solid(
  mesh: Mesh<Located>,
  plane: Plane,
  sides: Sides,
  trimmers: ProofOnly<List<Plane>>,
) -> Remainder {
  proved require mesh.shape().is_within(trimmers), mesh.shape().is_bounded()
  proved require sides.are_of(points_of(mesh.corners), plane)
  claim result.is_within(trimmers + [plane]), result is not :face(_)

  proof halves.sides_are_found(sides, mesh.shape(), plane)
  if sides.has_below() {
    piece = piece_below(mesh, plane, sides)
    proof solidity.piece_is_within(piece.shape(), mesh.shape(), trimmers, plane)
    return :solid(piece)
  }

  corner = sides.list(mesh.corners.size).find(:on) else return :empty
  var edges = List<Edge>()
  proof halves.edges_run_both_ways(mesh.shape())
  mesh.outline.each_edge(edge => {
    invariant every found in edges {
      is_edge(found, mesh.planes, points_of(mesh.corners))
        and sides.all[found.start] is :on
        and sides.all[found.end] is :on
    }

    if sides.at(edge.start) is :on and sides.at(edge.end) is :on { edges.push(edge) }
  })

  match edges {
    [] => :point(mesh.corners[corner])
    [edge] => {
      (start, end) = (mesh.corners[edge.start], mesh.corners[edge.end])
      :segment(Line { start, end, left: mesh.planes[edge.left], right: mesh.planes[edge.right] })
    }
    else => panic("region_within_reach finds any face that lies against a plane of the other solid")
  }
}

// The face has to reach above the plane.
fn Polygon.trimmed(
  self,
  plane: Plane,
  sides: Sides,
  trimmers: ProofOnly<List<Plane>>,
) -> Remainder {
  proved require @is_sound(),
    are_in(points_of(@corners), trimmers),
    sides.are_of(points_of(@corners), plane)
  claim result.is_within(trimmers + [plane])

  var corners = List<Located>(), borders = List<Plane>()
  corners.reserve_exact(@corners.size + 1)
  borders.reserve_exact(@corners.size + 1)
  for at, border in @borders {
    invariant @is_trimmed_to(at, plane, points_of(corners), borders)

    spec before = points_of(corners)
    spec earlier = borders
    (start, end) = (sides.at(at), sides.at(if at + 1 < @borders.size { at + 1 } else { 0 }))
    if start is not :above {
      corners.push(@corners[at])
      borders.push(if start is :on and end is :above { plane } else { border })
    }

    if start.is_opposite(end) {
      corners.push(Corner.crossing(@plane, border, plane, start).located())
      borders.push(if start is :below { plane } else { border })
    }

    proof trimming_goes_on(self, at, plane, before, earlier, points_of(corners), borders)
  }

  proof trimming_closes_ring(self, plane, points_of(corners), borders, trimmers)
  match corners {
    [] => :empty
    [corner] => :point(corner)
    [first, second] => {
      // Only an edge is left. If it closes the ring, its end was found before its start.
      if sides.at(0) is :on and sides.at(1) is :above {
        :segment(Line { start: second, end: first, left: @plane, right: borders[1] })
      } else {
        :segment(Line { start: first, end: second, left: @plane, right: borders[0] })
      }
    }
    else => :face(Polygon { plane: @plane, corners, borders })
  }
}

// The segment has to reach above the plane.
fn Line.trimmed(
  self,
  plane: Plane,
  start: Side,
  end: Side,
  trimmers: ProofOnly<List<Plane>>,
) -> Remainder {
  spec ends = [@start.point(), @end.point()]

  proved require @is_sound(), are_in(ends, trimmers), start is :above or end is :above
  proved require start == ends[0].side(plane), end == ends[1].side(plane)
  claim result.is_within(trimmers + [plane])

  proof if start.is_opposite(end) {
    edge_is_crossed(ends, ends[0], ends[1], @left, @right, plane)
    trimmed_points_are_in([@crossing(plane, start).point()], ends, trimmers, plane)
  }

  match (start, end) {
    (:below, _) => :segment(Line { ..self, end: @crossing(plane, :below) })
    (_, :below) => :segment(Line { ..self, start: @crossing(plane, :above) })
    (:on, _) => :point(@start)
    (_, :on) => :point(@end)
    (:above, :above) => :empty
  }
}

fn Line.crossing(self, plane: Plane, start: Side) -> Located {
  Corner.crossing(@left, @right, plane, start).located()
}
