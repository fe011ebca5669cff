// The plain version of the package: one list of edges, no shortcuts, and a fresh look at every
// corner for every plane. The package has to give exactly these answers, in exactly this order.
// All that it borrows is a corner's side of a plane.

import ./corners { Corner, Side }
import ./planes { Plane, Point }
import ./polyhedra { SolidError }

pub data Solid { planes: List<Plane>, corners: List<Corner>, edges: List<Edge> }
pub data Edge { start: Int, end: Int, left: Int, right: Int }
pub data Face { plane: Plane, corners: List<Corner>, borders: List<Plane> }
pub data Segment { start: Corner, end: Corner, left: Plane, right: Plane }
pub type Region = empty | point(Corner) | segment(Segment) | face(Face) | solid(Solid)
pub type Cut = all_below | all_above | split(Solid, Solid)

const cone_corners = [(0, 1, 2), (1, 0, 3), (2, 1, 3), (0, 2, 3)]

const cone_edges = [
  [1, 0, 0, 1],
  [2, 0, 1, 2],
  [3, 0, 2, 0],
  [3, 1, 0, 3],
  [1, 2, 1, 3],
  [2, 3, 2, 3],
]

const box_corners = [
  (2, 0, 4),
  (1, 2, 4),
  (0, 3, 4),
  (3, 1, 4),
  (0, 2, 5),
  (2, 1, 5),
  (3, 0, 5),
  (1, 3, 5),
]

const box_edges = [
  [0, 1, 2, 4],
  [2, 3, 4, 3],
  [4, 5, 5, 2],
  [6, 7, 3, 5],
  [0, 2, 4, 0],
  [1, 3, 1, 4],
  [4, 6, 0, 5],
  [5, 7, 5, 1],
  [0, 4, 0, 2],
  [1, 5, 2, 1],
  [2, 6, 3, 0],
  [3, 7, 1, 3],
]

pub fn Solid.new(planes: [Plane]) -> Solid fails SolidError {
  var solid = endless_cone(planes)
  for plane in planes {
    match solid.cut(plane) {
      :all_below => if not solid.has_corner(:below, plane) { fail :no_volume }
      :all_above => fail :no_volume
      :split(below, _) => solid = copy below
    }
  }

  if solid.has_corner(:on, Plane.horizon()) { fail :unbounded }
  solid
}

fn endless_cone(planes: [Plane]) -> Solid {
  axes = Plane.axes()
  candidates = planes + axes
  p = candidates[0]
  q = candidates.first_where(next => axes.any(axis => Corner.of(p, next, axis) is not none))
    else panic("no plane is parallel to all three axes' planes")
  apex = candidates.filter_map(next => Corner.of(p, q, next))[0]
  assemble(apex.planes[..] + [Plane.horizon()], cone_corners, cone_edges)
}

pub fn Solid.box(low: Point, high: Point) -> Solid {
  var planes = List<Plane>()
  for axis in 0..3 {
    (a, b, c) = (Int(axis == 0), Int(axis == 1), Int(axis == 2))
    planes.extend([Plane(a, b, c, low[axis]).flipped(), Plane(a, b, c, high[axis])])
  }

  assemble(planes, box_corners, box_edges)
}

fn assemble(planes: [Plane], meetings: [(Int, Int, Int)], edges: [[Int; 4]]) -> Solid {
  Solid {
    planes,
    corners: meetings.map(((p, q, r)) => Corner.ordered(planes[p], planes[q], planes[r])),
    edges: edges.map(edge => Edge(edge[0], edge[1], edge[2], edge[3])),
  }
}

fn Edge.new(start: Int, end: Int, left: Int, right: Int) -> Edge {
  Edge { start, end, left, right }
}

pub fn Solid.face(self, index: Int) -> Face {
  var ring = List<Edge>()
  for edge in @edges {
    if edge.left == index { ring.push(edge) }
    if edge.right == index { ring.push(Edge(edge.end, edge.start, edge.right, edge.left)) }
  }

  for at in 1..ring.size {
    joint = ring[at - 1].end
    next = ring[at..].find_where(edge => edge.start == joint) else panic("a face is a closed ring")
    ring.swap(at, at + next)
  }

  Face {
    plane: @planes[index],
    corners: ring.map(edge => @corners[edge.start]),
    borders: ring.map(edge => @planes[edge.right]),
  }
}

pub fn Solid.cut(self, plane: Plane) -> Cut {
  sides = @corners.map(corner => corner.side(plane))
  if not sides.has(:above) { return :all_below }
  if not sides.has(:below) { return :all_above }

  crossings = @edges.filter(edge => are_opposite(sides[edge.start], sides[edge.end])).map(edge => {
    crossing(@planes[edge.left], @planes[edge.right], plane, sides[edge.start])
  })

  :split(@piece(:below, plane, sides, crossings), @piece(:above, plane.flipped(), sides, crossings))
}

// What a cut leaves of one face. Its outline reaches the cutting plane at the corner `exit`, and
// comes back from it at `entry`.
data Remnant { is_kept: Bool = false, exit: Int = 0, entry: Int = 0, new_index: Int = 0 }

fn Solid.piece(self, side: Side, cap: Plane, sides: [Side], crossings: [Corner]) -> Solid {
  var corners = copy crossings, new_corner = List.filled(@corners.size, 0)
  for index, corner in @corners {
    new_corner[index] = corners.size
    if not are_opposite(sides[index], side) { corners.push(corner) }
  }

  var edges = List<Edge>(), remnants = List.filled(@planes.size, Remnant {}), crossed = 0
  for edge in @edges {
    (start, end) = (sides[edge.start], sides[edge.end])
    if start != side and end != side { continue }

    first = if are_opposite(start, side) { crossed } else { new_corner[edge.start] }
    last = if are_opposite(end, side) { crossed } else { new_corner[edge.end] }
    if are_opposite(start, end) { crossed += 1 }
    edges.push(Edge(first, last, edge.left, edge.right))

    (remnants[edge.left].is_kept, remnants[edge.right].is_kept) = (true, true)
    if start != side {
      (remnants[edge.left].entry, remnants[edge.right].exit) = (first, first)
    }

    if end != side {
      (remnants[edge.left].exit, remnants[edge.right].entry) = (last, last)
    }
  }

  var planes = List<Plane>()
  for index, edit remnant in remnants {
    remnant.new_index = planes.size
    if remnant.is_kept { planes.push(@planes[index]) }
  }

  for edit edge in edges {
    (edge.left, edge.right) = (remnants[edge.left].new_index, remnants[edge.right].new_index)
  }

  for face in remnants {
    if face.exit != face.entry {
      edges.push(Edge(face.exit, face.entry, face.new_index, planes.size))
    }
  }

  Solid { planes: planes + [cap], corners, edges }
}

pub fn Solid.intersection(self, other: Solid) -> Region {
  var region = @region_within_reach(other)
  for plane in other.planes {
    if region.corners().any(corner => corner.side(plane) is :above) {
      region = region.trimmed(plane)
    }
  }

  region
}

fn Solid.region_within_reach(self, other: Solid) -> Region {
  if @planes.find_where(plane => not other.has_corner(:below, plane)) is some(index) {
    return if other.has_corner(:on, @planes[index]) { :face(@face(index)) } else { :empty }
  }

  plane = other.planes.first_where(plane => not @has_corner(:below, plane)) else return :solid(self)
  @trimmed(plane)
}

fn Solid.has_corner(self, side: Side, plane: Plane) -> Bool {
  @corners.any(corner => corner.side(plane) == side)
}

fn Region.corners(self) -> List<Corner> {
  match self {
    :empty => []
    :point(corner) => [corner]
    :segment(segment) => [segment.start, segment.end]
    :face(face) => face.corners
    :solid(solid) => solid.corners
  }
}

// Each `trimmed` gives the part that's on or below a plane, of something that reaches above it.
fn Region.trimmed(self, plane: Plane) -> Region {
  match self {
    :empty | :point(_) => :empty
    :segment(segment) => segment.trimmed(plane)
    :face(face) => face.trimmed(plane)
    :solid(solid) => solid.trimmed(plane)
  }
}

fn Solid.trimmed(self, plane: Plane) -> Region {
  if @cut(plane) is :split(below, _) { return :solid(below) }

  sides = @corners.map(corner => corner.side(plane))
  corner = sides.find(:on) else return :empty
  edge = @edges.first_where(edge => sides[edge.start] is :on and sides[edge.end] is :on)
    else return :point(@corners[corner])
  :segment(
    Segment(@corners[edge.start], @corners[edge.end], @planes[edge.left], @planes[edge.right])
  )
}

fn Face.trimmed(self, plane: Plane) -> Region {
  sides = @corners.map(corner => corner.side(plane))
  var corners = List<Corner>(), borders = List<Plane>()
  for at, border in @borders {
    (start, end) = (sides[at], sides[(at + 1) % sides.size])
    if start is not :above {
      corners.push(@corners[at])
      borders.push(if start is :on and end is :above { plane } else { border })
    }

    if are_opposite(start, end) {
      corners.push(crossing(@plane, border, plane, start))
      borders.push(if start is :below { plane } else { border })
    }
  }

  match corners {
    [] => :empty
    [corner] => :point(corner)
    [first, second] if sides[0] is :on and sides[1] is :above =>
      :segment(Segment(second, first, @plane, borders[1]))
    [first, second] => :segment(Segment(first, second, @plane, borders[0]))
    else => :face(Face { plane: @plane, corners, borders })
  }
}

fn Segment.new(start: Corner, end: Corner, left: Plane, right: Plane) -> Segment {
  Segment { start, end, left, right }
}

fn Segment.trimmed(self, plane: Plane) -> Region {
  match (@start.side(plane), @end.side(plane)) {
    (:below, _) => :segment(Segment { ..self, end: crossing(@left, @right, plane, :below) })
    (_, :below) => :segment(Segment { ..self, start: crossing(@left, @right, plane, :above) })
    (:on, _) => :point(@start)
    (_, :on) => :point(@end)
    (:above, :above) => :empty
  }
}

fn crossing(left: Plane, right: Plane, plane: Plane, start: Side) -> Corner {
  if start is :below {
    Corner.ordered(left, right, plane)
  } else {
    Corner.ordered(right, left, plane)
  }
}

fn are_opposite(first: Side, second: Side) -> Bool {
  (first, second) is (:below, :above) | (:above, :below)
}
