// Cuts a solid by a plane. The only arithmetic is in finding each corner's side, and in making a
// corner where the plane crosses an edge. The rest is bookkeeping on indexes.

part of polyhedra

// A plane that only touches a solid leaves it whole, so a piece never lacks volume.
pub type Cut = all_below | all_above | split(Pieces)

// `face` is what the two pieces share. Its plane is the one that made the cut.
pub data Pieces { below: Solid, above: Solid, face: Face }

pub simd fn Solid.cut(self, plane: Plane) -> Cut {
  claim (result is :all_below) == not has_corner_on(@corners, :above, plane)
  claim (result is :split(_))
    == (has_corner_on(@corners, :below, plane) and has_corner_on(@corners, :above, plane))

  claim if result is :split(pieces) {
    pieces.below.is_piece(self, plane) and pieces.above.is_piece(self, plane.flipped())
  }

  // Neither piece reaches across the plane into the other.
  claim if result is :split(pieces) {
    not has_corner_on(pieces.below.corners, :above, plane)
      and not has_corner_on(pieces.above.corners, :below, plane)
  }

  // No space is lost, and all that the pieces share is on the plane.
  claim if result is :split(pieces) {
    every point: Fraction {
      (in_below, in_above) = (point.is_in(pieces.below.planes), point.is_in(pieces.above.planes))
      (if point.is_in(@planes) { in_below or in_above })
        and if in_below and in_above { point.side(plane) is :on }
    }
  }

  // The pieces meet corner to corner, so neither falls short of the other.
  claim if result is :split(pieces) {
    every corner in pieces.below.corners + pieces.above.corners {
      if corner.point().side(plane) is :on { pieces.share(corner) }
    }
  }

  claim if result is :split(pieces) {
    pieces.face.plane == plane and every corner in pieces.face.corners {
      pieces.share(corner) and corner.point().side(plane) is :on
    }
  }

  proof {
    halves.flipping_swaps_sides(plane)
    clear_plane_misses(@bounds, points_of(@corners), plane)
    clear_plane_misses(@bounds, points_of(@corners), plane.flipped())
  }

  if @bounds.is_clearly_below(plane) { return :all_below }
  if @bounds.is_clearly_above(plane) { return :all_above }

  (sides, boxes) = @sides_and_boxes(plane)
  proof halves.sides_are_found(sides, @shape(), plane)
  if not sides.has_above() { return :all_below }
  if not sides.has_below() { return :all_above }

  cut = @outline.divide(@planes, @corners, plane, sides, corner => corner)
  proof solidity.crossings_are_points(@shape(), points_of(cut.crossings), plane)
  face_box = box_with(boxes[Int(Side.on)], cut.crossings)
  below = @piece(:below, plane, cut, boxes[Int(Side.below)].joined(face_box))
  above = @piece(:above, plane.flipped(), cut, boxes[Int(Side.above)].joined(face_box))
  face = below.face(below.planes.size - 1)
  proof halves.ring_is_on_face(points_of(face.corners), plane, face.borders)
  :split(Pieces { below, above, face })
}

// Each corner's side, and for each side, the box around the corners that are on it. This repeats
// `Sides.of` for speed, so that a corner's determinants are worked out once for both.
inline fn Solid.sides_and_boxes(self, plane: Plane) -> (Sides, [Bounds; 3]) {
  claim result.0.are_of(points_of(@corners), plane), every box in result.1 { box.is_in_range() }
  claim every corner in @corners {
    result.1[Int(corner.point().side(plane))].covers(corner.point())
  }

  var sides = Sides(), boxes = [Bounds {}; 3]
  for index, corner in @corners {
    invariant sides.all.size == index, every box in boxes { box.is_in_range() }
    invariant every k in 0..index {
      sides.all[k] == @corners[k].point().side(plane)
        and boxes[Int(sides.all[k])].covers(@corners[k].point())
    }

    (side, position) =
      corner.with_location(location => (location.side(plane), location.quick_position()))
    boxes[Int(side)].include_point(position)
    sides.add(index, side)
  }

  (sides, boxes)
}

// The box, grown to take in the corners' positions.
inline fn box_with(box: Bounds, corners: [Corner]) -> Bounds {
  proved require box.is_in_range(), every corner in corners { corner.point().w > 0 }
  claim result.is_in_range(), every corner in corners { result.covers(corner.point()) }
  claim every point: Fraction {
    if box.covers(point) { result.covers(point) }
  }

  var grown = box
  for at, corner in corners {
    invariant grown.is_in_range(), every k in 0..at { grown.covers(corners[k].point()) }

    grown.include_point(corner.with_location(location => location.quick_position()))
  }

  grown
}

// `box` has the positions of the piece's corners.
inline fn Solid.piece(self, side: Side, cap: Plane, cut: Division<Corner>, box: Bounds) -> Solid {
  proved require cut.planes == @planes, cut.corners == @corners, @shape().has_corner(:below, cap)
  proved require cut.is_by(@outline.edge_list(), side, cap), box.is_in_range()
  proved require every corner in cut.crossings { box.covers(corner.point()) }
  proved require every corner in @corners {
    corner.point().side(cap) is :above or box.covers(corner.point())
  }

  claim result.is_piece(self, cap), cut.keeps(result.corners, cap)

  mesh = @outline.piece(side, cap, cut)
  proof solidity.piece_is_solid(mesh.shape(), @shape(), cap)
  prove every point in points_of(mesh.corners) { point.is_in(@planes) } by {
    halves.among_corners_is_in(point, @shape())
  }

  bounds = box.with_margin(proof_only(points_of(mesh.corners)))
  finish(mesh, bounds)
}

spec fn Pieces.share(self, corner: Corner) -> Bool {
  @below.corners.has(corner) and @above.corners.has(corner)
}

spec fn has_corner_on(corners: [Corner], side: Side, plane: Plane) -> Bool {
  any corner in corners { corner.point().side(plane) == side }
}

// Whether this is the piece of the whole that's on or below `cap`, as far as that's proved.
spec fn Solid.is_piece(self, whole: Solid, cap: Plane) -> Bool {
  @shape().is_piece(whole.shape(), cap)
    // It's bounded by the cap, and otherwise only by the whole's planes.
    and @planes.last() == cap
    and (every plane in @planes { plane == cap or whole.planes.has(plane) })
    // It keeps all of the whole's corners that are on its side.
    and (every corner in whole.corners {
      corner.point().side(cap) is :above or @corners.has(corner)
    })
    // Each of its corners is in the whole, and is an old one or is on the cap.
    and every corner in @corners {
      corner.point().is_in(whole.planes) and match corner.point().side(cap) {
        :below => whole.corners.has(corner)
        :on => true
        :above => false
      }
    }
}
