// Cuts a solid by a plane. The only arithmetic is in finding each corner's side, and in making a
// corner where the plane crosses an edge. The rest is bookkeeping on indexes.

part of polyhedra

// A plane that only touches a solid leaves it whole, so a piece never lacks volume.
pub type Cut = all_below | all_above | split(Pieces)

// `face` is what the two pieces share. Its plane is the one that made the cut.
pub data Pieces { below: Solid, above: Solid, face: Face }

pub fn Solid.cut(self, plane: Plane) -> Cut {
  if @bounds.is_clearly_below(plane) { return :all_below }
  if @bounds.is_clearly_above(plane) { return :all_above }

  // For each side, the box around the corners that are on it.
  var boxes = [Bounds {}; 3], sides = Sides()
  for index, corner in @corners {
    (side, position) =
      corner.with_location(location => (location.side(plane), location.quick_position()))
    boxes[Int(side)].include_point(position)
    sides.add(index, side)
  }

  if not sides.has_above() { return :all_below }
  if not sides.has_below() { return :all_above }

  var crossings = List<Corner>(), cap = copy boxes[Int(Side.on)]
  crossings.reserve(8)
  @outline.add_crossings(@planes, proof_only(points_of(@corners)), plane, sides, edit crossings)
  for corner in crossings {
    cap.include_point(corner.with_location(location => location.quick_position()))
  }

  below_box = boxes[Int(Side.below)].joined(cap).with_margin()
  above_box = boxes[Int(Side.above)].joined(cap).with_margin()

  cut = Division { planes: @planes, corners: @corners, sides, crossings }
  below = finish(@outline.piece(:below, plane, cut), below_box)
  above = finish(@outline.piece(:above, plane.flipped(), cut), above_box)
  face = below.face(below.planes.size - 1)
  :split(Pieces { below, above, face })
}
