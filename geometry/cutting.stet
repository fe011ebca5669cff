// Cuts a solid by a plane. The only arithmetic is in finding each corner's side, and in making a
// corner where the plane crosses an edge. The rest is bookkeeping on indexes.

part of polyhedra

// A plane that only touches a solid leaves it whole, so a piece never lacks volume.
pub type Cut = all_below | all_above | split(Pieces)

// `face` is what the two pieces share. Its plane is the one that made the cut.
pub data Pieces { below: Solid, above: Solid, face: Face }

pub fn Solid.cut(self, plane: Plane) -> Cut {
  if @bounds.is_clearly_below(plane) { return :all_below }
  if @bounds.is_clearly_above(plane) { return :all_above }

  // For each side, the box around the corners that are on it.
  var boxes = [Bounds {}; 3], sides = Sides()
  for index, corner in @corners {
    invariant sides.all.size == index
    invariant every k in 0..index { sides.all[k] == @corners[k].point().side(plane) }

    (side, position) =
      corner.with_location(location => (location.side(plane), location.quick_position()))
    boxes[Int(side)].include_point(position)
    sides.add(index, side)
  }

  proof halves.sides_are_found(sides, @shape(), plane)
  if not sides.has_above() { return :all_below }
  if not sides.has_below() { return :all_above }

  var crossings = List<Corner>(), cap = copy boxes[Int(Side.on)]
  crossings.reserve(8)
  @outline.add_crossings(@planes, proof_only(points_of(@corners)), plane, sides, edit crossings)
  for corner in crossings {
    cap.include_point(corner.with_location(location => location.quick_position()))
  }

  below_box = boxes[Int(Side.below)].joined(cap).with_margin()
  above_box = boxes[Int(Side.above)].joined(cap).with_margin()

  cut = Division { planes: @planes, corners: @corners, sides, crossings }
  proof divides_both_ways(cut, @outline.edge_list(), plane)
  lower = @outline.piece(:below, plane, cut)
  proof volumes.piece_is_solid(lower.shape(), @shape(), plane)
  below = finish(lower, below_box)

  upper = @outline.piece(:above, plane.flipped(), cut)
  proof volumes.piece_is_solid(upper.shape(), @shape(), plane.flipped())
  above = finish(upper, above_box)

  face = below.face(below.planes.size - 1)
  :split(Pieces { below, above, face })
}
