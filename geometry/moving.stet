// Moves a solid by an offset. Its edges join the same corners and faces as before, so nothing has
// to be cut again.

part of polyhedra

// The solid with its planes, corners and faces each moved, in the same order. It's refused if one
// of its planes would be oversized.
pub fn Solid.moved(self, offset: Offset) -> Solid fails PlaneError {
  claim if can_all_move(@planes, offset) { succeeds } else { fails :oversized }
  claim if succeeds { result.shape().is_moved(@shape(), offset) }

  // No space is lost and none is added, on its surface or inside it.
  claim if succeeds {
    every point: Fraction {
      point.moved(offset).is_in(result.planes) == point.is_in(@planes)
        and point.moved(offset).is_inside(result.planes) == point.is_inside(@planes)
    }
  }

  planes = @planes.map(plane => plane.moved(offset))
  corners = @moved_corners(offset)
  mesh = Mesh { outline: @outline.with_planes(planes), planes, corners }
  proof moves.moved_shape_is_solid(mesh.shape(), @shape(), offset)
  finish_located(mesh)
}

fn Solid.moved_corners(self, offset: Offset) -> List<Located> fails PlaneError {
  claim if can_all_move(@planes, offset) { succeeds }
  claim if succeeds {
    are_moved_points(points_of(result), points_of(@corners), offset)
  }

  var moved = List<Located>()
  moved.reserve_exact(@corners.size)
  for at, corner in @corners {
    invariant moved.size == at
    invariant every k in 0..at {
      is_same_point(moved[k].point(), @corners[k].point().moved(offset))
    }

    moved.push(@moved_corner(corner, offset).located())
  }

  moved
}

// A corner may be made of a plane whose face has since been cut away. That's no part of the solid,
// so it mustn't stop the move.
fn Solid.moved_corner(self, corner: Corner, offset: Offset) -> Corner fails PlaneError {
  claim if can_all_move(@planes, offset) { succeeds }
  claim if succeeds and corner.point().w > 0 {
    is_same_point(result.point(), corner.point().moved(offset))
  }

  corner.moved(offset) catch _ { @corner_from_faces(corner).moved(offset) }
}

// The same point, made of the solid's own planes. Any three faces that meet there will do.
fn Solid.corner_from_faces(self, corner: Corner) -> Corner {
  claim every plane in result.planes { @planes.has(plane) }
  claim if corner.point().w > 0 { is_same_point(corner.point(), result.point()) }

  point = corner.located()
  [p, q, r, ..] = @planes.filter(plane => point.side(plane) is :on)
    else panic("at least three faces meet at a corner")
  same = Corner.of(p, q, r) else panic("no three faces of a convex solid share a line")
  proof corner_is_its_point(same, corner.point())
  same
}

// Moving a solid back is never refused, and gives the planes that it began with.
pub proof fn moving_back_restores_planes(solid: Solid, offset: Offset, back: Offset) {
  require solid.moved(offset) returns _, every axis in 0..3 { back[axis] == -offset[axis] }
  claim can_all_move(solid.moved(offset).planes, back)
  claim if solid.moved(offset).moved(back) returns home { home.planes == solid.planes }
}

// Two solids that are moved together have volume in common, or any point at all, exactly if they
// did before.
pub proof fn moved_solids_meet_as_before(solid: Solid, other: Solid, offset: Offset) {
  spec before = solid.planes + other.planes
  spec after = solid.moved(offset).planes + other.moved(offset).planes

  require solid.moved(offset) returns _, other.moved(offset) returns _

  claim have_room(after) == have_room(before), have_point(after) == have_point(before)

  moves.room_moves(after, before, offset)
}
