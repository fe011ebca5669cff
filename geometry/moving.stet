// Moves a solid by an offset. Its edges join the same corners and faces as before, so nothing has
// to be cut again.

part of polyhedra

// The solid with its planes, corners and faces each moved, in the same order.
pub fn Solid.moved(self, offset: Offset) -> Solid fails PlaneError {
  planes = @planes.map(plane => plane.moved(offset))
  corners = @corners.map(corner => corner.moved(offset).located())
  finish_located(Mesh { outline: @outline.with_planes(planes), planes, corners })
}
