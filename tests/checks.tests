// Compares what the package returns with the model.

import solids { Corner, Face, Plane, Solid }
import ./model { Ratio, Spot }

pub fn spots(corners: [Corner]) -> List<Spot> {
  corners.map(corner => {
    spot = model.meet(corner.planes) else panic("a corner's planes must meet")

    // A corner whose planes are in the wrong order would be wrong about at least one of these.
    for plane in [Plane(1, 0, 0, 0), Plane(1, 0, 0, 1)] {
      expect corner.side(plane) == spot.side(plane)
    }

    spot
  })
}

// Expects the solid to be exactly the region on or below the planes, with nothing listed twice.
pub fn expect_solid(solid: Solid, planes: [Plane]) {
  corners = model.corners(planes)
  expect model.are_same(spots(solid.corners), corners)
  expect solid.planes.all(plane => planes.has(plane))

  faces = solid.faces()
  expect faces.map(face => face.plane) == solid.planes
  for face in faces {
    expect_face(face, corners.filter(spot => spot.side(face.plane) is :on))
  }

  // Euler's formula fails if a face is missing or repeated.
  expect 2 * (corners.size + faces.size - 2) == faces.sum(face => face.corners.size)
}

// A warp's nudges can squeeze a thin solid to nothing.
pub fn solid_if_any(planes: [Plane]) -> Solid? {
  if model.dimension(planes, model.corners(planes)) == 3 { return Solid(planes) }
  expect Solid(planes) fails :no_volume
  none
}

pub fn expect_face(face: Face, corners: [Spot]) {
  ring = spots(face.corners)
  expect model.are_same(ring, corners)
  for at, border in face.borders {
    (next, after) = ((at + 1) % ring.size, (at + 2) % ring.size)
    expect model.turns_left(face.plane, ring[at], ring[next], ring[after])
    expect [at, next, after].map(index => face.corners[index].side(border)) == [:on, :on, :below]
  }
}

pub fn volume(solid: Solid) -> Ratio {
  var sum = Ratio(0)
  for face in solid.faces() {
    ring = spots(face.corners)
    for at in 2..ring.size {
      sum = sum.add(model.volume_under(ring[0], ring[at - 1], ring[at]))
    }
  }

  sum
}
