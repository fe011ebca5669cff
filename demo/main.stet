// A land registry divides a building into a shop and two flats, and then checks three proposals
// against them. Lengths are in millimeters.

import solids { Corner, Pieces, Plane, Region, Solid }

data NamedSolid { name: Text, solid: Solid }
data PlaneMissed { plane: Plane }

fn main() {
  premises = divide_building()
  for contact in solids.contacts(premises.map(named => named.solid)) {
    report(premises[contact.first], premises[contact.second])
  }

  // The same annex, first a millimeter from the east wall, then against it, then a millimeter in.
  for west in [12_001, 12_000, 11_999] {
    solid = Solid.box([west, 0, 0], [16_000, 8000, 3000])
    report(NamedSolid { name: "An annex from x = {west}", solid }, premises[0])
  }
}

fn divide_building() -> List<NamedSolid> {
  plot = Solid.box([0, 0, 0], [12_000, 8000, 20_000])
  roof = Plane.through([0, 0, 6000], [12_000, 0, 7000], [0, 8000, 6500])
  building = split(plot, roof).below
  floors = split(building, Plane(0, 0, 1, 3000))
  flats = split(floors.above, Plane(7, 1, 0, 45_000))

  [
    NamedSolid { name: "Shop", solid: floors.below },
    NamedSolid { name: "West Flat", solid: flats.below },
    NamedSolid { name: "East Flat", solid: flats.above },
  ]
}

fn split(solid: Solid, plane: Plane) -> Pieces {
  :split(pieces) = solid.cut(plane) else fail PlaneMissed { plane }
  pieces
}

fn report(first: NamedSolid, second: NamedSolid) {
  shared = first.solid.intersection(second.solid)
  Console.print("{first.name} and {second.name} {describe(shared)}")
}

fn describe(shared: Region) -> Text {
  match shared {
    :empty => "stand apart"
    :point(corner) => "touch at {place(corner)}"
    :segment(segment) => "touch from {place(segment.start)} to {place(segment.end)}"
    :face(face) => "share a face:\n  {face.corners.map(corner => place(corner)).join(" ")}"
    :solid(_) => "overlap"
  }
}

fn place(corner: Corner) -> Text {
  "({corner.approximate_position().map(coordinate => coordinate.to_fixed(1)).join(", ")})"
}
