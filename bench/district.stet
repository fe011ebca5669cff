// Makes up a city district, in millimeters on a national grid.

import math { tau }
import random { Rng }
import solids { Plane, Point, Solid }
import ./numbers { whole }

const plots_in_a_row = 55
const plot_width = 36_000
const storey = 3000

// `shell` bounds the building, and `dividers` cut it into flats.
pub data Building { center: Point, shell: List<Plane>, dividers: List<Plane> }

pub data Proposal { center: Point, space: Solid }

// The building on a plot. Every tenth one also has three slanted dividers with wide coefficients.
pub fn building(plot: Int, edit rng: Rng) -> Building {
  center = plot_center(plot, edit rng)
  turn = tau * rng.float()
  (length, width) = (rng.between(9000, 13_000), rng.between(7000, 10_000))

  top = [center[0], center[1], center[2] + 12 * storey]
  roof = [rng.between(-9000, 9000), rng.between(-9000, 9000), 90_000]
  var shell: List<Plane> = [Plane(0, 0, -1, -center[2]), plane_at(top, roof, 0)]
  walls = rng.between(4, 10)
  for wall in 0..walls {
    angle = tau * F64(wall) / F64(walls)
    reach = (F64(length) * angle.cos()).hypot(F64(width) * angle.sin())
    shell.push(plane_at(center, heading(turn + angle), whole(reach)))
  }

  var dividers = List.filled_by(11, floor => Plane(0, 0, 1, center[2] + (floor + 1) * storey))
  for (angle, reach) in [(turn, length), (turn + tau / 4.0, width)] {
    for step in -1..=1 {
      dividers.push(plane_at(center, heading(angle), step * reach / 2 + rng.between(-500, 500)))
    }
  }

  if plot % 20 is 0 | 11 {
    for _ in 0..3 { dividers.push(wide_slant(center, edit rng)) }
  }

  Building { center, shell, dividers }
}

// An annex beside one of the buildings, or a long tunnel that slopes up through it.
pub fn proposal(buildings: [Building], edit rng: Rng) -> Proposal {
  near = buildings[rng.below(buildings.size)]
  turn = tau * rng.float()
  if rng.chance(0.5) {
    [x, y, z] = near.center
    center = [x + rng.between(-15_000, 15_000), y + rng.between(-15_000, 15_000), z + storey]
    return Proposal { center, space: turned_box(center, turn, 0, [5000, 4000, storey]) }
  }

  slope = rng.between(3000, 15_000)
  Proposal {
    center: near.center,
    space: turned_box(near.center, turn, slope, [200_000, 3000, 2500]),
  }
}

fn plot_center(plot: Int, edit rng: Rng) -> Point {
  [
    530_000_000 + plot % plots_in_a_row * plot_width + rng.between(-2000, 2000),
    180_000_000 + plot / plots_in_a_row * plot_width + rng.between(-2000, 2000),
    10_000 + rng.below(5000),
  ]
}

// A box that reaches this far each way from its center. It rises by `slope` in 90,000.
fn turned_box(center: Point, turn: F64, slope: Int, reaches: [Int; 3]) -> Solid {
  along = heading(turn)
  up = [-along[0] * slope / 90_000, -along[1] * slope / 90_000, 90_000]

  var planes = List<Plane>()
  for axis, normal in [along, heading(turn + tau / 4.0), up] {
    planes.push(plane_at(center, normal, reaches[axis]))
    planes.push(plane_at(center, normal, -reaches[axis]).flipped())
  }

  Solid(planes)
}

// A plane through the building whose normal has 15 to 18 digits. The products in d nearly cancel,
// or it would be oversized this far from the origin.
fn wide_slant(center: Point, edit rng: Rng) -> Plane {
  scale = Int(10).pow(rng.between(14, 17))
  (a, c) = (rng.between(scale, 3 * scale), rng.between(2 * scale, 6 * scale))
  height = center[2] + rng.between(2 * storey, 10 * storey)
  rest = i128(a) * center[0] + i128(c) * height
  b = Int(-rest / center[1]) + rng.between(100_000_000, 1_000_000_000)
  Plane(a, b, c, Int(rest + i128(b) * center[1]))
}

// The plane that's about `distance` from a point, along a normal whose length is about 90,000.
fn plane_at(point: Point, normal: [Int; 3], distance: Int) -> Plane {
  [a, b, c] = normal
  Plane(a, b, c, a * point[0] + b * point[1] + c * point[2] + 90_000 * distance)
}

fn heading(angle: F64) -> [Int; 3] {
  [whole(90_000.0 * angle.cos()), whole(90_000.0 * angle.sin()), 0]
}
