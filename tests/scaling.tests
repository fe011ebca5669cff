// The same plane can be written with different coefficients, and its corners then round to
// different floats. The solids on its two sides must touch however they were made.

import random
import solids { Contact, Pieces, Plane, Property, Solid, Volume, contacts }
import ../bench/numbers { signed }

type Way = cut_below | cut_above | cut_all_below | cut_all_above | planes | intersection

// The piece of the block that's on or below the plane.
fn piece_below(block: Solid, plane: Plane, way: Way) -> Solid {
  match way {
    :cut_below => halves(block, plane).below
    :cut_above => halves(block, plane.flipped()).above
    :cut_all_below => block.cut_all([plane])[0]
    :cut_all_above => block.cut_all([plane.flipped()])[1]
    :planes => Solid(block.planes + [plane])
    :intersection => {
      :solid(shared) = block.intersection(halves(block, plane).below) else panic("they overlap")
      shared
    }
  }
}

fn halves(block: Solid, plane: Plane) -> Pieces {
  :split(pieces) = block.cut(plane) else panic("the plane goes through the block")
  pieces
}

// The plane where `steps` times one coordinate is `d`.
fn plane_across(axis: Int, steps: Int, d: Int) -> Plane {
  Plane(steps * Int(axis == 0), steps * Int(axis == 1), steps * Int(axis == 2), d)
}

fn expect_shared_face(first: Solid, second: Solid) {
  expect first.relation(second) is :touching and second.relation(first) is :touching
  expect first.intersection(second) is :face(_) and second.intersection(first) is :face(_)
  expect contacts([first, second]) == [Contact { first: 0, second: 1, relation: :touching }]
}

test "solids touch across a plane at a number of fifths that's written in two ways" {
  (block, d, sign) = (Solid.box([-1, 0, 0], [1, 1, 1]), each(-4, 1), each(1, -1))
  expect_shared_face(
    piece_below(block, Plane(5 * sign, 0, 0, d * sign), each(Way.all)),
    piece_below(block, Plane(-35 * sign, 0, 0, -7 * d * sign), each(Way.all)),
  )
}

test "solids touch across any plane that's written in two ways, along any axis" (seed: Int) {
  var rng = random.new(seed)
  reach = [1, 1000, 530_000_000][rng.below(3)]
  block = Solid.box([-reach; 3], [reach; 3])
  for way in Way.all {
    (axis, steps, scale) = (rng.below(3), 2 + rng.below(1000), -1 - rng.below(1_000_000))
    d = signed(edit rng, steps * reach - 1)
    expect_shared_face(
      piece_below(block, plane_across(axis, steps, d), way),
      piece_below(block, plane_across(axis, scale * steps, scale * d), way),
    )
  }
}

test "solids on each side of a plane that's written in two ways make one property" {
  block = Solid.box([0, 0, 0], [12, 8, 6])
  west = piece_below(block, Plane(7, 1, 0, 45), each(Way.all))
  east = piece_below(block, Plane(-21, -3, 0, -135), each(Way.all))
  expect_shared_face(west, east)
  expect west.intersection(east) is :face(face) and face.corners.size == 4

  joined = Property([west, east])
  expect joined.parts.size == 2 and joined.volume() == Volume(576)
  expect joined.locate([6, 3, 2]) is :inside
}
