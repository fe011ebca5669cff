// The side of one plane that each of a solid's corners is on.

import ./capacity { max_packed_corners }
import ./corners { Side }
import ./exact { Fraction }
import ./planes { Plane }

// As many corners as a packed outline can have are bits of `below` and `above`, so most solids need
// no list.
pub type Sides {
  pub readonly below: u16,
  pub readonly above: u16,
  rest: List<Side>,
  pub readonly all: ProofOnly<List<Side>>,
}
  claim every k in 0..64 {
    has_bit(@below, k) == (k < min(@all.size, max_packed_corners) and @all[k] is :below)
  }
  claim every k in 0..64 {
    has_bit(@above, k) == (k < min(@all.size, max_packed_corners) and @all[k] is :above)
  }
  claim @rest == @all[min(@all.size, max_packed_corners)..]

pub inline fn Sides.new() -> Sides {
  claim result.all == []

  Sides { below: 0, above: 0, rest: [], all: proof_only([]) }
}

pub inline fn Sides.of<C>(corners: [C], side_of: fn(C) -> Side) -> Sides {
  claim result.all.size == corners.size
  claim every k in 0..corners.size { result.all[k] == side_of(corners[k]) }

  var sides = Sides()
  for index, corner in corners {
    invariant every k in 0..index { sides.all[k] == side_of(corners[k]) }

    sides.add(index, side_of(corner))
  }

  sides
}

// `index` is the number of sides so far.
internal inline fn Sides.add(edit self, index: Size, side: Side) {
  proved require index == @all.size
  claim @all == old @all + [side]

  if index < max_packed_corners {
    @below |= u16(side is :below) << index
    @above |= u16(side is :above) << index
  } else {
    @rest.push(side)
  }

  @all = proof_only(@all + [side])
}

pub inline fn Sides.at(self, index: Size) -> Side {
  claim if index < @all.size { result == @all[index] }

  if index >= max_packed_corners { return @rest[index - max_packed_corners] }

  // `Side.all` is below, on and above, so either bit is one step from the middle. That needs no
  // branch.
  Side.all[1 + Int((@above >> index) & 1) - Int((@below >> index) & 1)]
}

pub inline fn Sides.has_below(self) -> Bool {
  claim result == @all.has(:below)

  @below != 0 or @rest.has(:below)
}

pub inline fn Sides.has_above(self) -> Bool {
  claim result == @all.has(:above)

  @above != 0 or @rest.has(:above)
}

// The sides of all `count` corners.
pub fn Sides.list(self, count: Size) -> List<Side> {
  claim if count == @all.size { result == @all }

  var all = List<Side>()
  all.reserve_exact(count)
  for index in 0..min(count, max_packed_corners) { all.push(@at(index)) }
  all.extend(@rest)
  all
}

pub spec fn Sides.are_of(self, points: [Fraction], plane: Plane) -> Bool {
  @all.size == points.size and every k in 0..points.size { @all[k] == points[k].side(plane) }
}
