// The side of one plane that each of a solid's corners is on.

import ./corners { Side }

// The first 16 corners are bits of `below` and `above`, so most solids need no list.
pub type Sides { pub readonly below: u16, pub readonly above: u16, rest: List<Side> }

pub inline fn Sides.of<C>(corners: [C], side_of: fn(C) -> Side) -> Sides {
  var below: u16 = 0, above: u16 = 0, rest = List<Side>()
  for index, corner in corners {
    side = side_of(corner)
    if index < 16 {
      below |= u16(side is :below) << index
      above |= u16(side is :above) << index
    } else {
      rest.push(side)
    }
  }

  Sides { below, above, rest }
}

pub inline fn Sides.at(self, index: Size) -> Side {
  if index >= 16 { return @rest[index - 16] }
  Side.all[1 + Int((@above >> index) & 1) - Int((@below >> index) & 1)]
}

pub inline fn Sides.has_below(self) -> Bool { @below != 0 or @rest.has(:below) }
pub inline fn Sides.has_above(self) -> Bool { @above != 0 or @rest.has(:above) }

// The sides of all `count` corners.
pub fn Sides.list(self, count: Size) -> List<Side> {
  var all = List<Side>()
  all.reserve_exact(count)
  for index in 0..min(count, 16) { all.push(@at(index)) }
  all.extend(@rest)
  all
}
