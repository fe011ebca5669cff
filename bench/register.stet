// Times the register of a city district: 3,000 buildings cut into flats, every pair of flats that
// meet, what each pair shares, and 1,000 proposals that are each checked against 2,000 flats.
//
// The argument is the number of rounds. With `digest` after it, every plane and corner of every
// answer is hashed too, which is slow but shows whether two builds agree.

import random
import solids { Contact, Corner, Face, Plane, Point, Region, Relation, Solid }
import ./district { Building, Proposal }
import ./timing { timed }

// A building's pieces are `pieces[starts[i]..starts[i + 1]]`.
data Register { pieces: List<Solid> = [], starts: List<Int> = [0] }

type Tally { is_thorough: Bool, digest: u64 = 0 }

fn main() {
  arguments = Env.args()
  rounds = arguments.first()?.to_int() else 5
  var tally = Tally { is_thorough: arguments.size > 1 }
  for round in 0..rounds { time_district(round, edit tally) }
  Console.print("digest {tally.digest.hex(16)}")
}

fn time_district(seed: Int, edit tally: Tally) {
  var rng = random.new(seed)
  buildings = List.filled_by(3000, plot => district.building(plot, edit rng))
  proposals = List.filled_by(1000, _ => district.proposal(buildings, edit rng))

  register = timed("cuts", () => divide(buildings, edit tally))
  pieces = register.pieces
  contacts = timed("contacts", () => solids.contacts(pieces))
  corners = timed("shared regions", () => read_shared_regions(pieces, contacts, edit tally))

  nearest = proposals.map(proposal => nearest_pieces(register, buildings, proposal.center))
  counts = timed("proposals", () => judge(proposals, pieces, nearest, edit tally))

  Log.line("{pieces.size} pieces, {contacts.size} contacts with {corners} corners")
  Log.line("{counts[0]} apart, {counts[1]} touching, {counts[2]} overlapping")
}

fn divide(buildings: [Building], edit tally: Tally) -> Register {
  var register = Register {}
  for index, building in buildings {
    whole = Solid(building.shell)
    flats = if index % 2 == 0 {
      whole.cut_all(building.dividers)
    } else {
      cut_in_turn(whole, building.dividers, edit tally)
    }

    for flat in flats { tally.add_solid(flat) }
    register.pieces.append(flats)
    register.starts.push(register.pieces.size)
  }

  register
}

fn cut_in_turn(take whole: Solid, planes: [Plane], edit tally: Tally) -> List<Solid> {
  var pieces: List<Solid> = [whole]
  for plane in planes {
    var next = List<Solid>()
    for piece in take pieces {
      match piece.cut(plane) {
        :split(halves) => {
          tally.add_face(halves.face)
          next.push(halves.below)
          next.push(halves.above)
        }
        :all_below | :all_above => next.push(piece)
      }
    }

    pieces = next
  }

  pieces
}

// Returns the number of corners that the shared regions have in all.
fn read_shared_regions(pieces: [Solid], contacts: [Contact], edit tally: Tally) -> Int {
  var corners = 0
  for contact in contacts {
    tally.add_number(contact.first + 3 * contact.second + Int(contact.relation))
    corners += tally.add_region(pieces[contact.first].intersection(pieces[contact.second]))
  }

  corners
}

// The indexes of 2,000 pieces, from the buildings that are nearest to a point.
fn nearest_pieces(register: Register, buildings: [Building], point: Point) -> List<u32> {
  var distances =
    buildings.map(b => (b.center[0] - point[0]).pow(2) + (b.center[1] - point[1]).pow(2))
  var found = List<u32>()
  while found.size < 2000 {
    index = distances.find_min_by(distance => distance) else panic("there are no buildings")
    distances[index] = Int.max_value()
    for piece in register.starts[index]..register.starts[index + 1] { found.push(u32(piece)) }
  }

  copy found[..2000]
}

// Counts the pairs that have each relation.
fn judge(
  proposals: [Proposal],
  pieces: [Solid],
  nearest: [List<u32>],
  edit tally: Tally,
) -> [Int; 3] {
  var counts = [0; 3]
  for index, proposal in proposals {
    for piece in nearest[index] {
      relation: Relation = proposal.space.relation(pieces[piece])
      counts[Int(relation)] += 1
      tally.add_number(Int(relation))
      if tally.is_thorough {
        _ = tally.add_region(proposal.space.intersection(pieces[piece]))
      }
    }
  }

  counts
}

// Returns the number of corners that the region has.
fn Tally.add_region(edit self, region: Region) -> Int {
  match region {
    :empty => 0
    :point(corner) => {
      @add_corner(corner)
      1
    }
    :segment(segment) => {
      @add_corner(segment.start)
      @add_corner(segment.end)
      2
    }
    :face(face) => {
      @add_face(face)
      face.corners.size
    }
    :solid(solid) => {
      @add_solid(solid)
      solid.corners.size
    }
  }
}

fn Tally.add_solid(edit self, solid: Solid) {
  if not @is_thorough { return }
  for corner in solid.corners { @add_corner(corner) }
  for face in solid.faces() { @add_face(face) }
}

fn Tally.add_face(edit self, face: Face) {
  for corner in face.corners { @add_corner(corner) }
  if not @is_thorough { return }
  @add_plane(face.plane)
  for border in face.borders { @add_plane(border) }
}

fn Tally.add_corner(edit self, corner: Corner) {
  @add_number(corner.planes[2].d)
  if not @is_thorough { return }
  for plane in corner.planes { @add_plane(plane) }
  for coordinate in corner.approximate_position() { @add_number(Int.wrap(coordinate.bits())) }
}

fn Tally.add_plane(edit self, plane: Plane) {
  for number in [plane.a, plane.b, plane.c, plane.d] { @add_number(number) }
}

fn Tally.add_number(edit self, number: Int) {
  @digest = (@digest.rotate_left(5) ^ u64.wrap(number)) *% 0x517c_c1b7_2722_0a95
}
