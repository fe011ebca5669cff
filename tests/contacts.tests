import random
import solids { Contact, Plane, Solid, contacts, max_coefficient }
import ./samples { Warp, cube, small_plane, small_solid }

fn contacts_of_every_pair(all: [Solid]) -> List<Contact> {
  var found = List<Contact>()
  for first in 0..all.size {
    for second in first + 1..all.size {
      relation = all[first].relation(all[second])
      if relation is not :apart { found.push(Contact { first, second, relation }) }
    }
  }

  found
}

expect contacts([]).is_empty()
expect contacts([cube(1)]).is_empty()

test "a solid that's listed twice overlaps itself, and one that stands apart isn't listed" {
  all = [cube(1), Solid.box([5, 5, 5], [6, 6, 6]), Solid.box([1, 1, 1], [2, 2, 2]), cube(1)]
  expect contacts(all) == [
    Contact { first: 0, second: 2, relation: :touching },
    Contact { first: 0, second: 3, relation: :overlapping },
    Contact { first: 2, second: 3, relation: :touching },
  ]
}

test "a gap that floats can't see is still a gap" {
  all = [4, 3, 1].map(n => Solid.box([max_coefficient - n, 0, 0], [max_coefficient - n + 1, 1, 1]))
  expect contacts(all) == [Contact { first: 0, second: 1, relation: :touching }]
}

test "neighbors are found even if their shared plane rounds two ways" (seed: Int) {
  var rng = random.new(seed)
  scale = 1 + rng.below(max_coefficient / 7)
  west = Solid(cube(1).planes + [Plane(7, 0, 0, 1)])
  east = Solid(cube(1).planes + [Plane(-7 * scale, 0, 0, -scale)])
  expect contacts([west, east]) == [Contact { first: 0, second: 1, relation: :touching }]
}

test "the tree finds what trying every pair does" (seed: Int) {
  var rng = random.new(seed)
  warp = Warp(edit rng)
  planes = List.filled_by(5, _ => warp.apply(small_plane(edit rng), edit rng))
  var all = Solid(warp.planes(cube(2), edit rng)).cut_all(planes)
  for _ in 0..rng.below(8) { all.push(small_solid(edit rng)) }
  rng.shuffle(edit all)
  expect contacts(all) == contacts_of_every_pair(all)
}

test "a tower's rooms have all their neighbors, in order or shuffled" {
  var planes = List<Plane>(), rng = random.new(1)
  for i in -5..6 {
    planes.extend([Plane(1, 0, 0, i), Plane(0, 1, 0, i), Plane(0, 0, 1, i)])
  }

  var rooms = cube(6).cut_all(planes)
  if each(false, true) { rng.shuffle(edit rooms) }
  found = contacts(rooms)
  expect found.size == (34 * 34 * 34 - rooms.size) / 2
  expect found.all(contact => rooms[contact.first].relation(rooms[contact.second]) is :touching)

  pairs = found.map(contact => (contact.first, contact.second))
  expect pairs.is_sorted() and Set.of(pairs).size == pairs.size
  expect pairs.all(((first, second)) => first < second)
}

test "solids in one place, or ever further apart, are all found" {
  var all = List.filled(40, cube(1))
  for shift in 0..59 { all.push(Solid.box([1 << shift, 0, 0], [2 << shift, 1, 1])) }
  expect contacts(all) == contacts_of_every_pair(all)
}
