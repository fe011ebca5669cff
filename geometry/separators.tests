fn cube_at(x: Int, y: Int, z: Int, size: Int) -> Solid {
  Solid.box([x, y, z], [x + size, y + size, z + size])
}

test "the search finds just the boxes that are wanted, even where floats can't tell them apart" {
  var rng = random.new(each(0..3))
  (wanted, start) = (each(Wanted.all), each(0, 1 << 59))
  boxes = List.filled_by(300, _ => {
    cube_at(start + rng.below(9), start + rng.below(9), start + rng.below(9), 1 + rng.below(3))
  })

  (solids, others) = (boxes[..120], boxes[120..])
  expect nearby(solids, others, wanted) == solids.map(solid => {
    indexes_of(others).filter(index => match solid.relation(others[index]) {
      :apart => false
      :touching => wanted is :meeting
      :overlapping => true
    })
  })
}

test "a separator is found near the middle of a row, and none in a heap" {
  row = List.filled_by(1000, x => cube_at(x, 0, 0, 1))
  separator =
    separator_among(row, indexes_of(row)) else panic("any separator across the row would do")
  sides = sorted(row, indexes_of(row), separator, :overlapping)
  expect sides.across.is_empty() and min(sides.below.size, sides.above.size) > 200

  heap = List.filled_by(100, x => cube_at(x, x, x, 1000))
  expect separator_among(heap, indexes_of(heap)) is none
}

test "there's no separator if each would go through far more solids than it parts" {
  // Only the end of a bar can be parted from anything, and that takes a cut through the others.
  cubes = List.filled_by(3, y => cube_at(-1, y, 0, 1))
  bars = List.filled_by(30, k => Solid.box([-k - 1, -1, -1], [k + 1, 9, 9]))
  solids = cubes + bars + List.filled_by(30, k => cube_at(0, -k, -k, 40))
  expect separator_among(solids, indexes_of(solids)) is none
}
