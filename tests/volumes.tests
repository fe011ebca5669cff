import random
import solids { Property, Solid, Volume, max_coefficient }
import ./checks
import ./samples { Warp, cube, small_plane }
import ./sites { Site }

expect "{Volume(0, 5)} {Volume(288, 2)} {Volume(3936, 14)}" == "0 144 1968/7"
expect Solid.box([1, 2, 3], [4, 6, 8]).volume() == Volume(60)

test "the largest box has a volume of 55 digits" {
  volume = cube(max_coefficient).volume()
  expect "{volume}" == "8" + "0".repeat(54)
  expect volume.to_float() == 8e54
}

test "fractions add in lowest terms, and compare by value" {
  (a, b, c, d) = (each(0..7), each(1, 2, 6, 9), each(0..7), each(1, 3, 4, 6))
  expect Volume(a, b).add(Volume(c, d)) == Volume(a * d + c * b, b * d)
  expect Volume(a, b).compare(Volume(c, d)) == (a * d - c * b).sign()
  expect Volume(a, b).to_float() == F64(a) / F64(b)
}

test "volumes that round to the same float are still told apart" {
  (less, more) = (Volume(1, max_coefficient), Volume(1, max_coefficient - 1))
  expect less.to_float() == more.to_float()
  expect less != more and less.compare(more) == -1 and more.compare(less) == 1
}

test "a fraction whose terms are too long for floats still has one" {
  var sum = Volume(1)
  for step in 0..40 { sum = sum.add(Volume(1, max_coefficient - step)) }
  expect sum.denominator.to_float() is none
  expect sum.to_float() == 1.0
}

test "a sum that outgrows every float is infinite as one, and still exact" {
  var sum = Volume(1)
  for _ in 0..1024 { sum = sum.add(sum) }
  expect sum.to_float() == F64.infinity()
  expect sum.add(Volume(1, 2)).compare(sum) == 1
}

test "pieces of every width have the model's volumes, which add up to the whole" (seed: Int) {
  var rng = random.new(seed), sum = Volume(0)
  warp = Warp(edit rng)
  whole = Solid(warp.planes(cube(2), edit rng))
  for piece in whole.cut_all(List.filled_by(2, _ => warp.apply(small_plane(edit rng), edit rng))) {
    (volume, expected) = (piece.volume(), checks.volume(piece))
    expect (volume.numerator, volume.denominator) == (expected.numerator, expected.denominator)
    sum = sum.add(volume)
  }

  expect sum == whole.volume()
}

test "a property of any width has the sum of its parts' volumes" (seed: Int) {
  var rng = random.new(seed), sum = Volume(0)
  property = Site(edit rng).property(_ => rng.below(3) > 0)
  for part in property.parts { sum = sum.add(part.volume()) }
  expect property.volume() == sum
}

test "a sum that's long enough to share between threads leaves nothing out" {
  steps = List.filled_by(300, k => Solid.box([k, 0, 0], [k + 1, k + 1, 1]))
  expect Property(steps).volume() == Volume(300 * 301 / 2)
}
