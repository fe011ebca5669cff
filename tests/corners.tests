import random
import solids { Coefficient, Corner, Plane, max_coefficient }
import ./model
import ./samples { Warp, small_plane }

fn expect_model_corner(planes: [Plane]) {
  corner = Corner.of(planes[0], planes[1], planes[2])
  spot = model.meet(planes[..3])
  expect corner?.side(planes[3]) == spot?.side(planes[3])
  if corner is some(found) and spot is some(exact) {
    for axis, coordinate in found.approximate_position() {
      nearest = exact.parts[axis].divide_to_float(exact.parts[3]) else panic("w isn't zero")
      expect (coordinate - nearest).abs() <= 1e-15 * nearest.abs()
    }
  }
}

test "a third isn't rounded" {
  corner = try Corner.of(Plane(3, 0, 0, 1), Plane(0, 3, 0, 1), Plane(0, 0, 3, 1))
  expect corner.side(Plane(1, 1, 1, 1)) is :on
  expect corner.side(Plane(max_coefficient, 0, 0, 333_333_333_333_333_333)) is :above
  expect corner.side(Plane(max_coefficient, 0, 0, 333_333_333_333_333_334)) is :below
}

test "planes that are parallel or share a line make no corner" {
  expect Corner.of(Plane(1, 0, 0, 0), Plane(2, 0, 0, 5), Plane(0, 0, 1, 0)) is none
  expect Corner.of(Plane(1, 0, 0, 0), Plane(0, 1, 0, 0), Plane(1, 1, 0, 0)) is none
}

test "different planes can make the same point" {
  (x, y) = (Plane(1, 0, 0, 1), Plane(0, 1, 0, 2))
  corner = try Corner.of(x, y, Plane(0, 0, 1, 3))
  expect corner.is_at(try Corner.of(y, x, Plane(1, 1, 1, 6)))
  expect not corner.is_at(try Corner.of(y, x, Plane(1, 1, 1, 7)))
}

test "sides agree with the model for any coefficients" (rows: [[Coefficient; 4]; 4]) {
  planes = rows.map(row => Plane(row[0], row[1], row[2], row[3])) catch :no_normal { return }
  expect_model_corner(planes)
}

test "sides agree with the model on ties and near misses of every width" (seed: Int) {
  var rng = random.new(seed)
  for _ in 0..20 {
    warp = Warp(edit rng)
    expect_model_corner(List.filled_by(4, _ => warp.apply(small_plane(edit rng), edit rng)))
  }
}

test "sides agree with the model when every coefficient is at or near the limit" (seed: Int) {
  var rng = random.new(seed)
  numbers = List.filled_by(16, _ => (max_coefficient - rng.below(2)) * (2 * rng.below(2) - 1))
  expect_model_corner(numbers.chunks(4).map(row => Plane(row[0], row[1], row[2], row[3])))
}
