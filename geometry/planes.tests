const limit = 1_000_000_000_000_000_000

test "each coefficient may reach the limit" {
  var numbers = [1, 1, 1, 1]
  numbers[each(0..4)] = each(limit, -limit)
  plane = Plane(numbers[0], numbers[1], numbers[2], numbers[3])
  expect [Int(plane.a), plane.b, plane.c, plane.d] == numbers
}

test "a coefficient past the limit is refused" {
  var numbers = [1, 1, 1, 1]
  numbers[each(0..4)] = each(limit + 1, -limit - 1, Int.max_value(), Int.min_value())
  expect Plane(numbers[0], numbers[1], numbers[2], numbers[3]) fails :oversized
}

test "a plane needs a normal" {
  expect Plane(0, 0, 0, each(-1, 0, 1)) fails :no_normal
  expect Plane.through([1, 1, 1], [2, 3, 4], [3, 5, 7]) fails :no_normal
  expect Plane.through([1, 1, 1], [1, 1, 1], [3, 5, 7]) fails :no_normal
}

test "a plane through three points is reduced before it's checked" {
  (p, q, r) = ([-limit, -limit, 7], [limit, -limit, 7], [0, limit, 7])
  expect Plane.through(p, q, r) == Plane(0, 0, 1, 7)
  expect Plane.through(q, p, r) == Plane(0, 0, 1, 7).flipped()
}

test "three points are refused if they or their plane are oversized" {
  expect Plane.through([0, 0, 0], [limit, 1, 0], [0, limit - 1, 1]) fails :oversized
  expect Plane.through([limit, 0, 0], [limit - 1, 2, 0], [limit, 0, 1]) fails :oversized
  expect Plane.through([0, 0, 0], [1, 0, 0], [0, Int.min_value(), 0]) fails :oversized
}

type Nearby = Int where -500_000 <= it <= 500_000

test "a plane passes through its three points" (given: [[Nearby; 3]; 3]) {
  points = given.map(point => [Int(point[0]), point[1], point[2]])
  plane = Plane.through(points[0], points[1], points[2]) catch :no_normal { return }
  expect points.all(p => plane.a * p[0] + plane.b * p[1] + plane.c * p[2] == plane.d)
}

expect "{Plane(1, -2, 0, 5)}" == "Plane(1, -2, 0, 5)"
expect "{PlaneError.oversized}".contains("10^18")
