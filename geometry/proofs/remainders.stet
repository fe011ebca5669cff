// What stays true of a face or a segment while it's being trimmed.

part of trimming

// Each point is among the old ones, and isn't above the plane.
spec fn are_trimmed(points: [Fraction], before: [Fraction], plane: Plane) -> Bool {
  every point in points { is_among(point, before) and point.height(row(plane)) <= 0 }
}

proof fn trimmed_points_are_in(
  points: [Fraction],
  before: [Fraction],
  trimmers: [Plane],
  plane: Plane,
) {
  require are_trimmed(points, before, plane), are_in(before, trimmers)
  claim are_in(points, trimmers + [plane])

  horizon = row(Plane.horizon())
  prove every point: Fraction { point.height(horizon) == -point.w }
}

// What's left of an edge that has an end on each side of the plane.
proof fn edge_is_crossed(
  points: [Fraction],
  start: Fraction,
  end: Fraction,
  left: Plane,
  right: Plane,
  plane: Plane,
) {
  spec is_upward = start.side(plane) is :below
  spec crossing = if is_upward {
    meet(row(left), row(right), row(plane))
  } else {
    meet(row(right), row(left), row(plane))
  }

  require runs_along(start, end, row(left), row(right)),
    start.side(plane).is_opposite(end.side(plane))
  require points.has(start), points.has(end), every point in points { point.w > 0 }

  claim is_among(crossing, points),
    crossing.side(plane) is :on,
    is_on_both(crossing, row(left), row(right))
  claim if is_upward {
    runs_along(start, crossing, row(left), row(right))
  } else {
    runs_along(crossing, end, row(left), row(right))
  }

  (l, r, cap, horizon) = (row(left), row(right), row(plane), row(Plane.horizon()))
  if is_upward {
    lines.crossing_is_among(points, start, end, l, r, cap, horizon)
    lines.shortened_edge(start, l, r, cap)
  } else {
    lines.runs_back(start, end, l, r)
    lines.crossing_is_among(points, end, start, r, l, cap, horizon)
  }
}

spec fn Polygon.point(self, at: Int) -> Fraction {
  require 0 <= at <= @corners.size, @corners.size > 0

  @corners[if at < @corners.size { at } else { 0 }].point()
}

// Whether the face can go on from `exit` along the plane, to any of its points that's on that.
spec fn Polygon.leaves_at(self, exit: Fraction, plane: Plane) -> Bool {
  opaque

  every entry: Fraction {
    if is_among(entry, points_of(@corners)) and is_on_both(entry, row(@plane), row(plane)) {
      runs_along(exit, entry, row(@plane), row(plane))
    }
  }
}

// Whether these corners and borders are what's left of the polygon, up to its corner `at`.
spec fn Polygon.is_trimmed_to(
  self,
  at: Int,
  plane: Plane,
  points: [Fraction],
  borders: [Plane],
) -> Bool {
  opaque

  require 0 <= at <= @corners.size, @corners.size > 0

  last = points.size - 1
  borders.size == points.size
    and are_trimmed(points, points_of(@corners), plane)
    and (every point in points { point.side(@plane) is :on })
    and (every border in borders { border == plane or @borders.has(border) })
    and (every k in 0..last {
      runs_along(points[k], points[k + 1], row(@plane), row(borders[k]))
    })
    and if last < 0 {
      at == 0 or (@point(0).side(plane) is :above and @point(at).side(plane) is not :below)
    } else {
      at > 0
        and (if @point(0).side(plane) is :above {
          points[0].side(plane) is :on
        } else {
          points[0] == @point(0)
        })
        and if @point(at).side(plane) is :above {
          borders[last] == plane and @leaves_at(points[last], plane)
        } else {
          runs_along(points[last], @point(at), row(@plane), row(borders[last]))
        }
    }
}

// `points` and `borders` come from the edge that starts at corner `at`.
proof fn trimming_goes_on(
  polygon: Polygon,
  at: Int,
  plane: Plane,
  before: [Fraction],
  earlier: [Plane],
  points: [Fraction],
  borders: [Plane],
) {
  spec start = polygon.point(at).side(plane)
  spec end = polygon.point(at + 1).side(plane)
  spec border = polygon.borders[at]
  spec crossing = if start is :below {
    meet(row(polygon.plane), row(border), row(plane))
  } else {
    meet(row(border), row(polygon.plane), row(plane))
  }

  require polygon.is_sound(),
    0 <= at < polygon.corners.size,
    polygon.is_trimmed_to(at, plane, before, earlier)
  require points
    == before
      + (if start is :above { [] } else { [polygon.point(at)] })
      + if start.is_opposite(end) { [crossing] } else { [] }
  require borders
    == earlier
      + (if start is :above {
        []
      } else if start is :on and end is :above {
        [plane]
      } else {
        [border]
      })
      + if not start.is_opposite(end) { [] } else if start is :below { [plane] } else { [border] }

  claim polygon.is_trimmed_to(at + 1, plane, points, borders)

  (all, from, to) = (points_of(polygon.corners), polygon.point(at), polygon.point(at + 1))
  lines.ends_are_on_both(from, to, row(polygon.plane), row(border))
  halves.corners_are_among(all)
  prove is_among(from, all) and is_among(to, all)
  if start.is_opposite(end) { edge_is_crossed(all, from, to, polygon.plane, border, plane) }
  if end is :above and start is not :above {
    polygon_is_left(polygon, at, plane, if start is :on { from } else { crossing })
  }
}

proof fn polygon_is_left(polygon: Polygon, at: Int, plane: Plane, exit: Fraction) {
  require polygon.is_sound(), 0 <= at < polygon.corners.size
  require polygon.point(at).side(plane) is not :above, polygon.point(at + 1).side(plane) is :above
  require is_on_both(exit, row(polygon.plane), row(polygon.borders[at])), exit.side(plane) is :on
  require is_among(exit, points_of(polygon.corners))
  claim polygon.leaves_at(exit, plane)

  (all, border, horizon) =
    (points_of(polygon.corners), row(polygon.borders[at]), row(Plane.horizon()))
  prove every point: Fraction { point.height(horizon) == -point.w }
  halves.sides_with_corners(exit, all, horizon)
  lines.edge_goes_up(
    polygon.point(at),
    polygon.point(at + 1),
    row(polygon.plane),
    border,
    row(plane),
    horizon,
  )
  prove every entry: Fraction {
    if is_among(entry, all) and is_on_both(entry, row(polygon.plane), row(plane)) {
      runs_along(exit, entry, row(polygon.plane), row(plane))
    }
  } by {
    halves.sides_with_corners(entry, all, border)
    lines.edge_on_cap(exit, entry, row(polygon.plane), border, row(plane), horizon)
  }
}

proof fn trimming_closes_ring(
  polygon: Polygon,
  plane: Plane,
  points: [Fraction],
  borders: [Plane],
  trimmers: [Plane],
) {
  require polygon.is_sound(), are_in(points_of(polygon.corners), trimmers)
  require polygon.is_trimmed_to(polygon.corners.size, plane, points, borders)
  claim is_ring(points, polygon.plane, borders),
    are_in(points, borders),
    are_in(points, trimmers + [plane])

  trimmed_points_are_in(points, points_of(polygon.corners), polygon.borders, plane)
}
