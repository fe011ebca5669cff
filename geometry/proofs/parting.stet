// Why the search leaves out only pairs that aren't wanted.

part of separators

// Whether no point is strictly inside the hulls of both shapes' corners. If those that only touch
// are wanted too, no point is in both hulls at all.
pub spec fn are_parted(shape: Shape, other: Shape, wanted: Wanted) -> Bool {
  opaque

  every point: Fraction {
    match wanted {
      :overlapping => not (shape.surrounds(point) and other.surrounds(point))
      :meeting => not (is_among(point, shape.points) and is_among(point, other.points))
    }
  }
}

// Whether the indexes have each of the others that isn't parted from the solid.
pub spec fn has_all_near(indexes: [Size], solid: Solid, others: [Solid], wanted: Wanted) -> Bool {
  opaque

  every index: Size {
    if index < others.size {
      indexes.has(index) or are_parted(solid.shape(), others[index].shape(), wanted)
    }
  }
}

// The same, for just the chosen others.
pub spec fn keeps_near(
  kept: [Size],
  chosen: [Size],
  solid: Solid,
  others: [Solid],
  wanted: Wanted,
) -> Bool {
  opaque

  every index in chosen {
    kept.has(index)
      or index >= others.size
      or are_parted(solid.shape(), others[index].shape(), wanted)
  }
}

spec fn Group.is_complete(self, solids: [Solid], others: [Solid], wanted: Wanted) -> Bool {
  every at in @own {
    at < solids.size and has_all_near(@theirs, solids[at], others, wanted)
  }
}

spec fn are_listed(
  lists: [List<Size>],
  list_of: [Int],
  solids: [Solid],
  others: [Solid],
  wanted: Wanted,
) -> Bool {
  list_of.size == solids.size and every at in 0..solids.size {
    0 <= list_of[at] < lists.size and has_all_near(lists[list_of[at]], solids[at], others, wanted)
  }
}

pub spec fn lies_beyond(shape: Shape, plane: Plane, wanted: Wanted) -> Bool {
  opaque

  every point in shape.points {
    point.height(row(plane)) > 0 or (point.height(row(plane)) == 0 and wanted is :overlapping)
  }
}

// Every point is on the plane 0 = 0, so that one parts nothing.
pub spec fn is_proper(plane: Plane) -> Bool { row(plane) != Row { a: 0, b: 0, c: 0, d: 0 } }

pub proof fn planes_are_separators(solid: Solid) {
  claim every plane in solid.planes {
    is_proper(plane) and lies_beyond(solid.shape(), plane.flipped(), :overlapping)
  } by {
    halves.flipping_swaps_sides(plane)
  }
}

proof fn separator_parts(lower: Shape, upper: Shape, separator: Plane, wanted: Wanted) {
  require is_proper(separator), lies_beyond(upper, separator, wanted)
  require lies_beyond(lower, separator.flipped(), wanted)
    or lies_beyond(lower, separator.flipped(), :overlapping)
  claim are_parted(lower, upper, wanted), are_parted(upper, lower, wanted)

  halves.flipping_swaps_sides(separator)
}

pub proof fn row_parts(lower: Shape, upper: Shape, separator: Row, wanted: Wanted) {
  require separator != Row { a: 0, b: 0, c: 0, d: 0 }, are_on_or_below(lower.points, separator)
  require every point in upper.points {
    point.height(separator) > 0 or (point.height(separator) == 0 and wanted is :overlapping)
  }

  claim are_parted(lower, upper, wanted), are_parted(upper, lower, wanted)

  prove every point: Fraction {
    point.height(separator.flipped()) == -point.height(separator)
  }
}

proof fn boxes_part(solid: Solid, other: Solid, wanted: Wanted) {
  require not solid.bounds.meets(other.bounds)
  claim are_parted(solid.shape(), other.shape(), wanted)

  (shape, upper) = (solid.shape(), other.shape())
  polyhedra.boxes_part_only_what_is_apart(solid, other)
  prove every separator: Row {
    if are_below(shape.points, separator)
        and (every point in upper.points { point.height(separator) > 0 }) {
      are_parted(shape, upper, wanted)
    }
  } by {
    row_parts(shape, upper, separator, wanted)
  }
}

pub proof fn face_parts(solid: Solid, other: Solid, wanted: Wanted) {
  claim every plane in solid.planes {
    if lies_beyond(other.shape(), plane, wanted) {
      are_parted(solid.shape(), other.shape(), wanted)
        and are_parted(other.shape(), solid.shape(), wanted)
    }
  } by {
    planes_are_separators(solid)
    separator_parts(solid.shape(), other.shape(), plane, wanted)
  }
}

// A solid that's below a separator needn't be tried with those that are above it.
proof fn far_side_is_parted(
  solid: Solid,
  others: [Solid],
  all: [Size],
  kept: [Size],
  separator: Plane,
  wanted: Wanted,
) {
  require is_proper(separator), lies_beyond(solid.shape(), separator.flipped(), wanted)
  require has_all_near(all, solid, others, wanted),
    has_this_side(kept, all, others, separator, wanted)
  claim has_all_near(kept, solid, others, wanted)

  prove every index: Size {
    if index < others.size and lies_beyond(others[index].shape(), separator, wanted) {
      are_parted(solid.shape(), others[index].shape(), wanted)
    }
  } by {
    separator_parts(solid.shape(), others[index].shape(), separator, wanted)
  }
}

spec fn has_this_side(
  kept: [Size],
  all: [Size],
  solids: [Solid],
  separator: Plane,
  wanted: Wanted,
) -> Bool {
  every index in all {
    kept.has(index)
      or (index < solids.size and lies_beyond(solids[index].shape(), separator, wanted))
  }
}
