// Boxes around solids, and a tree that finds the boxes that meet. These use floats, so they only
// ever rule out solids that are clearly apart.

import ./corners { position_error }
import ./polyhedra { Solid }

pub type Bounds { low: [F64; 3] = [F64.infinity(); 3], high: [F64; 3] = [-F64.infinity(); 3] }

pub fn Bounds.around(solid: Solid) -> Bounds {
  var bounds = Bounds {}
  for corner in solid.corners {
    for axis, coordinate in corner.approximate_position() {
      margin = 2.0 * position_error * coordinate.abs()
      bounds.low[axis] = min(bounds.low[axis], coordinate - margin)
      bounds.high[axis] = max(bounds.high[axis], coordinate + margin)
    }
  }

  bounds
}

fn Bounds.include(edit self, other: Bounds) {
  for axis in 0..3 {
    @low[axis] = min(@low[axis], other.low[axis])
    @high[axis] = max(@high[axis], other.high[axis])
  }
}

fn Bounds.meets(self, other: Bounds) -> Bool {
  [0, 1, 2].all(axis => @low[axis] <= other.high[axis] and other.low[axis] <= @high[axis])
}

fn Bounds.center(self) -> [F64; 3] {
  [(@low[0] + @high[0]) / 2.0, (@low[1] + @high[1]) / 2.0, (@low[2] + @high[2]) / 2.0]
}

// Each node is followed by its descendants, so a search needs no stack.
pub type BoundsTree { nodes: List<Node> }

// A leaf has the index of a box. `size` counts the node and its descendants.
type Node { bounds: Bounds, leaf: Size?, size: Size } where size >= 1

pub fn BoundsTree.new(boxes: [Bounds]) -> BoundsTree {
  var tree = BoundsTree { nodes: [] }, indexes = List.filled_by(boxes.size, index => Size(index))
  if not boxes.is_empty() { tree.add_subtree(boxes, edit indexes) }
  tree
}

fn BoundsTree.add_subtree(edit self, boxes: [Bounds], edit indexes: [Size]) {
  require not indexes.is_empty()
  decreases indexes.size

  if indexes is [index] {
    @nodes.push(Node { bounds: boxes[index], leaf: index, size: 1 })
    return
  }

  var bounds = Bounds {}, centers = Bounds {}
  for index in indexes {
    center = boxes[index].center()
    bounds.include(boxes[index])
    centers.include(Bounds { low: center, high: center })
  }

  // It's the spread of the centers that matters, since a stack of floors is wider than it is tall.
  axis = [0, 1, 2].max_by(axis => centers.high[axis] - centers.low[axis]) else panic("no axes")
  indexes.sort_by(index => boxes[index].center()[axis])

  half = indexes.size / 2
  @nodes.push(Node { bounds, leaf: none, size: 2 * indexes.size - 1 })
  @add_subtree(boxes, edit indexes[..half])
  @add_subtree(boxes, edit indexes[half..])
}

// The indexes of the boxes that meet this one, in no particular order.
pub fn BoundsTree.meeting(self, bounds: Bounds) -> List<Size> {
  var found = List<Size>(), at = 0
  while at < @nodes.size {
    node = @nodes[at]
    if node.bounds.meets(bounds) {
      if node.leaf is some(index) { found.push(index) }
      at += 1
    } else {
      at += node.size
    }
  }

  found
}
