// A tree that finds the boxes that meet.

import ./bounds { Bounds }

// Each node is followed by its descendants, so a search needs no stack.
pub type BoundsTree { nodes: List<Node> }

// A leaf has the index of a box. `size` counts the node and its descendants.
type Node { bounds: Bounds, leaf: Size?, size: Size } where size >= 1

pub fn BoundsTree.new(boxes: [Bounds]) -> BoundsTree {
  var tree = BoundsTree { nodes: [] }, indexes = List.filled_by(boxes.size, index => Size(index))
  if not boxes.is_empty() { tree.add_subtree(boxes, edit indexes) }
  tree
}

fn BoundsTree.add_subtree(edit self, boxes: [Bounds], edit indexes: [Size]) {
  require not indexes.is_empty()
  decreases indexes.size

  if indexes is [index] {
    @nodes.push(Node { bounds: boxes[index], leaf: index, size: 1 })
    return
  }

  var bounds = Bounds {}, centers = Bounds {}
  for index in indexes {
    center = boxes[index].center()
    bounds.include(boxes[index])
    centers.include_point(center)
  }

  // It's the spread of the centers that matters, since a stack of floors is wider than it is tall.
  axis = [0, 1, 2].max_by(axis => centers.high[axis] - centers.low[axis]) else panic("no axes")
  indexes.sort_by(index => boxes[index].center()[axis])

  half = indexes.size / 2
  @nodes.push(Node { bounds, leaf: none, size: 2 * indexes.size - 1 })
  @add_subtree(boxes, edit indexes[..half])
  @add_subtree(boxes, edit indexes[half..])
}

// The indexes of the boxes that meet this one, in no particular order.
pub fn BoundsTree.meeting(self, bounds: Bounds) -> List<Size> {
  var found = List<Size>(), at = 0
  while at < @nodes.size {
    node = @nodes[at]
    if node.bounds.meets(bounds) {
      if node.leaf is some(index) { found.push(index) }
      at += 1
    } else {
      at += node.size
    }
  }

  found
}
