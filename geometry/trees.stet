// A tree that finds the boxes that meet.

import ./bounds { Bounds }

// Each node is followed by its descendants, so a search needs no stack.
pub type BoundsTree { nodes: List<Node> }

// `size` counts the node and its descendants, and `last` is the greatest index of a box among them.
type Node { bounds: Bounds, last: Size, size: Size } where size >= 1

data Leaf { center: [F64; 3], index: Size }

pub fn BoundsTree.new(boxes: [Bounds]) -> BoundsTree {
  var tree = BoundsTree { nodes: [] }
  if boxes.is_empty() { return tree }

  var leaves = List.filled_by(boxes.size, index => Leaf { center: boxes[index].center(), index })
  tree.nodes.reserve_exact(2 * boxes.size - 1)
  tree.add_subtree(boxes, edit leaves)
  tree
}

fn BoundsTree.add_subtree(edit self, boxes: [Bounds], edit leaves: [Leaf]) {
  require not leaves.is_empty()
  decreases leaves.size

  (root, index) = (@nodes.size, leaves[0].index)
  @nodes.push(Node { bounds: boxes[index], last: index, size: 2 * leaves.size - 1 })
  if leaves.size == 1 { return }

  count = divide(edit leaves)

  // allow(deep-input): each half has at most fifteen sixteenths of the leaves
  @add_subtree(boxes, edit leaves[..count])
  @add_subtree(boxes, edit leaves[count..])

  (left, right) = (@nodes[root + 1], @nodes[root + 2 * count])
  @nodes[root].bounds = left.bounds.joined(right.bounds)
  @nodes[root].last = max(left.last, right.last)
}

// Moves the leaves that are on one side of the middle to the front, and returns how many they are.
fn divide(edit leaves: [Leaf]) -> Int {
  require leaves.size >= 2
  claim 0 < result < leaves.size

  // It's the spread of the centers that matters, since a stack of floors is wider than it is tall.
  var centers = Bounds {}
  for leaf in leaves { centers.include_point(leaf.center) }
  axis = [0, 1, 2].max_by(axis => centers.high[axis] - centers.low[axis]) else panic("no axes")
  middle = centers.center()[axis]

  var count = 0
  for at in 0..leaves.size {
    is_low = leaves[at].center[axis] < middle
    leaves.swap(at, count)
    count += Int(is_low)
  }

  // The middle is a poor place if nearly all are on one side of it.
  if min(count, leaves.size - count) > leaves.size / 16 { return count }
  leaves.sort_by(leaf => leaf.center[axis])
  leaves.size / 2
}

// Adds the indexes from `first` on of the boxes that meet this one, in no particular order.
pub fn BoundsTree.add_meeting(self, bounds: Bounds, first: Size, edit found: List<Size>) {
  var at = 0
  while at < @nodes.size {
    node = @nodes[at]
    if node.bounds.meets(bounds) & (node.last >= first) {
      if node.size == 1 { found.push(node.last) }
      at += 1
    } else {
      at += node.size
    }
  }
}
