// A tree that finds the boxes that meet.

import ./bounds { Bounds }

// Each node is followed by its descendants, so a search needs no stack.
pub type BoundsTree { nodes: List<Node>, pub readonly boxes: ProofOnly<List<Bounds>> }
  claim are_subtrees(@nodes, 0, @boxes)
  claim every index: Size { leaf_count(@nodes, index) == Int(index < @boxes.size) }

// `size` counts the node and its descendants, and `last` is the greatest index of a box among them.
type Node { bounds: Bounds, last: Size, size: Size } where size >= 1

data Leaf { center: [F64; 3], index: Size }

pub fn BoundsTree.new(boxes: [Bounds]) -> BoundsTree {
  proved require every box in boxes { box.is_around(box) }
  claim identical(result.boxes, boxes)

  var nodes = List<Node>()
  if not boxes.is_empty() {
    var leaves = List.filled_by(boxes.size, index => Leaf { center: boxes[index].center(), index })
    prove every index: Size { index_count(leaves, index) == Int(index < boxes.size) }
    nodes.reserve_exact(2 * boxes.size - 1)
    add_subtree(edit nodes, boxes, edit leaves)
  }

  BoundsTree { nodes, boxes: proof_only(boxes) }
}

fn add_subtree(edit nodes: List<Node>, boxes: [Bounds], edit leaves: [Leaf]) {
  spec start = old nodes.size

  require not leaves.is_empty()
  proved require every box in boxes { box.is_around(box) }
  decreases leaves.size

  claim nodes.size == start + 2 * leaves.size - 1, identical(nodes[..start], old nodes)
  claim are_subtrees(nodes, start, boxes), nodes[start].size == nodes.size - start
  claim every index: Size {
    leaf_count(nodes, index) == leaf_count(old nodes, index) + index_count(old leaves, index)
  }

  (root, index) = (nodes.size, leaves[0].index)
  nodes.push(Node { bounds: boxes[index], last: index, size: 2 * leaves.size - 1 })
  if leaves.size == 1 { return }

  count = divide(edit leaves)

  // allow(deep-input): each half has at most fifteen sixteenths of the leaves
  add_subtree(edit nodes, boxes, edit leaves[..count])
  add_subtree(edit nodes, boxes, edit leaves[count..])

  (left, right) = (nodes[root + 1], nodes[root + 2 * count])
  (bounds, last) = (left.bounds.joined(right.bounds), max(left.last, right.last))
  nodes[root] = Node { ..nodes[root], bounds, last }
}

// Moves the leaves that are on one side of the middle to the front, and returns how many they are.
fn divide(edit leaves: [Leaf]) -> Int {
  require leaves.size >= 2
  claim 0 < result < leaves.size
  claim every index: Size { index_count(leaves, index) == index_count(old leaves, index) }

  // It's the spread of the centers that matters, since a stack of floors is wider than it is tall.
  var centers = Bounds {}
  for leaf in leaves { centers.include_point(leaf.center) }
  axis = [0, 1, 2].max_by(axis => centers.high[axis] - centers.low[axis]) else panic("no axes")
  middle = centers.center()[axis]

  var count = 0
  for at in 0..leaves.size {
    is_low = leaves[at].center[axis] < middle
    leaves.swap(at, count)
    count += Int(is_low)
  }

  // The middle is a poor place if nearly all are on one side of it.
  if min(count, leaves.size - count) > leaves.size / 16 { return count }
  leaves.sort_by(leaf => leaf.center[axis])
  leaves.size / 2
}

// Adds the indexes from `first` on of the boxes that meet this one, in no particular order.
pub fn BoundsTree.add_meeting(self, bounds: Bounds, first: Size, edit found: List<Size>) {
  proved require found.is_empty()
  claim every index in found { first <= index < @boxes.size }
  claim every index: Size { found.count_of(index) <= 1 }
  claim every index: Size {
    if first <= index < @boxes.size and @boxes[index].meets(bounds) { found.has(index) }
  }

  var at = 0
  while at < @nodes.size {
    invariant 0 <= at <= @nodes.size, every index in found { first <= index < @boxes.size }
    invariant every index: Size { found.count_of(index) <= leaf_count(@nodes[..at], index) }
    invariant every k in 0..at {
      if @nodes[k].size == 1 and @nodes[k].last >= first and @nodes[k].bounds.meets(bounds) {
        found.has(@nodes[k].last)
      }
    }

    node = @nodes[at]
    if node.bounds.meets(bounds) & (node.last >= first) {
      if node.size == 1 { found.push(node.last) }
      at += 1
    } else {
      at += node.size
    }
  }
}

// Whether each node from `start` on has its own box if it's a leaf, and stands for all the nodes
// that a search skips with it.
spec fn are_subtrees(nodes: [Node], start: Int, boxes: [Bounds]) -> Bool {
  0 <= start and every at in start..nodes.size {
    node = nodes[at]
    at + node.size <= nodes.size
      and (if node.size == 1 {
        node.last < boxes.size and node.bounds.is_around(boxes[node.last])
      })
      and every k in at..at + node.size {
        node.bounds.is_around(nodes[k].bounds) and node.last >= nodes[k].last
      }
  }
}

spec fn leaf_count(nodes: [Node], index: Int) -> Int {
  nodes.count(node => node.size == 1 and node.last == index)
}

spec fn index_count(leaves: [Leaf], index: Int) -> Int { leaves.count(leaf => leaf.index == index) }
