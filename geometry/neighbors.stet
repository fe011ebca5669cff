// Finds the pairs that meet among many solids.

import ./polyhedra { Solid }
import ./regions { Relation }
import ./trees { BoundsTree }

// Two solids that touch or overlap, by their indexes. `first` is less than `second`.
pub data Contact { first: Size, second: Size, relation: Relation }

pub fn contacts(solids: [Solid]) -> List<Contact> {
  boxes = solids.map(solid => solid.bounds)
  tree = BoundsTree(boxes)

  var found = List<Contact>()
  for first, solid in solids {
    var nearby = tree.meeting(boxes[first])
    nearby.retain(second => second > first)
    nearby.sort()
    for second in nearby {
      relation = solid.relation(solids[second])
      if relation is not :apart { found.push(Contact { first, second, relation }) }
    }
  }

  found
}
