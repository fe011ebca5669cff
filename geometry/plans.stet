// Checks that the properties of a plan fill a building exactly.

part of properties

// Two properties by their indexes, and what they have in common. `first` is less than `second`.
pub data Overlap { first: Size, second: Size, space: Property }

// A property by its index, and all of it that's outside the building.
pub data Overhang { index: Size, space: Property }

// `gap` is all of the building that no property holds. The lists are in order of their indexes.
pub data PlanReport { gap: Property, overlaps: List<Overlap>, overhangs: List<Overhang> }

// Whether there's nothing to report, so the properties fill the building exactly.
pub fn PlanReport.is_sound(self) -> Bool {
  @gap.is_empty() and @overlaps.is_empty() and @overhangs.is_empty()
}

// Every part of a plan in one list, so that one search serves for all of the properties. Those of
// property i are `parts[starts[i]..starts[i + 1]]`, and `owners` has each part's property.
data Plan { parts: List<Solid> = [], owners: List<Size> = [], starts: List<Size> = [0] }

// Reports whatever keeps the properties from filling this building exactly.
pub fn Property.check_plan(self, properties: [Property]) -> PlanReport {
  spec held = carve(@parts, Plan(properties).parts).inside
  spec housed = carve_each(Plan(properties).parts, @parts)

  // Every point of the building is in the gap, or in a piece that some property holds.
  claim every point: Fraction {
    if holds(@parts, point) { holds(result.gap.parts, point) or holds(held, point) }
  }

  claim every piece in held {
    any property in properties { lies_in_one(piece, property.parts) }
  }

  // The gap is in the building, and no property has any of it.
  claim every part in result.gap.parts { lies_in_one(part, @parts) }
  claim every property in properties { are_clear_of(result.gap.parts, property.parts) }

  claim are_overlaps(result.overlaps, properties, 0, properties.size)

  // Every point of a property is in its overhang, or in a piece that the building holds.
  claim are_overhangs(result.overhangs, properties, self, housed)

  plan = Plan(properties)
  shares = carve(@parts, plan.parts)
  PlanReport {
    gap: Property { parts: shares.outside },
    overlaps: plan.overlaps(properties),
    overhangs: plan.overhangs(proof_only(properties), self),
  }
}

fn Plan.new(properties: [Property]) -> Plan {
  claim result.is_of(properties)

  var plan = Plan {}
  for index, property in properties {
    plan.parts.extend(property.parts)
    plan.owners.grow_by(property.parts.size, index)
    plan.starts.push(plan.parts.size)
  }

  plan
}

fn Plan.overlaps(self, properties: [Property]) -> List<Overlap> {
  proved require @is_of(properties)
  claim are_overlaps(result, properties, 0, properties.size)

  shortlists = Shortlists(@parts, @parts, :overlapping)
  near = parallel.filled_by(@parts.size, at => @later_near(at, shortlists.at(at)))
  found = parallel.filled_by(properties.size, first => @overlaps_of(first, properties, near))
  var all = List<Overlap>()
  for first, overlaps in take found {
    invariant are_overlaps(all, properties, 0, first)

    all.append(overlaps)
  }

  all
}

// The chosen parts that may overlap this one, and belong to a later property. A property's own
// parts never overlap, and those around a round shaft are slow to tell apart.
fn Plan.later_near(self, at: Int, chosen: [Size]) -> List<Size> {
  claim if has_all_near(chosen, @parts[at], @parts, :overlapping) { @has_later(result, at) }

  later = chosen.filter(index => @owners[index] > @owners[at])
  separators.near(@parts[at], @parts, later, :overlapping)
}

fn Plan.overlaps_of(
  self,
  first: Size,
  properties: [Property],
  near: [List<Size>],
) -> List<Overlap> {
  claim if @is_of(properties) and @has_near(near) and first < properties.size {
    are_overlaps(result, properties, first, first + 1)
  }

  rivals = @rivals(first, near)
  proof if @is_of(properties) and @has_near(near) and first < properties.size {
    rivals_are_properties(self, rivals, first, properties)
  }

  rivals.map(second => Overlap {
    first,
    second,
    space: common_space(properties[first], properties[second]),
  })
}

// An intersection copies every part of the first property, and one with many parts, such as a
// building's corridors, may overlap thousands of others.
fn common_space(one: Property, other: Property) -> Property {
  claim every part in result.parts {
    lies_in_one(part, one.parts) and lies_in_one(part, other.parts)
  }

  if one.parts.size <= other.parts.size { one.intersection(other) } else { other.intersection(one) }
}

// The indexes of the later properties that overlap this one, in order. `near` is from `later_near`.
fn Plan.rivals(self, owner: Size, near: [List<Size>]) -> List<Size> {
  spec is_ready = @has_near(near) and @has_owner(owner)

  claim if is_ready { @are_rivals(result, owner, @starts[owner + 1]) }
  claim every at in 1..result.size { result[at - 1] < result[at] }

  var rivals = List<Size>()
  for at in @starts[owner]..@starts[owner + 1] {
    for k, index in near[at] {
      invariant if is_ready { @are_rivals(rivals, owner, at) }
      invariant every tried in near[at][..k] { @is_settled(rivals, owner, at, tried) }

      if @parts[at].relation(@parts[index]) is :overlapping { rivals.push(@owners[index]) }
    }
  }

  rivals.sort()
  rivals.dedup()
  rivals
}

fn Plan.overhangs(
  self,
  properties: ProofOnly<List<Property>>,
  building: Property,
) -> List<Overhang> {
  proved require @is_of(properties)
  claim are_overhangs(result, properties, building, carve_each(@parts, building.parts))

  shares = carve_each(@parts, building.parts)
  var found = List<Overhang>()
  for index in 0..@starts.size - 1 {
    parts = shares[@starts[index]..@starts[index + 1]].flat_map(share => share.outside)
    proof overhang_is_found(parts, properties[index], building, shares, @starts[index])
    if not parts.is_empty() { found.push(Overhang { index, space: Property { parts } }) }
  }

  found
}

// Whether these are the overlaps whose first index is from `start` to `end`.
spec fn are_overlaps(found: [Overlap], properties: [Property], start: Int, end: Int) -> Bool {
  // Each is real, and its space is in both properties.
  (every overlap in found {
    start <= overlap.first < end
      and overlap.first < overlap.second < properties.size
      and truly_overlap(properties[overlap.first], properties[overlap.second])
      and every part in overlap.space.parts {
        lies_in_one(part, properties[overlap.first].parts)
          and lies_in_one(part, properties[overlap.second].parts)
      }
  })
    // None is left out.
    and (every second in 0..properties.size {
      every first in max(start, 0)..min(end, second) {
        are_clear_of(properties[first].parts, properties[second].parts)
          or any overlap in found { overlap.first == first and overlap.second == second }
      }
    })
    // They're in order, and none is listed twice.
    and every at in 1..found.size { found[at - 1].is_before(found[at]) }
}

spec fn Overlap.is_before(self, other: Overlap) -> Bool {
  @first < other.first or (@first == other.first and @second < other.second)
}

// Whether some point is strictly inside a part of each.
spec fn truly_overlap(first: Property, second: Property) -> Bool {
  opaque

  any part in first.parts {
    any other in second.parts { have_room(part.planes + other.planes) }
  }
}

// Whether these are the properties' overhangs, in order. `housed` has the rest of their pieces.
spec fn are_overhangs(
  found: [Overhang],
  properties: [Property],
  building: Property,
  housed: [Shares],
) -> Bool {
  (every overhang in found {
    overhang.index < properties.size
      and not overhang.space.parts.is_empty()
      and are_beyond(overhang.space.parts, properties[overhang.index], building)
  })
    and (every index in 0..properties.size {
      are_housed(properties[index], [], building, housed) or any overhang in found {
        overhang.index == index
          and are_housed(properties[index], overhang.space.parts, building, housed)
      }
    })
    and every at in 1..found.size { found[at - 1].index < found[at].index }
}

spec fn are_beyond(parts: [Solid], property: Property, building: Property) -> Bool {
  opaque

  are_clear_of(parts, building.parts) and every part in parts { lies_in_one(part, property.parts) }
}

// Whether each point of the property is in its overhang, or in a piece that the building holds.
spec fn are_housed(
  property: Property,
  overhang: [Solid],
  building: Property,
  housed: [Shares],
) -> Bool {
  opaque

  every point: Fraction {
    if holds(property.parts, point) {
      holds(overhang, point) or any shares in housed {
        any piece in shares.inside {
          point.is_in(piece.planes) and lies_in_one(piece, building.parts)
        }
      }
    }
  }
}
