// Why a plan's report leaves nothing out, and has nothing that it shouldn't.

part of properties

// Whether the plan lists the parts of these properties.
spec fn Plan.is_of(self, properties: [Property]) -> Bool {
  @starts.size == properties.size + 1
    and @owners.size == @parts.size
    and @starts[properties.size] == @parts.size
    and (every index in 0..properties.size {
      @starts[index + 1] == @starts[index] + properties[index].parts.size
        and @starts[index + 1] <= @parts.size
        and every k, part in properties[index].parts {
          identical(@parts[@starts[index] + k], part) and @owners[@starts[index] + k] == index
        }
    })
    and every at, owner in @owners {
      owner < properties.size and @starts[owner] <= at < @starts[owner + 1]
    }
}

spec fn Plan.has_near(self, near: [List<Size>]) -> Bool {
  near.size == @parts.size and every at in 0..near.size { @has_later(near[at], at) }
}

// Whether the indexes are all of later properties' parts, and have each of those that isn't parted
// from this part.
spec fn Plan.has_later(self, indexes: [Size], at: Int) -> Bool {
  opaque

  count = min(@parts.size, @owners.size)
  every index: Size {
    if 0 <= at < count and index < count {
      if @owners[index] > @owners[at] {
        indexes.has(index) or are_parted(@parts[at].shape(), @parts[index].shape(), :overlapping)
      } else {
        not indexes.has(index)
      }
    }
  }
}

// Whether the parts from the owner's start to the next one's are listed as its own.
spec fn Plan.has_owner(self, owner: Size) -> Bool {
  owner + 1 < @starts.size and every at in @starts[owner]..@starts[owner + 1] {
    at < @owners.size and @owners[at] == owner
  }
}

// Whether the rivals are later owners of parts that overlap one of this owner's, and have every
// such owner for its parts before `end`.
spec fn Plan.are_rivals(self, rivals: [Size], owner: Size, end: Int) -> Bool {
  (every rival in rivals { rival > owner and @is_rival(rival, owner) })
    and owner < @starts.size
    and every at in @starts[owner]..end {
      every index in 0..@parts.size { @is_settled(rivals, owner, at, index) }
    }
}

spec fn Plan.is_rival(self, rival: Size, owner: Size) -> Bool {
  opaque

  owner + 1 < @starts.size and any at in @starts[owner]..min(@starts[owner + 1], @parts.size) {
    any index in 0..min(@parts.size, @owners.size) {
      @owners[index] == rival and have_room(@parts[at].planes + @parts[index].planes)
    }
  }
}

spec fn Plan.is_settled(self, rivals: [Size], owner: Size, at: Int, index: Int) -> Bool {
  if 0 <= at < @parts.size and 0 <= index < min(@parts.size, @owners.size) {
    @owners[index] <= owner or rivals.has(@owners[index]) or is_clear_of(@parts[at], @parts[index])
  } else {
    true
  }
}

proof fn rivals_are_properties(plan: Plan, rivals: [Size], first: Size, properties: [Property]) {
  require plan.is_of(properties), first < properties.size
  require plan.are_rivals(rivals, first, plan.starts[first + 1])
  claim every second in rivals {
    first < second < properties.size and truly_overlap(properties[first], properties[second])
  } by {
    prove every at in plan.starts[first]..plan.starts[first + 1] {
      every index in 0..plan.parts.size {
        if plan.owners[index] == second
            and have_room(plan.parts[at].planes + plan.parts[index].planes) {
          second < properties.size and truly_overlap(properties[first], properties[second])
        }
      }
    }
  }

  claim every second in first + 1..properties.size {
    rivals.has(second) or are_clear_of(properties[first].parts, properties[second].parts)
  }
}

// The shares of the property's parts are those from `start` on.
proof fn overhang_is_found(
  parts: [Solid],
  property: Property,
  building: Property,
  shares: [Shares],
  start: Int,
) {
  require 0 <= start <= shares.size - property.parts.size
  require every k, part in property.parts { shares[start + k].divide([part], building.parts) }
  require identical(
    parts,
    shares[start..start + property.parts.size].flat_map(share => share.outside),
  )
  claim are_beyond(parts, property, building), are_housed(property, parts, building, shares)
}
