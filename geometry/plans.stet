// Checks that the properties of a plan fill a building exactly.

part of properties

// Two properties by their indexes, and what they have in common. `first` is less than `second`.
pub data Overlap { first: Size, second: Size, space: Property }

// A property by its index, and all of it that's outside the building.
pub data Overhang { index: Size, space: Property }

// `gap` is all of the building that no property holds. The lists are in order of their indexes.
pub data PlanReport { gap: Property, overlaps: List<Overlap>, overhangs: List<Overhang> }

// Whether there's nothing to report, so the properties fill the building exactly.
pub fn PlanReport.is_sound(self) -> Bool {
  @gap.is_empty() and @overlaps.is_empty() and @overhangs.is_empty()
}

// Every part of a plan in one list, so that one search serves for all of the properties. Those of
// property i are `parts[starts[i]..starts[i + 1]]`, and `owners` has each part's property.
data Plan { parts: List<Solid> = [], owners: List<Size> = [], starts: List<Size> = [0] }

// Reports whatever keeps the properties from filling this building exactly.
pub fn Property.check_plan(self, properties: [Property]) -> PlanReport {
  plan = Plan(properties)
  PlanReport {
    gap: Property { parts: carve(@parts, plan.parts).outside },
    overlaps: plan.overlaps(properties),
    overhangs: plan.overhangs(self),
  }
}

fn Plan.new(properties: [Property]) -> Plan {
  var plan = Plan {}
  for index, property in properties {
    plan.parts.extend(property.parts)
    plan.owners.grow_by(property.parts.size, index)
    plan.starts.push(plan.parts.size)
  }

  plan
}

fn Plan.overlaps(self, properties: [Property]) -> List<Overlap> {
  near = nearby(@parts, @parts, :overlapping)
  found = parallel.filled_by(properties.size, first => {
    @rivals(first, near).map(second => {
      Overlap { first, second, space: properties[first].intersection(properties[second]) }
    })
  })

  var all = List<Overlap>()
  for overlaps in take found { all.append(overlaps) }
  all
}

// The indexes of the later properties that overlap this one, in order.
fn Plan.rivals(self, owner: Size, near: [List<Size>]) -> List<Size> {
  var rivals = List<Size>()
  for at in @starts[owner]..@starts[owner + 1] {
    for index in near[at] {
      if @owners[index] > owner and @parts[at].relation(@parts[index]) is :overlapping {
        rivals.push(@owners[index])
      }
    }
  }

  rivals.sort()
  rivals.dedup()
  rivals
}

fn Plan.overhangs(self, building: Property) -> List<Overhang> {
  shares = carve_each(@parts, building.parts)
  var found = List<Overhang>()
  for index in 0..@starts.size - 1 {
    parts = shares[@starts[index]..@starts[index + 1]].flat_map(share => share.outside)
    if not parts.is_empty() { found.push(Overhang { index, space: Property { parts } }) }
  }

  found
}
