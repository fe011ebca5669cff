// Times work on round things that have thousands of sides. The arguments name the cases to run. It
// prints their answers, and logs the times.

import random
import solids { Plane, Property, Solid, Volume }
import ./numbers { scaled }
import ./round_things { plot, within }
import ./timing { timed }

type Case =
  | tower
  | shaft
  | combining
  | wedges
  | ball
  | cone
  | untidy
  | tunnel
  | long_tunnel
  | seams
  | digest

fn main() {
  for name in Env.args() {
    case = Case.from_name(name) else panic("there's no such case")
    timed("{case}", () => run(case))
  }
}

fn run(case: Case) {
  match case {
    :tower => check_tower()
    :shaft => check_shaft()
    :combining => combine()
    :wedges => check_wedges()
    :ball => check_ball()
    :cone => locate_tip()
    :untidy => check_untidy()
    :tunnel => measure_tunnel(1000)
    :long_tunnel => measure_tunnel(6000)
    :seams => measure_seams()
    :digest => print_digest()
  }
}

fn shaft() -> Property { within(plot(), round_things.round(2000, 20_000)) }

fn check_tower() {
  building = storeys(0, 300_000)
  core = within(building, round_things.round(360, 5000))
  var flats = List.filled_by(100, k => storeys(3000 * k, 3000 * k + 3000).difference(core))
  print_plan("tower", building, flats + [core])

  flats[50] = storeys(150_000, 153_001).difference(core)
  print_plan("flat 50 too high", building, flats + [core])
}

fn storeys(bottom: Int, top: Int) -> Property {
  Property([Solid.box([-30_000, -30_000, bottom], [30_000, 30_000, top])])
}

fn check_shaft() {
  hole = shaft()
  rest = plot().difference(hole)
  print_plan("shaft", plot(), [hole, rest])
  print_plan("shaved shaft", plot(), [hole.cut(Plane(1, 0, 0, 19_999)).below, rest])
}

fn combine() {
  hole = shaft()
  rest = plot().difference(hole)
  print_space("plot and rest", plot().intersection(rest), rest)
  print_space("rest and plot", rest.intersection(plot()), rest)
  print_space("plot less rest", plot().difference(rest), hole)
  print_space("rest with plot", rest.union(plot()), plot())
  print_space("rest with shaft", rest.union(hole), plot())
}

fn check_wedges() {
  (hole, wedges) =
    (shaft(), Property(round_things.wedges(plot(), round_things.round(2000, 20_000))))
  print_space("wedges", wedges, plot().difference(hole))
  print_plan("wedges", plot(), [wedges, hole])
  print_space("plot and wedges", plot().intersection(wedges), wedges)
  print_space("plot less wedges", plot().difference(wedges), hole)
}

fn check_ball() {
  ball = Property([Solid(round_things.ball(2000))])
  print_plan("ball", plot(), [ball, plot().difference(ball)])
}

fn locate_tip() {
  cone = Property([Solid(round_things.cone(3600))])
  rest = plot().difference(cone)
  for (name, property) in [("plot less cone", rest), ("with the cone again", rest.union(cone))] {
    places = [0, 1, -1].map(z => "{property.locate([0, 0, z])}")
    Console.print("{name}: {places.join(" ")}")
  }
}

// Each wedge is a flat with its own numbers for every plane, so no two are seen to share one.
fn check_untidy() {
  var flats = List<Property>(), rng = random.new(1)
  for at, wedge in round_things.wedges(plot(), round_things.round(2000, 20_000)) {
    flats.push(Property([Solid(wedge.planes.map(plane => scaled(plane, at + 2)))]))
  }

  flats.push(shaft())
  print_plan("in order", plot(), flats)
  rng.shuffle(edit flats)
  print_plan("shuffled", plot(), flats)
}

fn measure_tunnel(length: Size) {
  tunnel = round_things.tunnel(length)
  site = Solid.box([-1_100_000, -1_100_000, -50_000], [1_100_000, 1_100_000, 0])
  ground = Property([site]).difference(tunnel)
  (own, around) = (timed_volume("the tunnel", tunnel), timed_volume("the ground", ground))
  Console.print("tunnel: {(own.to_float() / 1e13).to_fixed(6)}e13, and {own.add(around)} in all")
}

// Boxes that are shattered by random planes of each width, with their parts in any order.
fn measure_seams() {
  var rng = random.new(1)
  for limit in [1_000_000, 1_000_000_000_000, solids.max_coefficient] {
    planes = List.filled_by(56, _ => {
      numbers = List.filled_by(4, _ => rng.below(2 * limit) - limit)
      Plane(numbers[0], numbers[1], numbers[2], numbers[3])
    })

    var parts = Solid.box([-5; 3], [5; 3]).cut_all(planes)
    rng.shuffle(edit parts)
    Console.print("seams: {timed_volume("a box", Property(parts))}")
  }
}

fn timed_volume(name: Literal, property: Property) -> Volume {
  timed("{name}, in {property.parts.size} parts", () => property.volume())
}

// Covers every plane of every part in order, so it shows whether two runs divide a space alike.
fn print_digest() {
  rest = Property(round_things.wedges(plot(), round_things.round(500, 20_000)))
  floors = Property(List.filled_by(8, k => storeys(3000 * k, 3000 * k + 3000).parts[0]))
  var digest = u64(0)
  for part in floors.intersection(rest).parts + plot().difference(rest).parts {
    for plane in part.planes {
      for number in [plane.a, plane.b, plane.c, plane.d] {
        digest = digest *% 1_000_003 +% u64.wrap(number)
      }
    }
  }

  Console.print("digest {digest.hex(16)}")
}

fn print_plan(name: Literal, building: Property, plan: [Property]) {
  report = building.check_plan(plan)
  (gap, overhangs) = (report.gap.volume(), report.overhangs.size)
  Console.print("{name}: sound {report.is_sound()}, gap {gap}, {overhangs} overhangs")
  for overlap in report.overlaps {
    volume = overlap.space.volume().to_float()
    Console.print("{name}: {overlap.first} and {overlap.second} share {volume.to_fixed(2)}")
  }
}

fn print_space(name: Literal, found: Property, expected: Property) {
  size = if found.parts.size <= 10_000 { "few" } else { "too many" }
  Console.print("{name}: same space {found.is_same_space(expected)}, in {size} parts")
}
