#!/bin/sh
# Runs round shafts, balls, cones and tunnels through an optimized build, on real threads. Each case
# takes a few seconds on four cores. The limits leave room for the scripts that run beside this one.
set -eu

. bench/build.sh
build_bench rounds

# Takes the case's name, what it should print, and any other limit in seconds.
expect_case() {
  found=$(timeout "${3:-30}" "$program" "$1")
  echo "$found"
  test "$found" = "$2"
}

expect_case tower "tower: sound true, gap 0, 0 overhangs
flat 50 too high: sound false, gap 0, 0 overhangs
flat 50 too high: 50 and 51 share 3521458189.89"

expect_case shaft "shaft: sound true, gap 0, 0 overhangs
shaved shaft: sound false, gap 127073014310000/7850157, 0 overhangs"

expect_case combining "plot and rest: same space true, in few parts
rest and plot: same space true, in few parts
plot less rest: same space true, in few parts
rest with plot: same space true, in few parts
rest with shaft: same space true, in few parts"

expect_case wedges "wedges: same space true, in few parts
wedges: sound true, gap 0, 0 overhangs
plot and wedges: same space true, in few parts
plot less wedges: same space true, in few parts"

expect_case ball "ball: sound true, gap 0, 0 overhangs"

expect_case cone "plot less cone: boundary inside outside
with the cone again: inside inside inside"

expect_case untidy "in order: sound true, gap 0, 0 overhangs
shuffled: sound true, gap 0, 0 overhangs"

expect_case tunnel "tunnel: 2.836665e13, and 242000000000000000 in all"

expect_case seams "seams: 1000
seams: 1000
seams: 1000" 60

# The parts are the same on one core.
expect_case digest "$(STET_CORES=1 "$program" digest)"
