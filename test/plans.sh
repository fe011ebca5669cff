#!/bin/sh
# Checks plans of 10,000 flats in an optimized build, on real threads. All of them together take
# about 12 seconds, and would take minutes if every pair of parts were tried.
set -eu

. bench/build.sh
build_bench plans

# Each gap is 6000 x 6000 x 3000 less 5999 x 5999 x 2999. Where the flats are too large, each
# overlaps up to 26 others, and all but 9 x 9 x 99 reach outside.
found=$(timeout 90 "$program")
echo "$found"
test "$found" = "upright: gap 0, 0 overlaps, 0 overhangs
gaps between all: gap 719850010000, 0 overlaps, 0 overhangs
overlaps between all: gap 0, 111816 overlaps, 1981 overhangs
turned: gap 0, 0 overlaps, 0 overhangs
far away: gap 0, 0 overlaps, 0 overhangs
18-digit normals: gap 0, 0 overlaps, 0 overhangs
moved to the grid: gap 0, 0 overlaps, 0 overhangs
slices: gap 0, 0 overlaps, 0 overhangs
fan: gap 0, 0 overlaps, 0 overhangs
crossed floors: gap 0, 0 overlaps, 0 overhangs
rings: gap 4/25, 0 overlaps, 0 overhangs
building of 30,000 parts: gap 0, 0 overlaps, 0 overhangs
one that overlaps all: gap 0, 10000 overlaps, 0 overhangs"
