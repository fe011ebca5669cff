#!/bin/sh
# Makes a tunnel of 6,000 rings and the ground around it, and measures both. That takes about 30
# seconds on four cores. Run this from the project's top after a change to volumes.
set -eu

. bench/build.sh
build_bench rounds

found=$(timeout 60 "$program" long_tunnel)
echo "$found"
test "${found#*, }" = "and 242000000000000000 in all"
