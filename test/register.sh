#!/bin/sh
# Runs one whole district through an optimized build, on real threads. The digest covers every plane
# and corner of every answer, and is the one that the package gave before it was tuned.
set -eu

. bench/build.sh
build_bench register

found=$("$program" 1 digest)
echo "$found"
test "$found" = "digest 5261018cdab29b63"
