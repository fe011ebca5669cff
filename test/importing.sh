#!/bin/sh
# Adds the package to a new program, and runs README.md's example there. Then it proves a claim of
# that program's own, for which Stet proves much of the package again, by stricter rules. Some
# mistakes show only here, such as an import from the project's root.
#
# An argument replaces what the program prints about its flats, as in slow/importing-contacts.sh.
set -eu

package=$PWD
folder=$(mktemp -d)
trap 'rm -rf "$folder"' EXIT
stet new "$folder/user" tool empty
cd "$folder/user"
stet add "$package" land/solids
rm -f src/main.tests

sed -n '/^```stet$/,/^```$/p' "$package/README.md" | grep -v '^```' > src/main.stet
found=$(stet run)
echo "$found"
test "$found" = "4 corners
touching
overlapping"

cat > src/main.stet <<END
import land/solids { Plane, Solid }

fn main() {
  building = Solid.box([0, 0, 0], [2, 2, 2])
  wall = Plane.through([1, 0, 0], [1, 1, 0], [1, 0, 1])
  flats = building.cut_all([wall])
  Console.print("{is_cut(building, wall)} {${1:-flats.size}}")
  Console.print("{Solid(building.planes).intersection(building) is :solid(_)}")
}

fn is_cut(solid: Solid, plane: Plane) -> Bool {
  claim if result { solid.corners.any(corner => corner.side(plane) is :above) }

  solid.cut(plane) is :split(_)
}
END
stet prove --thorough
