#!/bin/sh
# Adds the package to a new program, and runs README.md's examples there. Then it proves a claim of
# that program's own, for which Stet proves much of the package again, by stricter rules. Some
# mistakes show only here, such as an import from the project's root.
#
# An argument replaces what the program prints about its flats, as in slow/importing.sh.
set -eu

package=$PWD
folder=$(mktemp -d)
trap 'rm -rf "$folder"' EXIT
stet new "$folder/user" tool empty
cd "$folder/user"
stet add "$package" land/solids
rm -f src/main.tests

# Prints a block of README.md, given its language and its number among the blocks in that language.
block() {
  awk -v fence="\`\`\`$1" -v wanted="$2" \
    '/^```/ { inside = $0 == fence && ++count == wanted; next } inside' "$package/README.md"
}

# Each example has to print just what README.md shows below it.
for example in 1 2; do
  block stet $example > src/main.stet
  found=$(stet run)
  echo "$found"
  test -n "$found"
  test "$found" = "$(block text $example)"
done

cat > src/main.stet <<END
import land/solids { Plane, Solid }

fn main() {
  building = Solid.box([0, 0, 0], [2, 2, 2])
  plane = Plane.through([1, 0, 0], [1, 1, 0], [1, 0, 1])
  flats = building.cut_all([plane])
  Console.print("{is_cut(building, plane)} {${1:-flats.size}}")
  Console.print("{Solid(building.planes).intersection(building) is :solid(_)}")
}

fn is_cut(solid: Solid, plane: Plane) -> Bool {
  claim if result { solid.corners.any(corner => corner.side(plane) is :above) }

  solid.cut(plane) is :split(_)
}
END
stet prove --thorough
