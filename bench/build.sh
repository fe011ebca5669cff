# Scripts read this with `. bench/build.sh`, from the project's top.

# Builds bench/NAME.stet, and sets `program` to its path. It's removed when the script ends.
build_bench() {
  folder=$(mktemp -d)
  trap 'rm -rf "$folder"' EXIT
  program=$folder/$1
  stet build "bench/$1.stet" -o "$program"
}
