#!/bin/sh
# Follows README.md as a new user would: makes a project by its commands, and runs each example in
# it. An example has to print what the comments at the ends of its lines say, also once it's
# released.
set -e
package=$PWD
folder=$(mktemp -d)
trap 'rm -rf "$folder"' EXIT

# Prints the code of README.md's block number $2, of those in the language $1.
block() {
  awk -v fence="\`\`\`$1" -v wanted="$2" '
    /^```/ { is_inside = $0 == fence && ++count == wanted; next }
    is_inside' "$package/README.md"
}

cd "$folder"
eval "$(block sh 1 | sed 's|PATH/TO/THIS/FOLDER|"$package"|')" > /dev/null

examples=$(grep -c '^```stet$' "$package/README.md")
for number in $(seq "$examples"); do
  block stet "$number" > src/main.stet
  expected=$(sed -n 's|.*Console\.print.*  // ||p' src/main.stet)
  test -n "$expected"

  printed=$(eval "$(block sh 2)")
  echo "$printed"
  test "$printed" = "$expected"

  stet release
  printed=$(out/main)
  test "$printed" = "$expected"
done
