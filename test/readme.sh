#!/bin/sh
# Follows README.md as a new user would: adds the package to an empty project, and releases the
# example. It has to print what the comments at the ends of its lines say.
set -e
package=$PWD
folder=$(mktemp -d)
trap 'rm -rf "$folder"' EXIT

cd "$folder"
stet new user tool empty > /dev/null
cd user
stet add "$package" sky/pulsar > /dev/null
sed -n '/^```stet$/,/^```$/p' "$package/README.md" | grep -v '^```' > src/main.stet
stet release

printed=$(out/main)
echo "$printed"
test "$printed" = "$(sed -n 's|.*Console\.print.*  // ||p' src/main.stet)"
