#!/bin/sh
# Releases the program in README.md whose keys have a year, and that states them for the proofs.
set -eu

package=$PWD
folder=$(mktemp -d)
trap 'rm -rf "$folder"' EXIT
stet new "$folder/years" tool empty
cd "$folder/years"
stet add "$package" tv/mergedlists

sed -n '/^### Keys with a year$/,/^```$/p' "$package/README.md" | sed '1,/^```stet$/d; $d' \
  > src/main.stet

stet release
[ "$(out/main)" = "Heat 1995 is at 0. Redraw from 0." ]
