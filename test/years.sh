#!/bin/sh
# Releases the program in README.md whose keys have a year, and that states them for the proofs.
set -eu

. test/shared/new_program.sh

sed -n '/^### Keys with a year$/,/^```$/p' "$package/README.md" | sed '1,/^```stet$/d; $d' \
  > src/main.stet

stet release
[ "$(out/main)" = "Heat 1995 is at 0. Redraw from 0." ]
