#!/bin/sh
# Releases and runs each program in README.md, just as it's shown there.
set -eu

. test/shared/new_program.sh

for number in $(seq "$(grep -c '^```stet$' "$package/README.md")"); do
  awk -v wanted="$number" '/^```/ { inside = /stet/ && ++seen == wanted; next } inside' \
    "$package/README.md" > src/main.stet
  stet release
  out/main >> "$folder/printed.txt"
done

diff "$folder/printed.txt" - <<'END'
Heat
Heat
Jaws
The focus is at 2
Heat
Jaws
Up
Alien
Brazil
Heat
Heat
Jaws
Heat 1995 is at 0. Redraw from 0.
END
