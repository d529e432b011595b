#!/bin/sh
# Browses a million titles in an optimized build. The checksum covers every answer, and came from
# the package as it was before it had landmarks, cursors or packed titles.
set -eu

folder=$(mktemp -d)
trap 'rm -rf "$folder"' EXIT
stet build bench/browse.stet -o "$folder/browse"

for kind in lists packed; do
  checksum=$("$folder/browse" 20000 48 1000000 "$kind")
  if [ "$checksum" != 11855326331835694549 ]; then
    echo "browsing $kind gave the checksum $checksum" >&2
    exit 1
  fi
done
