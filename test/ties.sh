#!/bin/sh
# Pages through a million titles in an optimized build, and checks that no film is on two pages.
set -eu

folder=$(mktemp -d)
trap 'rm -rf "$folder"' EXIT
stet build bench/ties.stet -o "$folder/ties"
"$folder/ties"
