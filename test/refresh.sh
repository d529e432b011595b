#!/bin/sh
# Refreshes a million titles in an optimized build, and compares the grid with a new one.
set -eu

folder=$(mktemp -d)
trap 'rm -rf "$folder"' EXIT
stet build bench/refresh.stet -o "$folder/refresh"
"$folder/refresh"
