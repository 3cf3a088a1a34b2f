#!/bin/sh
# Runs speed/main.stet, with and without AVX-512. Only an optimized build shows what a user waits
# for, so that program is in a folder, where it isn't run as a script of its own.
set -eu

work=$(mktemp -d)
trap 'rm -rf "$work"' EXIT

for flag in "" --no-avx512; do
  echo "stet build test/speed/main.stet $flag"
  stet build test/speed/main.stet $flag -o "$work/speed"
  "$work/speed"
done
