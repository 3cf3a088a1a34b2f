#!/bin/sh
# Runs tests/speed.stet, with and without AVX-512. Only an optimized build shows what a user waits
# for, so that program isn't in this folder, where it would be run as a development build.
set -eu

work=$(mktemp -d)
trap 'rm -rf "$work"' EXIT

for flag in "" --no-avx512; do
  echo "stet build tests/speed.stet $flag"
  stet build tests/speed.stet $flag -o "$work/speed"
  "$work/speed"
done
