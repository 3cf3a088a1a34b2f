#!/bin/sh
# Runs bench/limits, with and without AVX-512. Only an optimized build shows what a user waits for.
set -eu

work=$(mktemp -d)
trap 'rm -rf "$work"' EXIT

for flag in "" --no-avx512; do
  echo "stet build bench/limits/main.stet $flag"
  stet build bench/limits/main.stet $flag -o "$work/limits"
  "$work/limits"
done
