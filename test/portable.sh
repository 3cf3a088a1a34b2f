#!/bin/sh
# Runs mixed.stet as JavaScript and as Wasm, which the other tests never build. A Wasm release takes
# other branches in copying.stet than its development build does, so both kinds are run.
set -eu

for target in --js --wasm; do
  for build in "" --release; do
    echo "stet run test/mixed.stet $target $build"
    stet run test/mixed.stet "$target" $build
  done
done
