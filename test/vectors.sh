#!/bin/sh
# Runs mixed.stet on the processor's own vectors, with and without AVX-512. The proofs are about the
# source, and the other tests aren't optimized, so this is what tries a user's machine code.
set -eu

package=$PWD
work=$(mktemp -d)
trap 'rm -rf "$work"' EXIT

# Takes `build` or `release`, and a file with a main.
run_with_and_without_avx512() {
  for flag in "" --no-avx512; do
    echo "stet $1 $2 $flag"
    stet "$1" "$2" $flag -o "$work/mixed"
    "$work/mixed"
  done
}

run_with_and_without_avx512 build test/mixed.stet

# Another project's plain build takes other branches than its release does (see copying.stet).
stet new "$work/user" tool empty
cd "$work/user"
stet add "$package" local/ringbuf
sed 's|^import ringbuf|import local/ringbuf|' "$package/test/mixed.stet" > src/main.stet
run_with_and_without_avx512 build src/main.stet
run_with_and_without_avx512 release src/main.stet

# A build chooses its version as it runs, so without AVX-512 both builds ran the same one.
if ! grep -qs avx512bw /proc/cpuinfo; then
  echo "every build passed, but this machine has no AVX-512" > "${SKIP_FILE:-/dev/stderr}"
  exit 0
fi

# Nor would that version have run if an edit had stopped the compiler from making it.
cd "$package"
for name in fill_row copy_from_rows copy_long find_in_piece; do
  if ! stet asm "$name" test/mixed.stet | grep -q "AVX-512 copy"; then
    echo "$name has no version for AVX-512" >&2
    exit 1
  fi
done
