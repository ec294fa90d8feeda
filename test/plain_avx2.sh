#!/bin/sh
# Checks the weights with AVX2 alone. No build option leaves out VNNI, but the processor that
# Valgrind emulates has neither that nor AVX-512, so the program picks its plain AVX2 loops there.
set -e
if ! command -v valgrind > /dev/null || ! grep -qw avx2 /proc/cpuinfo; then
  echo "it needs Valgrind and a processor with AVX2" > "$SKIP_FILE"
  exit 0
fi

folder=$(mktemp -d)
trap 'rm -rf "$folder"' EXIT

stet build test/support/every_filter.stet --no-avx512 -o "$folder/every_filter"
valgrind --quiet --tool=none "$folder/every_filter"
