#!/bin/sh
# The other tests run vector code a lane at a time. This runs the real instructions, both the widest
# that the machine has and those without AVX-512.
set -e
folder=$(mktemp -d)
trap 'rm -rf "$folder"' EXIT

for options in "" --no-avx512; do
  stet build test/support/every_filter.stet $options -o "$folder/every_filter"
  "$folder/every_filter"
done
