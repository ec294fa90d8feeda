#!/bin/sh
# Times an optimized build. A .stet script gets a development one, which is about 100 times slower.
set -e
folder=$(mktemp -d)
trap 'rm -rf "$folder"' EXIT

stet build test/support/speed.stet -o "$folder/speed"
"$folder/speed"
