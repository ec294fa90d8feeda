#!/bin/sh
# Checks each loop on a long stream, and on all ones at its largest ratios. An optimized build does
# that in seconds, where the development one that a .stet script gets takes two minutes.
set -e
folder=$(mktemp -d)
trap 'rm -rf "$folder"' EXIT

stet build test/support/long_stream.stet -o "$folder/long_stream"
"$folder/long_stream"
