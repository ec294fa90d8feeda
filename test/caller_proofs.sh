#!/bin/sh
# A program that adds this package can still prove that it doesn't panic, or allocate in push_bits.
set -e
package=$(pwd)
folder=$(mktemp -d)
trap 'rm -rf "$folder"' EXIT
cd "$folder"

cp "$package/package.stet" .
stet add "$package" weighbridge/decimator
cat > main.stet <<'END'
must not panic

import weighbridge/decimator { Decimator }

fn last_weight(edit filter: Decimator, bytes: [u8]) -> Int {
  claim never allocates

  var last = 0
  filter.push_bits(bytes, 0, 8 * bytes.size, weight => { last = weight })
  last
}

fn main() {
  var filter = Decimator.new(4, 64)
  _ = filter.push([1, 2, 3])
  _ = last_weight(edit filter, [4, 5, 6])
}
END
stet prove main.stet
