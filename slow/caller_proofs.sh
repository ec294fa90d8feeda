#!/bin/sh
# A program that adds this package can still prove that it doesn't panic, or allocate in push_bits,
# and push_bits' claims don't limit what its closure does. Run it from the project's top. It takes
# a few minutes, since such a program proves most of the package again.
set -e
package=$(pwd)
folder=$(mktemp -d)
trap 'rm -rf "$folder"' EXIT
cd "$folder"

cp "$package/package.stet" .
stet add "$package" weighbridge/decimator
cat > main.stet <<'END'
must not panic

import weighbridge/decimator { Decimator }

fn last_weight(edit filter: Decimator, bytes: [u8]) -> Int {
  claim never allocates

  var last = 0
  filter.push_bits(bytes, 0, 8 * bytes.size, weight => { last = weight })
  last
}

fn halved(number: Int) -> Int {
  proved require number % 2 == 0

  number / 2
}

// This closure uses another filter, and has a precondition that depends on what it captures.
fn feed_another(edit filter: Decimator, edit other: Decimator, even: Int) {
  proved require even % 2 == 0

  filter.push_bits([7, 8], 1, 15, weight => {
    other.push_bits([u8.wrap(weight), u8.wrap(halved(even))], 0, 16, _ => {})
  })
}

fn main() {
  var filter = Decimator.new(4, 64)
  _ = filter.push([1, 2, 3])
  _ = last_weight(edit filter, [4, 5, 6])
  var other = Decimator.new(1, 3)
  feed_another(edit filter, edit other, 2)
}
END
stet prove main.stet
