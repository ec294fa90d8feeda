#!/bin/sh
# Runs the README's second and third examples in a project that adds this package, as an instrument
# maker would. Run it from the project's top. With an empty cache, `stet add` takes over two minutes.
set -e
package=$(pwd)
folder=$(mktemp -d)
trap 'rm -rf "$folder"' EXIT
cd "$folder"

cp "$package/package.stet" .
stet add "$package" weighbridge/decimator
awk '/^```/ { fences++; next } fences == 3' "$package/README.md" > main.stet
stet run main.stet > printed

test "$(grep Ticket printed)" = "Ticket 1: gross 31980 kg, tare 12500 kg, net 19480 kg"

awk '/^```/ { fences++; next } fences == 5' "$package/README.md" > main.stet
for number in 1 2; do
  test "$(stet run main.stet)" = "Ticket $number: gross 40000 kg, tare 0 kg, net 40000 kg"
  test "$(cat indicator.json)" = "{\"zero\":262200,\"tickets_issued\":$number}"
done
