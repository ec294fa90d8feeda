#!/bin/sh
# Runs each of the README's examples in a project that adds this package, as an instrument maker
# would. Run it from the project's top. With an empty cache, `stet add` takes over two minutes.
#
# An example's fence says `stet file=NAME`, and the fence of what it prints says `text output=NAME`.
set -e
package=$(pwd)
readme="$package/README.md"
folder=$(mktemp -d)
trap 'rm -rf "$folder"' EXIT
cd "$folder"

# Prints the block whose opening fence has that label.
block() {
  awk -v fence="\`\`\`$1" '/^```/ { is_inside = ($0 == fence); next } is_inside' "$readme"
}

if grep '^```stet' "$readme" | grep -v '^```stet file='; then
  echo "an example has no name, so it wouldn't be run" >&2
  exit 1
fi

cp "$package/package.stet" .
stet add "$package" weighbridge/decimator
for name in $(sed -n 's/^```stet file=//p' "$readme"); do
  block "stet file=$name" > "$name"
  stet run "$name" > printed
  block "text output=$name" | diff - printed
done

# That was restart.stet's first run, and its second carries on from the file.
test "$(cat indicator.json)" = '{"zero":262200,"tickets_issued":1}'
test "$(stet run restart.stet)" = "Ticket 2: gross 40000 kg, tare 0 kg, net 40000 kg"
test "$(cat indicator.json)" = '{"zero":262200,"tickets_issued":2}'
