#!/bin/sh
# Follows README.md as a new user would, and runs each of its examples in a new program.
set -eu

package=$PWD
work=$(mktemp -d)
trap 'rm -rf "$work"' EXIT

cd "$work"
awk '/^```stet$/ { n++; inside = 1; next } /^```/ { inside = 0 } inside { print > ("example" n) }' \
  "$package/README.md"
stet new poll tool empty
cd poll
stet add "$package" surveys/deniable

expect() {
  [ "$1" = "$2" ] || { printf 'expected: %s\nbut got: %s\n' "$2" "$1" >&2; exit 1; }
}

expect "$(ls ../example* | wc -l | tr -d ' ')" 4

# A share's standard error is under 0.009, so chance alone never puts one 0.06 off.
cp ../example1 src/main.stet
stet run > ../shares
close=$(awk 'BEGIN { split("0.6 0.3 0.1", truth) }
  ($2 - truth[NR]) ^ 2 < 0.06 ^ 2 { printf "%s", $1 }' ../shares)
expect "$close" "never:sometimes:often:"

cp ../example3 src/main.stet
expect "$(stet run)" "2 reports leave 1.666"

cp ../example4 src/main.stet
expect "$(stet run)" "true"

# This one goes last, since it's the only one that's allowed a file. It repeats its report.
cp ../example2 src/main.stet
stet needs --fix
grep -q 'may edit memory.json' package.stet
first=$(stet run)
expect "${first%%:*}" '{"fingerprint"'
expect "$(stet run)" "$first"
