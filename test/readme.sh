#!/bin/sh
# Builds README.md's example as a user's project, with the grants that README.md gives. It has to
# stop if its journal has gone, and otherwise print what README.md shows, and sweep only once.
set -eu

package=$PWD
work=$(mktemp -d)
trap 'rm -rf "$work"' EXIT
cd "$work"

mkdir src
echo 'fn main() {}' >src/main.stet
cp "$package/package.stet" .
printf '\nlimits src/main.stet\n  may edit journal\n' >>package.stet
stet add "$package" treasury/sweeps
echo '  may use Clock, Log, files, tasks' >>package.stet
sed -n '/^```stet$/,/^```$/p' "$package/README.md" | grep -v '^```' >src/main.stet
stet build src/main.stet --dev -o example

status=0
timeout 20 ./example 2>errors || status=$?
cat errors
test "$status" -eq 1
grep -q "the journal's folder is missing" errors
test ! -e journal

# Both runs have to be on one date, and before its cutoff.
while [ "$(date -u +%H%M%S)" -ge 235945 ]; do sleep 1; done

sed -n '/^```text$/,/^```$/p' "$package/README.md" | grep -v '^```' >expected
mkdir journal
timeout 20 ./example >printed
diff expected printed
timeout 20 ./example >printed
tail -n 1 expected | diff - printed
