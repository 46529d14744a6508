#!/bin/sh
# Adds the package to a new project, as a user would, and proves and runs the README's examples.
# A user's project proves the package's claims again, with less to go on than this one has.
# That takes two minutes, so run this by hand, from the package's top folder, after changing a claim.
set -eu

package=$PWD
project=$(mktemp -d)
trap 'rm -rf "$project"' EXIT
cd "$project"

stet new . tool empty >/dev/null
stet add "$package" local/bloomtree >added.txt 2>&1 || { cat added.txt; exit 1; }
if grep -i 'panic\|unproved' added.txt; then exit 1; fi

rm -f src/*.tests
mkdir examples
awk -v folder=examples -f "$package/test/examples.awk" "$package/README.md"
stet prove --thorough
for example in examples/*.stet; do
  stet run "$example" >printed.txt
  diff "${example%.stet}.expected" printed.txt
done
