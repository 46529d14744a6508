#!/bin/sh
# Adds the package to a new project, as a user would, and proves and runs the README's example.
# A user's project proves the package's claims again, with less to go on than this one has.
set -eu

package=$PWD
project=$(mktemp -d)
trap 'rm -rf "$project"' EXIT
cd "$project"

stet new . tool empty >/dev/null
stet add "$package" local/bloomtree >added.txt 2>&1 || { cat added.txt; exit 1; }
if grep -i 'panic\|unproved' added.txt; then exit 1; fi

rm -f src/*.tests
{
  printf 'must only panic explicitly\n\n'
  sed -n '/^```stet$/,/^```$/p' "$package/README.md" | grep -v '^```'
} >src/main.stet

stet prove --thorough
stet run >printed.txt
diff - printed.txt <<'END'
["april", "march"]
[]
["may"]
0 of 1 branch saturated
3 parts
1 dropped
[]
END
