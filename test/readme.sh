#!/bin/sh
# Runs each of the README's examples on this checkout, and compares what it prints with its comments.
set -eu

mkdir -p tmp
folder=$(mktemp -d tmp/readme_XXXXXX)
trap 'rm -rf "$folder"' EXIT

sed 's|^import local/|import |' README.md | awk -v folder="$folder" -f test/examples.awk
for example in "$folder"/*.stet; do
  stet run "$example" >"$folder/printed.txt"
  diff "${example%.stet}.expected" "$folder/printed.txt"
done
