#!/bin/sh
# Runs each example in README.md, and checks that it prints just what its comments say.
set -eu
folder=tmp/readme
rm -rf "$folder"
mkdir -p "$folder"

# Inside the package, it's imported without the scope that `stet add` gives it.
sed 's,^import forms/wizard ,import wizard ,' README.md |
  awk -v folder="$folder" -f test/extract_examples.awk

for example in "$folder"/example_*.stet; do
  # What a line prints is in the comment at its end, or else in the one above it.
  awk '
    { comment = $0; has_comment = sub(/^.*\/\/ /, "", comment) }
    /Console\.print/ { print has_comment ? comment : above }
    { above = comment }
  ' "$example" > "$example.expected"
  stet run "$example" > "$example.printed"
  diff "$example.expected" "$example.printed"
done
