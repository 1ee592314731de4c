#!/bin/sh
# Runs each command that README.md shows after a $, and expects the output that it shows.
set -eu
top=$(dirname "$0")/..

mkdir examples tmp
cp "$top"/examples/* examples
ln -s "$PROGRAM" tmp/main

# An example is an indented block that begins with a command. It may have blank lines inside it.
awk '
  /^    \$ / { is_example = 1 }
  /^$/ { blanks = blanks "\n"; next }
  !/^    / { is_example = 0 }
  is_example { printf "%s%s\n", was_example ? blanks : "", substr($0, 5) }
  { blanks = ""; was_example = is_example }
' "$top/README.md" > shown
grep -q '^\$ tmp/main' shown

# A run that leaves a passage exits with 1, and one with any trouble exits with 2.
grep '^\$ ' shown | while IFS= read -r line; do
  printf '%s\n' "$line"
  sh -c "${line#??}" 2>&1 || test "$?" = 1
done > printed
diff shown printed
