#!/bin/sh
# Rounds tables far larger than a report would print.
set -eu
. "$(dirname "$0")/tables.sh"

try_table 100 1000 varied
try_table 100 1000 sparse
try_table 100 1000 halves
try_table 1000 10 varied

# No shape may make a table of 12,000 gifts slow, whatever the gifts are.
for kind in small varied sparse halves; do
  for classes in 12000 3000 120 4 1; do
    try_table "$classes" $((12000 / classes)) "$kind"
  done
done
