#!/bin/sh
# Rounds large tables whose classes are in groups.
set -eu
. "$(dirname "$0")/tables.sh"

# No grouping may make a table of 12,000 gifts slow: all in one, in tens, in pairs, or with half of
# the groups a class alone.
for kind in small halves; do
  for classes in 3000 120 12; do
    for group_count in 1 $(((classes + 9) / 10)) $((classes / 2)) $((classes * 2 / 3)); do
      try_table "$classes" $((12000 / classes)) "$kind" --groups "$group_count"
    done
  done
done

try_table 12000 1 small --groups 6000

# A table of a real report's size has to take under a second.
for kind in small varied sparse halves; do
  try_table 150 30 "$kind" --groups 15 --cpu-seconds 1
done
