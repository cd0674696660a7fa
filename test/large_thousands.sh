#!/bin/sh
# Prints large tables in thousands.
set -eu
. "$(dirname "$0")/tables.sh"

scale=1000
try_table 100 1000 varied

# A table of a real report's size has to take under a second.
cpu_seconds=1
try_table 150 30 varied 15
