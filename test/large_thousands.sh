#!/bin/sh
# Prints large tables in thousands.
set -eu
. "$(dirname "$0")/tables.sh"

try_table 100 1000 varied --in-thousands

# A table of a real report's size has to take under a second.
try_table 150 30 varied --groups 15 --in-thousands --cpu-seconds 1
