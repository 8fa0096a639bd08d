#!/bin/sh
# A broad, tidy surface stays small, whatever its length, its diagonals and the order of its list.
set -e

stet build tests/programs/tidy_surfaces.stet -o tmp/tidy_surfaces
printf '%s\n' '1 10' '11 20' '21 30' '31 40' | xargs -P 4 -L 1 tmp/tidy_surfaces
