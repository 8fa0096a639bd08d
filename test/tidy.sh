#!/bin/sh
# A broad, tidy surface stays small, whatever its length, its diagonals and the order of its list.
set -e

stet build bench/tidy.stet -o tmp/tidy
printf '%s\n' '1 10' '11 20' '21 30' '31 40' | xargs -P 4 -L 1 tmp/tidy
