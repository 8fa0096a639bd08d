#!/bin/sh
# A broad, tidy surface stays small, whatever its length, its diagonals and the order of its list.
set -e

stet build bench/tidy.stet -o tmp/tidy
tmp/tidy 1 40
