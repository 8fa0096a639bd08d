#!/bin/sh
# Round-trips two million triangles of every sample shape through an optimized build. At this size,
# work that's quadratic in the triangles at one vertex or one edge would never finish.
set -e

stet build bench/main.stet -o tmp/bench
tmp/bench 1000 > tmp/bench.txt
cat tmp/bench.txt

# The first four shapes are tidy surfaces, which take under 1.7 bits for each triangle.
awk 'NR >= 2 && NR <= 5 && $(NF - 2) < 1.7 { small++ } END { exit small != 4 }' tmp/bench.txt

# A million groups are encoded and decoded within ten seconds, which is 10,000 ns for each.
awk '/^fan with a group/ && $(NF - 1) + $NF <= 10000 { ok++ } END { exit ok != 1 }' tmp/bench.txt
