#!/bin/sh
# Runs each of README.md's examples as an importer would, and checks that it quotes what they print.
set -e

package=$(pwd)
work=$(mktemp -d)
trap 'rm -rf "$work"' EXIT

cd "$work"
awk '/^```$/ { file = "" } file { print > file } /^```stet$/ { file = "example" ++count ".stet" }' \
  "$package/README.md"
stet new app tool empty
cd app
stet add "$package" mesh/triangles

for example in ../example*.stet; do
  cp "$example" src/main.stet
  stet run src/main.stet > ../last.txt
  test -s ../last.txt
  cat ../last.txt >> ../printed.txt
done

cat ../printed.txt
while IFS= read -r line; do grep -qF "$line" "$package/README.md"; done < ../printed.txt

# The receiver is given 80,000,001 triangles. A piece of 4,096 bytes has at most eight for each.
awk '/^Turned away 80000001 triangles, after holding / && $NF <= 8 * 4096 { ok++ }
  END { exit ok != 1 }' ../printed.txt
