#!/bin/sh
# Publishing checks the claims as an importer gets them, which `stet prove` doesn't. It takes about
# two minutes with nothing cached. Run it from the project's top after you change a claim.
set -e

work=$(mktemp -d)
trap 'rm -rf "$work"' EXIT

# Publishing writes package.proved beside the source, so it's given a copy.
cp -R . "$work/triangles"
cd "$work/triangles"

status=0
stet publish "$work/releases" triangles 1.0.0 > "$work/report.txt" 2>&1 || status=$?
cat "$work/report.txt"
test "$status" = 0
if grep -q malformed-claim "$work/report.txt"; then exit 1; fi
grep -q 'will assume its claims' "$work/report.txt"
