#!/bin/sh
# Publishing checks the claims as an importer gets them, which `stet prove` doesn't.
set -e

work=$(mktemp -d)
trap 'rm -rf "$work"' EXIT

status=0
stet publish "$work/releases" triangles 1.0.0 > "$work/report.txt" 2>&1 || status=$?
cat "$work/report.txt"
test "$status" = 0
if grep -q malformed-claim "$work/report.txt"; then exit 1; fi
