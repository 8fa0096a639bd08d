#!/bin/sh
# Tries the package as an importer gets it, in a separate project that forbids panics and hangs.
set -e

package=$(pwd)
work=$(mktemp -d)
trap 'rm -rf "$work"' EXIT

cd "$work"
stet new app tool empty
cd app
stet add "$package" mesh/triangles

cat > src/main.stet <<'END'
must not panic
must terminate

import mesh/triangles

fn main() {
  faces = triangles.decode([0x01, 0x81, 0x41, 0x1f, 0x0e])
  Console.print("{faces.size}")
}
END

stet release -o out/app
test "$(out/app)" = 4
