#!/bin/sh
# Tries the package as an importer gets it, in a separate project that forbids panics and hangs.
set -e

package=$(pwd)
work=$(mktemp -d)
trap 'rm -rf "$work"' EXIT

cd "$work"
stet new app tool empty
cd app
stet add "$package" mesh/triangles

cat > src/main.stet <<'END'
must not panic
must terminate

import mesh/triangles

fn main() {
  faces = triangles.decode([0x01, 0x81, 0x41, 0x1f, 0x0e])
  Console.print("{faces.size}")
}
END

stet release -o out/app
test "$(out/app)" = 4

# This one makes every call that the package offers, with input that the prover knows nothing of.
cat > src/main.stet <<'END'
must not panic
must terminate

import mesh/triangles { Decoder, Group, Triangle }

data Point { x: F64, y: F64 }
unique type Ticket { number: Int }

fn main() {
  var faces = List<Triangle>(), numbers = List<u32>()
  for arg in Env.args() {
    if u8.of(arg.to_int() else -1) is some(vertex) {
      faces.push([vertex, u32(vertex) + 1, u32(vertex) + 2])
      numbers.push(vertex)
    }
  }

  var names = List<Text>(), points = List<Point>(), tickets = List<Ticket>()
  for number in 0..faces.size + 2 {
    names.push("v{number}")
    points.push(Point { x: F64(number), y: 0.5 })
    tickets.push(Ticket { number })
  }

  vertex_count = u32.of(names.size) else return
  encoded = triangles.encode(faces, vertex_count)
  (grouped, sent) = triangles.encode_grouped(faces, vertex_count, numbers, aligned: true)
  Console.print("{triangles.decode(encoded.bytes)}")
  Console.print("{triangles.decode_grouped(grouped.bytes).groups == sent}")

  var decoder = Decoder.new(), arrived = List<Triangle>(), rows = List<Group>()
  for piece in encoded.bytes.chunks(2) { decoder.push(piece, edit arrived) }
  decoder.finish()
  decoder = Decoder.new()
  for piece in grouped.bytes.chunks(2) { decoder.push_grouped(piece, edit arrived, edit rows) }
  Console.print("{decoder.is_done()} {decoder.vertices_needed()} {arrived.size} {rows.size}")
  Console.print("{decoder.open_group() is none} {decoder.header() is none}")

  encoded.renumbering.apply_in_place(edit points)
  encoded.renumbering.apply_in_place(edit tickets)
  Console.print(encoded.renumbering.apply(names).join(" "))
  Console.print("{encoded.renumbering.apply(points).size} {tickets.map(ticket => ticket.number)}")
}
END

expect_all_calls_work() {
  stet release -o out/app
  out/app 1 0 > printed.txt
  diff - printed.txt <<'END'
[[0, 1, 2], [3, 0, 1]]
true
true 4 4 2
true false
v1 v2 v3 v0
4 [1, 2, 3, 0]
END
}

expect_all_calls_work

# A program without the two lines has to ship too. `must not panic` in the package would stop it.
tail -n +4 src/main.stet > plain.stet
mv plain.stet src/main.stet
expect_all_calls_work
