# triangles
Encodes a list of triangles in few bits, about two each on a tidy surface, and decodes it as the bytes arrive. It reorders the triangles so that neighbors follow one another, and writes most of them as a recent edge plus a new or recent vertex. The surface needn't be closed or tidy.

Add it to a project with `stet add PATH_TO_THIS_FOLDER mesh/triangles`.

```stet
import mesh/triangles { Decoder, Triangle }

fn main() {
  names: List<Text> = ["spare", "north", "east", "south", "west"]
  faces: List<Triangle> = [[4, 3, 1], [2, 1, 3]]

  encoded = triangles.encode(faces, names.size)
  sent_names = encoded.renumbering.apply(names)  // Send these beside encoded.bytes.

  var decoder = Decoder.new(), arrived = List<Triangle>()
  for piece in encoded.bytes.chunks(2) {
    decoder.push(piece, edit arrived)
    for [a, b, c] in arrived { Console.print("{sent_names[a]} {sent_names[b]} {sent_names[c]}") }
    arrived.clear()
  }

  decoder.finish()  // This fails if the stream was cut short.
}
```

That prints `west south north` and `north south east`. A triangle may come back starting from another corner, but it faces the same way. demo/main.stet is a longer example, and FORMAT.md describes the bytes.

| Call | What it does |
|-|-|
| `encode(triangles, vertex_count)` | Returns the `bytes`, the `renumbering`, and a `triangle_order` for any data that you keep for each triangle. It fails if a vertex isn't below the count. |
| `renumbering.apply(items)` | Returns your vertex data in its new order. `apply_in_place(edit items)` does it without copying an item. |
| `renumbering.new_numbers`, `old_numbers` | The map itself, in each direction. Unused vertices come last, from `used_count` on. |
| `decode(bytes)` | Returns all the triangles of a whole stream. |
| `decoder.push(bytes, edit triangles)` | Appends every triangle that the bytes complete, which is at most eight for each byte. |
| `decoder.header()` | The stream's counts of vertices and triangles, once they've arrived. |
| `decoder.is_done()`, `finish()` | Whether the whole stream has arrived. `finish` fails if it hasn't. |

There's no checksum, so damaged bytes may decode to other triangles. If they come from a stranger, compare the header's `vertex_count` with your data before you index it, as the demo does. A mesh can have up to 2^32 - 1 vertices and about 1.4 billion triangles.

## Size and speed
These are for each triangle, in meshes of two million, on one core of a shared server. To measure your own machine, build with `stet build bench/main.stet -o tmp/bench`, and run `tmp/bench 1000`.

| Mesh | Bits | Encode | Decode |
|-|-:|-:|-:|
| A grid | 1.5 | 70 ns | 10 ns |
| A torus, with its triangles and vertices shuffled | 1.6 | 220 ns | 12 ns |
| A grid with 3% of its triangles missing | 3.0 | 110 ns | 15 ns |
| Triangles that share nothing | 8.0 | 110 ns | 25 ns |
| A grid with half its triangles flipped | 13.2 | 230 ns | 25 ns |
| Vertices picked at random | 39.9 | 750 ns | 35 ns |

Encoding takes linear time on any mesh. However long a stream is, a decoder keeps about 256 KB, and room for the largest piece that it was given.

## What's proved
- No bytes can make `push` or `decode` panic or hang, short of running out of memory. `push` never yields a vertex at or past the header's count, even when it then fails.
- The renumbering is one-to-one and covers every vertex, used or not. `apply` and `apply_in_place` put each item at its vertex's new number, and fail just when there are too few or too many items. Those two proofs are checked for lists of Int.
- `encode` fails just when a vertex is past the count or there are too many triangles. Otherwise it hands each triangle to the writer exactly once, with the same corners under their new numbers.
- The form that's chosen for a triangle stands for that triangle, facing the same way, and no other form of it is shorter, given the same recent edges and vertices.
- The code for an edge and its third vertex, or for one corner of a loose triangle, reads back as what it was written from, whatever bits follow it.

## What's only tested
- The round trip of a whole stream: packing the codes into bytes, the header, and the decoder's keeping step with the encoder. It's tested on generated tangles and on twelve shapes of up to two million triangles.
- That the forms' meanings and sizes, which the proofs take from the code, are the ones in FORMAT.md. A slow reader that shares no code checks them, on meshes too small for a vertex to lose its fan. One example and the large round trips cover that case.
- That vertices are numbered by first use, that each triangle comes out with its last bit however the bytes are split, and that a stream that's cut short is refused.
- That the order keeps the stream small, and that `encode` doesn't panic. Its indexes are checked at run time, as is its finding a form for each triangle.
