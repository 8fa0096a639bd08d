# triangles
This package makes a list of triangles small enough to store or send, and gives the triangles back. It's meant for the surfaces in maps, scans and simulations. A broad, tidy surface takes about two bits a triangle, in place of 96, but any list of triangles will do.

It gets there by putting neighboring triangles next to one another, and by giving the vertices new numbers. It doesn't store your vertices' positions or other data. Instead it gives you a renumbering, which puts that data in the new order.

## Encode a mesh and get it back
Add the package to a project with `stet add PATH_TO_THIS_FOLDER mesh/triangles`.

```stet
import mesh/triangles { Triangle }

fn main() {
  // Each vertex has some data, and each triangle names three vertices.
  names: List<Text> = ["spare", "north", "east", "south", "west"]
  faces: List<Triangle> = [[4, 3, 1], [2, 1, 3]]

  // The sender keeps or sends both the bytes and the reordered data.
  encoded = triangles.encode(faces, names.size)
  sent_names = encoded.renumbering.apply(names)

  // The decoded triangles refer to that data.
  for [a, b, c] in triangles.decode(encoded.bytes) {
    Console.print("{sent_names[a]} {sent_names[b]} {sent_names[c]}")
  }
}
```

That prints `west south north` and `north south east`. The triangles may come back in another order, and each may start from another corner, but it faces the same way.

**There's no checksum.** A stream with a flipped bit, or whose end was replaced by zeros, may decode to other triangles without failing. If the bytes come from a stranger, [set a limit](#setting-a-limit), and compare the header's `vertex_count` with your data before you index it, as demo/main.stet does.

## What's proved
The compiler proves these for every mesh, with [groups](#groups) or without, and [aligned](#aligned-streams) or not.
- Every triangle comes back exactly once, facing the same way and in the group that it was given. The receiver gets the sender's table of groups.
- Every vertex gets one new number of its own, in the order that the decoded triangles first use them. The unused vertices come last, in their original order.
- Each triangle takes the fewest bits that it could, given what was written before it. Another order of the triangles might still give a smaller stream.
- Alignment only pads the stream.
- Encoding never panics or hangs. It fails just when a vertex is past the count, there are too many triangles, or there isn't one group number for each.

It proves these for any bytes at all, however they're split into pieces.
- Decoding never panics or hangs, and no triangle names a vertex past the header's count.
- Each triangle comes out once, as soon as its last bit arrives.
- With `push_grouped`, each group's row comes out with its last triangle, and says how many vertices have been used by then. The groups are never empty, their numbers rise, and they cover the triangles with no gap or overlap.
- Every whole stream is accepted, and nothing else is. A stream that's cut short is refused, even if it has only lost padding.

No proof covers running out of memory. The claims are in triangles.stet, src/decoder.stet, src/renumbering.stet, src/stream_laws.stet and proofs/promises.stet, and `stet prove --list-claims` lists them.

## What's only tested
- **The bytes follow FORMAT.md.** The proofs use a definition of the format in src/format.stet, src/surface.stet and src/stream.stet. To check that it matches FORMAT.md, the tests compare the package with a slow reader that shares no code with it.
- **Stored bytes go on decoding to the same triangles.** The tests keep streams of every version.
- **Streams are small, and encoding takes linear time.** The tests try many shapes with millions of triangles, and check the limit of 2.5 bits on tidy surfaces that are drawn at random. The times and the memory below are only measured.
- **The renumbering moves data of any type to the right place.** That's proved for lists of Int, and other types go through the same code.
- **A program that says `must not panic` and `must terminate` can be released,** whichever calls it makes. Its first release takes about a minute, and saves some proofs in its proofs/found/ for you to commit. `stet add` mentions unproved guards and loops, but they don't stop a release.
- **The examples on this page run,** and print what it says.

## The calls
A mesh can have up to 2^32 - 1 vertices and about 1.4 billion triangles.

| Call | What it does |
|-|-|
| `encode(triangles, vertex_count)` | Returns the `bytes`, the `renumbering`, and a `triangle_order` for any data that you keep for each triangle. If a vertex isn't below the count, it fails and names the first such triangle. |
| `renumbering.apply(items)` | Returns your vertex data in its new order. `apply_in_place(edit items)` does it without copying an item. With too few or too many items, they fail and change nothing. |
| `renumbering.new_numbers`, `old_numbers` | The map itself, in each direction. The unused vertices start at `used_count`. |
| `decode(bytes)` | Returns all the triangles of a whole stream. |

To decode bytes as they arrive, make a `Decoder.new()`, as the next example does.

| Call | What it does |
|-|-|
| `decoder.push(bytes, edit triangles)` | Appends every triangle that the bytes complete, which is at most eight for each byte. At damage it appends those before it and fails, and every later push or `finish` fails in the same way. |
| `decoder.header()` | Returns the stream's counts of vertices and triangles, once they've arrived. |
| `decoder.is_done()`, `finish()` | Say whether the whole stream has arrived. A stream that stops early doesn't fail a push, so call `finish`, which does fail. |

## Groups
To draw each material or region as one range, give every triangle a group number, which is any u32. Groups come back whole, in rising order of number. There's still one stream and one renumbering, so a vertex that groups share is stored once.

```stet
import mesh/triangles { Decoder, Group, Triangle }

fn main() {
  faces: List<Triangle> = [[1, 2, 3], [3, 2, 4], [3, 4, 5], [5, 4, 6]]
  (encoded, _table) = triangles.encode_grouped(faces, 8, [7, 2, 7, 2])

  var decoder = Decoder.new(), arrived = List<Triangle>(), rows = List<Group>()
  for piece in encoded.bytes.chunks(2) {
    decoder.push_grouped(piece, edit arrived, edit rows)
    for row in rows {
      range = arrived[row.first..row.first + row.triangle_count]
      Console.print("Group {row.number} is {range}, and needs {row.vertices_needed} vertices")
    }

    rows.clear()
  }

  decoder.finish()
}
```

That prints:
```
Group 2 is [[0, 1, 2], [3, 2, 4]], and needs 5 vertices
Group 7 is [[1, 0, 5], [0, 2, 3]], and needs 6 vertices
```

The bytes carry a table, with a row for each group that has triangles. A row is a `Group`, with its `number`, the position of its `first` decoded triangle, its `triangle_count`, and `vertices_needed`, which is how many vertices it and the earlier groups use.

| Call | What it does |
|-|-|
| `encode_grouped(triangles, vertex_count, group_numbers)` | Returns what `encode` does, and the table. Before any other failure, it fails with `WrongGroupCount` unless there's one number for each triangle. |
| `decode_grouped(bytes)` | Returns the `header`, the `triangles` and the table, as `groups`, of a whole stream. |
| `decoder.push_grouped(bytes, edit triangles, edit rows)` | Does what `push` does, and appends the row of every group that the bytes complete, even if it then fails. |
| `decoder.open_group()` | The `number`, `first` and `triangle_count` of a group that has started but isn't complete. Every triangle so far is in it or in a complete group. |
| `decoder.vertices_needed()` | How many vertices the triangles so far use. |

Every way to decode takes both kinds of stream. A stream from `encode` is a single group numbered 0, or none if it has no triangles. `decode` and `push` skip the rows and don't keep them for later, so if you want them, use `push_grouped` for every piece.

## Aligned streams
If your file or buffer holds each part as whole 32-bit words, pass `aligned: true` to `encode` or `encode_grouped`. The stream is then padded by up to three bytes, to the next multiple of four.

```stet
import mesh/triangles { Triangle }

fn main() {
  faces: List<Triangle> = [[1, 2, 3], [3, 2, 4], [3, 4, 5], [5, 4, 6]]
  encoded = triangles.encode(faces, 8, aligned: true)
  decoded = triangles.decode(encoded.bytes)
  Console.print("{decoded.size} triangles in {encoded.bytes.size} bytes")
}
```

That prints `4 triangles in 8 bytes`, where the unaligned stream takes 5. Every way to decode takes an aligned stream without being told, and gives the same mesh.

The padding is part of the stream, so don't trim it, or the stream is refused as cut short. An unaligned stream that you fill out with zeros is refused too.

## Size and speed
These are for each triangle, in meshes of two million, on one core of a shared server. To measure your own machine, build with `stet build bench/main.stet -o tmp/bench`, and run `tmp/bench 1000`.

| Mesh | Bits | Encode | Decode |
|-|-:|-:|-:|
| A grid | 1.5 | 70 ns | 10 ns |
| A torus, with its triangles and vertices shuffled | 1.6 | 220 ns | 12 ns |
| A grid with 3% of its triangles missing | 3.0 | 110 ns | 15 ns |
| Triangles that share nothing | 8.0 | 110 ns | 25 ns |
| A grid with half its triangles flipped | 13.2 | 230 ns | 25 ns |
| Vertices picked at random | 39.9 | 750 ns | 35 ns |
| A grid in groups of 16 by 16 squares | 2.2 | 75 ns | 10 ns |
| A grid dealt at random into 40 groups | 57.1 | 200 ns | 25 ns |
| A fan of one million, with a group for each triangle | 23.0 | 130 ns | 20 ns |

A group takes 12 to 72 bits of its own, and fewest when it's small and its number is close to the last. Triangles are only reordered within their group, so one whose triangles don't touch takes many bits.

A tidy grid that's at least 30 squares each way takes at most 2.5 bits, however long it is and however it's listed, even as one group. One of 70,000 by 30 takes 1.7 to 1.8, and one of 40,000 by 1,000 takes 1.5.

A decoder only remembers the last 65,536 vertices, so the encoder cuts a surface with a longer rim into patches. That can double the time that encoding takes. Whether it's tidy or not, a mesh or a group is only cut if it has over 65,536 vertices, and its uncut order would often outlast the decoder's memory.

Some tidy surfaces take more:
- **Narrow ones.** A long ribbon takes 1.9 to 2.7 bits if it's 16 squares wide, 2.3 to 3.8 if it's eight, and 3.1 to about 4 if it's four, depending on which triangle is listed first.
- **Small ones.** A grid of 20 by 20 squares takes up to 2.7, and one of 10 by 10 about 4.
- **Those with many holes,** as in the table.
- **Those with a vertex in tens of thousands of triangles.** A globe that's 70,000 squares around and 30 from pole to pole takes 2 to 2.5.
- **Those that have each triangle facing both ways,** which take 6 to 12.

## Memory
These are the bytes that encoding took for each triangle, beyond its input. Each is the highest peak of resident memory that was measured on Linux, in meshes of two to eight million triangles.

| Mesh | No groups | One group | Groups of 512 | Groups of 1 |
|-|-:|-:|-:|-:|
| A grid | 39 | 63 | 22 | 85 |
| A long grid, 30 squares across | 45 | 66 | 24 | 87 |
| A torus, with its triangles and vertices shuffled | 40 | 65 | 37 | 98 |
| Vertices picked at random | 49 | 73 | 39 | 101 |
| Triangles that share nothing | 55 | 99 | 44 | 112 |

So a grid of 2,000 by 2,000 squares takes about 290 MB, or 470 MB as one group. Add eight bytes for each vertex that no triangle uses. `apply_in_place` needs eight for each vertex while it runs.

**A whole decode can take about 100 bytes for each byte of the stream,** by `decode` or `decode_grouped`. A byte can hold eight triangles of 12 bytes each, and 10 MB of such bytes took 970 MB. A list doubles as it grows, so if what's reserved counts against you, or the host copies a list to grow it, allow 300 for each byte.

However long a stream is, and however many groups it has, a `Decoder` keeps about 256 KB, and room for the largest piece that it was given. The triangles that it appends are yours to keep or clear.

### Setting a limit
The package sets no limit on what it decodes. To set your own, push small pieces and look at the header after each, since a stream never yields more triangles than its header counts. Do so even if you already have all the bytes.

```stet
import mesh/triangles { Decoder, Header, Triangle }

const most_triangles = 1_000_000
const most_vertices = 3_000_000

data TooLarge { counts: Header, held_count: Size }

fn receive(bytes: [u8]) -> List<Triangle> {
  var decoder = Decoder.new(), faces = List<Triangle>()
  for piece in bytes.chunks(4096) {
    decoder.push(piece, edit faces)
    counts = decoder.header() else continue
    if counts.triangle_count > most_triangles or counts.vertex_count > most_vertices {
      fail TooLarge { counts, held_count: faces.size }
    }
  }

  decoder.finish()
  faces
}

fn main() {
  small: List<u8> = [0x01, 0x81, 0x41, 0x1f, 0x0e]
  var huge: List<u8> = [0x01, 0x4f, 0x46, 0x4b, 0x4c, 0xf0, 0x01, 0xb4, 0xc4, 0x04, 0x1f]
  huge.grow_by(10_000_000, 0)

  for bytes in [small, huge] {
    faces = receive(bytes) catch TooLarge { counts, held_count } {
      Console.print("Turned away {counts.triangle_count} triangles, after holding {held_count}")
      continue
    }

    Console.print("Took {faces.size} triangles")
  }
}
```

That prints `Took 4 triangles` and `Turned away 80000001 triangles, after holding 32681`, which is what the first piece had.

## More
FORMAT.md describes the bytes, NOTES.md has the rules that must always hold, and AGENTS.md says where things are, for whoever changes the package.
