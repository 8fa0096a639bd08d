# triangles
Encodes a list of triangles in few bits, about two each on a broad, tidy surface, and decodes it as the bytes arrive. It reorders the triangles so that neighbors follow one another, and writes most of them as a recent edge plus a new or recent vertex. The surface needn't be closed or tidy, and its triangles can be kept together in groups.

Add it to a project with `stet add PATH_TO_THIS_FOLDER mesh/triangles`.

```stet
import mesh/triangles { Decoder, Triangle }

fn main() {
  names: List<Text> = ["spare", "north", "east", "south", "west"]
  faces: List<Triangle> = [[4, 3, 1], [2, 1, 3]]

  encoded = triangles.encode(faces, names.size)
  sent_names = encoded.renumbering.apply(names)  // Send these beside encoded.bytes.

  var decoder = Decoder.new(), arrived = List<Triangle>()
  for piece in encoded.bytes.chunks(2) {
    decoder.push(piece, edit arrived)
    for [a, b, c] in arrived { Console.print("{sent_names[a]} {sent_names[b]} {sent_names[c]}") }
    arrived.clear()
  }

  decoder.finish()  // This fails if the stream was cut short.
}
```

That prints `west south north` and `north south east`. A triangle may come back starting from another corner, but it faces the same way. demo/main.stet is a longer example, and FORMAT.md describes the bytes.

| Call | What it does |
|-|-|
| `encode(triangles, vertex_count)` | Returns the `bytes`, the `renumbering`, and a `triangle_order` for any data that you keep for each triangle. It fails if a vertex isn't below the count. |
| `renumbering.apply(items)` | Returns your vertex data in its new order. `apply_in_place(edit items)` does it without copying an item. |
| `renumbering.new_numbers`, `old_numbers` | The map itself, in each direction. Unused vertices come last, from `used_count` on. |
| `decode(bytes)` | Returns all the triangles of a whole stream, which can take 100 times its size. For a stranger's bytes, see [Memory](#memory). |
| `decoder.push(bytes, edit triangles)` | Appends every triangle that the bytes complete, which is at most eight for each byte. |
| `decoder.header()` | The stream's counts of vertices and triangles, once they've arrived. |
| `decoder.is_done()`, `finish()` | Whether the whole stream has arrived. `finish` fails if it hasn't. |

There's no checksum, so damaged bytes may decode to other triangles. If they come from a stranger, compare the header's `vertex_count` with your data before you index it, as the demo does. A mesh can have up to 2^32 - 1 vertices and about 1.4 billion triangles.

## Groups
To draw each material or region as one range, give every triangle a group number, which is any u32. Groups come back whole, in rising order of number. There's still one stream and one renumbering, so a vertex that groups share is stored once.

```stet
import mesh/triangles { Decoder, Group, Triangle }

fn main() {
  faces: List<Triangle> = [[1, 2, 3], [3, 2, 4], [3, 4, 5], [5, 4, 6]]
  (encoded, _table) = triangles.encode_grouped(faces, 8, [7, 2, 7, 2])

  var decoder = Decoder.new(), arrived = List<Triangle>(), rows = List<Group>()
  for piece in encoded.bytes.chunks(2) {
    decoder.push_grouped(piece, edit arrived, edit rows)
    for row in rows {
      range = arrived[row.first..row.first + row.triangle_count]
      Console.print("Group {row.number} is {range}, and needs {row.vertices_needed} vertices")
    }

    rows.clear()
  }

  decoder.finish()
}
```

That prints:
```
Group 2 is [[0, 1, 2], [3, 2, 4]], and needs 5 vertices
Group 7 is [[1, 0, 5], [0, 2, 3]], and needs 6 vertices
```

The bytes carry a table, with a row for each group that has triangles. A row is a `Group`, with its `number`, the position of its `first` decoded triangle, its `triangle_count`, and `vertices_needed`, which is how many vertices it and the earlier groups use.

| Call | What it does |
|-|-|
| `encode_grouped(triangles, vertex_count, group_numbers)` | Returns what `encode` does, and the table. Before any other failure, it fails with `WrongGroupCount` unless there's one number for each triangle. |
| `decode_grouped(bytes)` | Returns the `header`, the `triangles` and the table, as `groups`, of a whole stream. |
| `decoder.push_grouped(bytes, edit triangles, edit rows)` | Does what `push` does, and appends the row of every group that the bytes complete, even if it then fails. |
| `decoder.open_group()` | The `number`, `first` and `triangle_count` of a group that has started but isn't complete. Every triangle so far is in it or in a complete group. |
| `decoder.vertices_needed()` | How many vertices the triangles so far use. |

Every way to decode takes both kinds of stream. One from `encode` is a single group numbered 0, or none if it has no triangles. `decode` and `push` skip the rows and don't keep them for later, so if you want them, use `push_grouped` for every piece.

## Aligned streams
If your file or buffer holds each part as whole 32-bit words, pass `aligned: true` to `encode` or `encode_grouped`. The stream is then padded by up to three bytes, to the next multiple of four, so there's no true size to store beside it.

```stet
import mesh/triangles { Triangle }

fn main() {
  faces: List<Triangle> = [[1, 2, 3], [3, 2, 4], [3, 4, 5], [5, 4, 6]]
  encoded = triangles.encode(faces, 8, aligned: true)
  decoded = triangles.decode(encoded.bytes)
  Console.print("{decoded.size} triangles in {encoded.bytes.size} bytes")
}
```

That prints `4 triangles in 8 bytes`, where the unaligned stream takes 5. Every way to decode takes an aligned stream as it is, without being told, and gives the same mesh.

The padding is part of the stream, so don't trim it. Without it, the triangles all arrive, but `is_done` is false and the stream is refused as cut short. An unaligned stream that you fill out with zeros is refused too, and releases from before alignment can't read an aligned one.

## Size and speed
These are for each triangle, in meshes of two million, on one core of a shared server. To measure your own machine, build with `stet build bench/main.stet -o tmp/bench`, and run `tmp/bench 1000`.

| Mesh | Bits | Encode | Decode |
|-|-:|-:|-:|
| A grid | 1.5 | 70 ns | 10 ns |
| A torus, with its triangles and vertices shuffled | 1.6 | 220 ns | 12 ns |
| A grid with 3% of its triangles missing | 3.0 | 110 ns | 15 ns |
| Triangles that share nothing | 8.0 | 110 ns | 25 ns |
| A grid with half its triangles flipped | 13.2 | 230 ns | 25 ns |
| Vertices picked at random | 39.9 | 750 ns | 35 ns |
| A grid in groups of 16 by 16 squares | 2.2 | 75 ns | 10 ns |
| A grid dealt at random into 40 groups | 57.1 | 200 ns | 25 ns |
| A fan of one million, with a group for each triangle | 23.0 | 130 ns | 20 ns |

A group takes 12 to 72 bits of its own, and fewest when it's small and its number is close to the last. Triangles are only reordered within their group, so one whose triangles don't touch takes many bits.

A tidy grid that's at least 30 squares each way takes at most 2.5 bits, however long it is and however it's listed, even as one group. One of 70,000 by 30 takes 1.7 to 1.8, and one of 40,000 by 1,000 takes 1.5. A decoder only remembers the last 65,536 vertices, so the encoder cuts a surface with a longer rim into patches. That can double the time that encoding takes. Whether it's tidy or not, a mesh or a group is only cut if it has more vertices than that, and its uncut order would often outlast the decoder's memory.

Some tidy surfaces take more:
- **Narrow ones.** A long ribbon takes 1.9 to 2.7 bits if it's 16 squares wide, 2.3 to 3.8 if it's eight, and 3.1 to about 4 if it's four, depending on which triangle is listed first.
- **Small ones.** A grid of 20 by 20 squares takes up to 2.7, and one of 10 by 10 about 4.
- **Those with many holes,** as in the table.
- **Those with a vertex in tens of thousands of triangles.** A globe that's 70,000 squares around and 30 from pole to pole takes 2 to 2.5.
- **Those that have each triangle facing both ways,** which take 6 to 12.

Encoding takes linear time on any mesh.

## Memory
These are the bytes that encoding took for each triangle, beyond its input. Each is the highest peak of resident memory that was measured on Linux, in meshes of two to eight million triangles.

| Mesh | No groups | One group | Groups of 512 | Groups of 1 |
|-|-:|-:|-:|-:|
| A grid | 39 | 63 | 22 | 85 |
| A long grid, 30 squares across | 45 | 66 | 24 | 87 |
| A torus, with its triangles and vertices shuffled | 40 | 65 | 37 | 98 |
| Vertices picked at random | 49 | 73 | 39 | 101 |
| Triangles that share nothing | 55 | 99 | 44 | 112 |

So a grid of 2,000 by 2,000 squares takes about 290 MB, or 470 MB as one group. Add eight bytes for each vertex that no triangle uses. `apply_in_place` needs eight for each vertex while it runs.

**A whole decode can take about 100 bytes for each byte of the stream,** by `decode` or `decode_grouped`. A byte can hold eight triangles of 12 bytes each, and 10 MB of such bytes took 970 MB. A list doubles as it grows, so if what's reserved counts against you, or the host copies a list to grow it, allow 300 for each byte.

However long a stream is, and however many groups it has, a `Decoder` keeps about 256 KB, and room for the largest piece that it was given. The triangles that it appends are yours to keep or clear.

The package sets no limit on what it decodes. To set your own, push small pieces and look at the header after each, since a stream never yields more triangles than its header counts. Do so even if you already have all the bytes.

```stet
import mesh/triangles { Decoder, Header, Triangle }

const most_triangles = 1_000_000
const most_vertices = 3_000_000

data TooLarge { counts: Header, held_count: Size }

fn receive(bytes: [u8]) -> List<Triangle> {
  var decoder = Decoder.new(), faces = List<Triangle>()
  for piece in bytes.chunks(4096) {
    decoder.push(piece, edit faces)
    counts = decoder.header() else continue
    if counts.triangle_count > most_triangles or counts.vertex_count > most_vertices {
      fail TooLarge { counts, held_count: faces.size }
    }
  }

  decoder.finish()
  faces
}

fn main() {
  small: List<u8> = [0x01, 0x81, 0x41, 0x1f, 0x0e]
  var huge: List<u8> = [0x01, 0x4f, 0x46, 0x4b, 0x4c, 0xf0, 0x01, 0xb4, 0xc4, 0x04, 0x1f]
  huge.grow_by(10_000_000, 0)

  for bytes in [small, huge] {
    faces = receive(bytes) catch TooLarge { counts, held_count } {
      Console.print("Turned away {counts.triangle_count} triangles, after holding {held_count}")
      continue
    }

    Console.print("Took {faces.size} triangles")
  }
}
```

That prints `Took 4 triangles` and `Turned away 80000001 triangles, after holding 32681`, which is what the first piece had.

## What's proved
For any mesh, through `encode` or `encode_grouped`, aligned or not:
- **Every triangle comes back.** `decode` accepts the bytes, and returns each triangle exactly once, facing the same way, with its new numbers, at the place that `triangle_order` gives.
- **Each triangle is in the group that it was given,** and `decode_grouped` returns the sender's table. After `encode`, it's in group 0.
- **The renumbering is one-to-one,** and covers every vertex. The decoded triangles first use their vertices in the order 0, 1, 2…, `used_count` is how many they use, and the unused ones follow in their original order.
- **Each triangle takes the fewest bits that it could, given what was written before it.** Starting from another corner, or numbering its new vertices another way, would save none. Bits that describe groups aren't counted. Another order of the triangles may still give a smaller stream.
- **Alignment only pads.** An aligned stream's size is the least multiple of four that's no smaller than the unaligned one's. The sender gets the same renumbering, triangle order, table and failures, and the receiver the same counts, triangles and rows.
- Encoding never panics or hangs, and fails just when a vertex is past the count, there are too many triangles, or there isn't one group number for each. It says which, and names the first triangle with such a vertex.
- `apply` and `apply_in_place` put each item at its vertex's new number. They never panic or hang. They fail just when there are too few or too many items, and then change nothing.

For any bytes, however they're split:
- **Each triangle comes out once, as soon as its last bit arrives,** up to the header's count or the first damage. That's at most eight for each byte, and none has a vertex at or past the header's count.
- **Each group's row comes out once, with its last triangle,** if every piece goes to `push_grouped`. The rows and then the open group cover the triangles so far, in order, with no gap or overlap. The open group is the one whose row comes next.
- **No group is empty or runs past the header's count, and their numbers rise.** A row's `vertices_needed` is just how many vertices have been used by its end, so none of its triangles names a vertex at or past that. `vertices_needed()` is the same for all the triangles so far.
- **Only whole streams are accepted,** by `is_done`, `finish`, `decode` and `decode_grouped`, and every whole stream is. One that's cut short anywhere, even in its padding, is refused as truncated. A byte after a whole one is refused as more data.
- A whole stream has as many triangles as its header counts. If it was encoded without groups, it has one group numbered 0, or none if it has no triangles.
- `push` and `push_grouped` fail just when the bytes so far break the format's rules, and name that damage. Every later push or `finish` fails in the same way. A stream that only stops early doesn't fail a push, so call `finish`.
- `push`, `push_grouped`, `decode` and `decode_grouped` never panic or hang, and `finish` never panics. Until there's damage, at most 16 bytes wait for the next push.

### In your program
A program that says `must not panic` and `must terminate` can be released whichever of the package's calls it makes. Its first release proves what it needs of the package again, which takes about a minute, and saves some proofs in its proofs/found/ for you to commit. `stet add` counts the package's unproved guards and loops before it looks at the claims, so that count doesn't stop a release.

### Where the proofs stop
- A decoder only finds damage that breaks the format's rules. A stream with a flipped bit, or whose end was replaced by zeros, may be accepted as a whole stream of other triangles.
- What bytes mean is defined by src/format.stet, src/surface.stet and src/stream.stet, which restate FORMAT.md and take only types from the real code. So a slip that the encoder and the decoder share fails a proof, at any size of mesh. That those three files agree with FORMAT.md is only tested.
- `apply` and `apply_in_place` are proved for lists of Int. Other types go through the same code, and where their items end up is only tested. Your own `must not panic` and `must terminate` cover your types.
- No proof covers running out of memory.

The claims are in triangles.stet, src/decoder.stet, src/renumbering.stet and src/stream.stet, and those about several calls are in proofs/promises.stet. `stet prove --list-claims` lists them.

## What's only tested
- That the format is the one in FORMAT.md. A slow reader that shares no code checks it on generated and damaged streams, and on meshes and random forms that go past 65,536 vertices, where fans are lost.
- That stored bytes go on decoding to the same triangles, even if the code and its definition are changed together. tests/stored.tests has a stream of each of twelve shapes, one with every code, two at the limit of the fans, two with groups, and three that are aligned.
- That the order keeps the stream small, and that encoding takes linear time. Thirteen shapes of two million triangles go through an optimized build, and so do the three grouped meshes above and two aligned ones. The limit of 2.5 bits is tested on grids, tubes, tori and globes that are drawn at random, up to 100,000 squares long. The times and the memory above are only measured.
- That the examples here run and print what this page says, and that a program with both `must` lines can be released. test/importer.sh makes every call in one, and slow/publish.sh checks that the claims can be published.
