// Bytes that users have stored have to go on decoding to the same triangles. Nothing here calls the
// encoder, which is free to change. If one of these tests fails, mend the decoder and not the test.
import codec
import triangles { Group, Triangle, decode, decode_grouped }
import ./helpers/streams { packed }

// What the first encoder wrote for each sample shape: a name, the bytes in hex, and the triangles.
const stored: [u8] = embed "stored.txt"

test "streams from the first encoder decode as they always have" {
  var entry_count = 0
  for entry in stored.utf8_lossy().split_text("\n\n") {
    lines = copy entry.lines()[1..]
    hex = lines.filter(line => not line.has(',')).join("")
    bytes = codec.from_hex(hex) else panic("stored.txt has bad hex")
    decoded = decode(bytes)
    expect decoded.map(face => "{face[0]},{face[1]},{face[2]}").join(" ")
      == lines.filter(line => line.has(',')).join(" ")

    vertices_needed = Set.of(decoded.flat_map(face => face)).size
    expect decode_grouped(bytes).groups
      == [Group { number: 0, first: 0, triangle_count: decoded.size, vertices_needed }]
    entry_count += 1
  }

  expect entry_count == 12
}

test "a stream with every code, worked by hand from FORMAT.md" {
  forms: List<(Str, Triangle)> = [
    ("11111 0 0 0", [0, 1, 2]),
    ("0", [2, 1, 3]),
    ("0", [3, 1, 4]),
    ("10", [4, 1, 0]),
    ("110 0 0", [4, 0, 5]),
    ("1110 111", [4, 5, 3]),
    ("110 10", [3, 5, 2]),
    ("11110 1100 110", [0, 2, 5]),
    ("110 0 10 1010", [1, 0, 4]),
    ("1110 0 11 0000 11", [1, 4, 2]),
    ("11111 11 0000 01 0 10 1000", [3, 6, 4]),
    ("11111 0 11 0000 00 11 1111 10110000000000000000000000000000", [7, 7, 0]),
  ]

  // This is version 1, with nine vertices and twelve triangles.
  header = "10000000 1000 1001 1000 0011"
  bytes = packed((header + forms.map(form => form.0).join("")).replace(" ", ""))
  expect decode(bytes) == forms.map(form => form.1)
}

test "the stream with two groups that FORMAT.md works by hand" {
  decoded = decode_grouped([0x02, 0x41, 0x20, 0x08, 0x7c, 0x04, 0x01, 0x00])
  expect decoded.triangles == [[0, 1, 2], [2, 1, 3]]
  expect decoded.groups == [
    Group { number: 2, first: 0, triangle_count: 1, vertices_needed: 3 },
    Group { number: 7, first: 1, triangle_count: 1, vertices_needed: 4 },
  ]
}

test "a stream from the first encoder of groups decodes as it always has" {
  hex = "02415100f4f19322088226f906063effffff1f7833"
  decoded = decode_grouped(codec.from_hex(hex) else panic("the hex is bad"))
  expect decoded.triangles == [[0, 1, 2], [0, 1, 2], [2, 1, 0], [3, 3, 3], [0, 1, 2]]
  expect decoded.groups == [
    Group { number: 0, first: 0, triangle_count: 2, vertices_needed: 3 },
    Group { number: 5, first: 2, triangle_count: 2, vertices_needed: 4 },
    Group { number: 0xffff_ffff, first: 4, triangle_count: 1, vertices_needed: 4 },
  ]
}

test "the aligned streams in FORMAT.md hold what the unaligned ones do" {
  pairs: List<(List<u8>, List<u8>)> = [
    ([0x01, 0x51, 0x00], [0x03, 0x51, 0x00, 0x00]),
    ([0x01, 0x81, 0x41, 0x1f, 0x0e], [0x03, 0x81, 0x41, 0x1f, 0x0e, 0x00, 0x00, 0x00]),
    (
      [0x02, 0x41, 0x20, 0x08, 0x7c, 0x04, 0x01, 0x00],
      [0x04, 0x41, 0x20, 0x08, 0x7c, 0x04, 0x01, 0x00],
    ),
  ]

  for (unaligned, aligned) in pairs { expect decode_grouped(aligned) == decode_grouped(unaligned) }
}

// Each triangle has vertex 1 as its hub, and the last one comes round to vertex 0.
fn wheel(spokes: Size) -> List<Triangle> {
  var faces: List<Triangle> = [[0, 1, 2]]
  for tip in 3..=spokes { faces.push([u32(tip - 1), 1, u32(tip)]) }
  faces + [[u32(spokes), 1, 0]]
}

test "a wheel's hub has its fan with 65,537 vertices, and has lost it with one more" {
  new_tips = List.filled(8191, u8(0))
  smaller = [0x01, 0x18, 0x00, 0x10, 0x02, 0x00, 0xf4, 0x01] + new_tips
  larger = [0x01, 0x28, 0x00, 0x10, 0x06, 0x00, 0xf4, 0x01] + new_tips

  // The first two end with the vertex to the right, and the third with an offset.
  expect decode(smaller + [0x04]) == wheel(65_536)
  expect decode(larger + [0x08]) fails :bad_triangle(65_536)
  expect decode(larger + [0x98, 0x21]) == wheel(65_537)
}
