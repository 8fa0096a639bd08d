// Streams that are cut short. The tests in model.tests meet them too, after each piece.
import triangles {
  Damaged, Decoder, Group, Triangle, decode, decode_grouped, encode, encode_grouped,
}
import ../samples/receiver { decode_pieces, push_pieces, split }
import ../samples/shapes { Mesh, Shape }
import ../src/encoder { write_stream }
import ./helpers/meshes { DrawnGroups, assorted, in_runs, scraps, strip, wheel }

fn is_cut_short(problem: Damaged) -> Bool {
  problem is :truncated and "{problem}" == "the stream is cut short, or has lost its padding"
}

// Expects the bytes to be refused, whole and in pieces, and returns the triangles that came.
fn yielded_before_cut(bytes: [u8], piece_size: Int) -> List<Triangle> {
  expect decode(bytes) fails problem and is_cut_short(problem)

  received = push_pieces(split(bytes, piece_size))
  expect received.decoder.finish() fails problem and is_cut_short(problem)
  received.triangles
}

// Pushes a byte at a time, in each way. This takes linear time, so it suits a long stream too.
fn expect_whole_only_at_end(bytes: [u8]) {
  var plain = Decoder.new(), grouped = Decoder.new(), faces = List<Triangle>(), rows = List<Group>()
  for byte in bytes {
    expect not plain.is_done() and not grouped.is_done()
    expect plain.finish() fails :truncated
    expect grouped.finish() fails :truncated
    plain.push([byte], edit faces)
    grouped.push_grouped([byte], edit faces, edit rows)
  }

  expect plain.is_done() and grouped.is_done()
}

fn expect_every_cut_refused(bytes: [u8]) {
  expect_whole_only_at_end(bytes)
  whole = decode(bytes)
  for size in 0..bytes.size {
    arrived = yielded_before_cut(bytes[..size], 3)
    expect arrived == whole[..arrived.size]
    expect decode_grouped(bytes[..size]) fails problem and is_cut_short(problem)
  }
}

// Returns the mesh's stream without groups, and its stream with them.
fn both_streams(
  faces: [Triangle],
  vertex_count: Int,
  numbers: [u32],
  aligned: Bool,
) -> List<List<u8>> {
  grouped = encode_grouped(faces, vertex_count, numbers, aligned).0
  [encode(faces, vertex_count, aligned).bytes, grouped.bytes]
}

test "a stream gets a true message, whether it has lost triangles or only padding" {
  size = each(1..=5)
  expect yielded_before_cut([0x03, 0x81, 0x41, 0x1f, 0x0e], size)
    == [[0, 1, 2], [2, 1, 3], [2, 3, 4], [4, 3, 5]]
  expect yielded_before_cut([0x01, 0x81, 0x41, 0x1f], size) == [[0, 1, 2]]
  expect yielded_before_cut([0x03, 0x51, 0x00], size).is_empty()
}

test "any stream is refused with that message, wherever it's cut" (
  drawn: DrawnGroups<7>,
  aligned: Bool,
  has_spare_vertex: Bool,
) {
  vertex_count = if has_spare_vertex { 8 } else { 7 }
  for bytes in both_streams(drawn.faces(), vertex_count, drawn.numbers(), aligned) {
    expect_every_cut_refused(bytes)
  }
}

test "the fixed meshes' streams are refused wherever they're cut" {
  expect_every_cut_refused(write_stream(assorted, 13).0)
  for bytes in both_streams(strip, 8, [7, 2, 7, 2], each(false, true)) {
    expect_every_cut_refused(bytes)
  }
}

test "each sample shape's stream is refused wherever it's cut" {
  mesh = each(Shape.all).mesh(each(1, 2, 3, 6, 9))
  numbers = in_runs(mesh.triangles.size)
  for bytes in both_streams(mesh.triangles, mesh.vertex_count, numbers, each(false, true)) {
    expect_every_cut_refused(bytes)
  }
}

test "a long stream isn't whole until its last byte" {
  wheels =
    [65_536, 65_537].map(spokes => Mesh { triangles: wheel(spokes), vertex_count: spokes + 1 })
  for mesh in wheels + [Shape.holes.mesh(270), scraps(1), scraps(2), scraps(3)] {
    expect_whole_only_at_end(encode(mesh.triangles, mesh.vertex_count).bytes)
  }
}

test "an aligned stream is only whole with all of its padding" {
  trimmed: List<u8> = [3, 0x81, 0x41, 0x1f, 0x0e]
  var decoder = Decoder.new(), triangles = List<Triangle>()
  decoder.push(trimmed, edit triangles)
  expect triangles.size == 4
  for _ in 0..3 {
    expect not decoder.is_done()
    expect decoder.finish() fails :truncated
    decoder.push([0], edit triangles)
  }

  expect decoder.is_done() and triangles.size == 4
  expect decoder.push([0], edit triangles) fails :trailing_data

  // Padding that isn't zero is damage at once, and isn't taken for a stream that's cut short.
  expect decode_pieces([trimmed, [1]]) fails :trailing_data
}
