// Alignment pads a stream, and changes nothing else.
import triangles { Encoded, Triangle, Unencodable, decode, decode_grouped, encode, encode_grouped }
import ../samples/receiver { decode_pieces, split }
import ../samples/shapes { Shape }
import ./helpers/checks { tuples }
import ./helpers/meshes { DrawnGroups, in_runs, strip }

fn expect_only_padded(aligned: Encoded, unaligned: Encoded) {
  expect aligned.bytes.size % 4 == 0 and 0 <= aligned.bytes.size - unaligned.bytes.size <= 3
  expect aligned.renumbering == unaligned.renumbering
  expect aligned.triangle_order == unaligned.triangle_order

  expected = decode_grouped(unaligned.bytes)
  expect decode(aligned.bytes) == expected.triangles and decode_grouped(aligned.bytes) == expected
  for piece_size in 1..=5 {
    received = decode_pieces(split(aligned.bytes, piece_size), :push_grouped)
    expect received.triangles == expected.triangles and received.rows == expected.groups
    expect received.decoder.header() == expected.header
    expect received.decoder.is_done() and received.done_after == aligned.bytes.size
  }

  for count in 1..=4 {
    zeros = List.filled(count, u8(0))
    expect decode(aligned.bytes + zeros) fails :trailing_data
    expect decode(unaligned.bytes + zeros) fails :trailing_data
  }
}

fn expect_same_mesh(faces: [Triangle], vertex_count: Int, numbers: [u32]) {
  expect_only_padded(encode(faces, vertex_count, aligned: true), encode(faces, vertex_count))

  (aligned, aligned_rows) = encode_grouped(faces, vertex_count, numbers, aligned: true)
  (unaligned, rows) = encode_grouped(faces, vertex_count, numbers)
  expect_only_padded(aligned, unaligned)
  expect aligned_rows == rows
}

test "a strip of five bytes takes eight, and is the same strip" {
  (aligned, unaligned) = (encode(strip, 8, aligned: true), encode(strip, 8))
  expect unaligned.bytes == [0x01, 0x81, 0x41, 0x1f, 0x0e]
  expect aligned.bytes == [0x03, 0x81, 0x41, 0x1f, 0x0e, 0, 0, 0]
  expect tuples(decode_grouped(aligned.bytes).groups) == [(0, 0, 4, 6)]
  expect aligned.renumbering.new_numbers == [6, 0, 1, 2, 3, 4, 5, 7]
  expect_only_padded(aligned, unaligned)
}

test "the strip in two groups takes sixteen bytes, which can come in any pieces" {
  aligned = encode_grouped(strip, 8, [7, 2, 7, 2], aligned: true).0.bytes
  unaligned = encode_grouped(strip, 8, [7, 2, 7, 2]).0.bytes
  expect (unaligned.size, aligned.size) == (14, 16)

  received = decode_pieces(split(aligned, each(16, 1, 4)), :push_grouped)
  expect received.triangles == decode(unaligned) and received.done_after == 16
  expect tuples(received.rows) == [(2, 0, 2, 5), (7, 2, 2, 6)]
}

test "seven bytes take eight, and so do eight" {
  square: List<Triangle> = [[0, 1, 2], [2, 1, 3]]
  (aligned, rows) = encode_grouped(square, 4, [0, 1], aligned: true)
  expect (encode_grouped(square, 4, [0, 1]).0.bytes.size, aligned.bytes.size) == (7, 8)
  expect tuples(rows) == [(0, 0, 1, 3), (1, 1, 1, 4)]
  expect decode_grouped(aligned.bytes).groups == rows

  expect encode_grouped(square, 4, [2, 7]).0.bytes.size == 8
  expect encode_grouped(square, 4, [2, 7], aligned: true).0.bytes
    == [0x04, 0x41, 0x20, 0x08, 0x7c, 0x04, 0x01, 0x00]
}

test "alignment only pads any mesh's stream" (drawn: DrawnGroups<7>) {
  expect_same_mesh(drawn.faces(), 8, drawn.numbers())
}

test "alignment only pads each sample shape's stream" {
  mesh = each(Shape.all).mesh(each(1, 2, 3, 6))
  numbers = in_runs(mesh.triangles.size)
  expect_same_mesh(mesh.triangles, mesh.vertex_count, numbers)
}

fn encode_strip(encoder: fn([Triangle], triangles.VertexCount) -> Encoded fails Unencodable) {
  expect encoder(strip, 8).bytes.size == 5
}

test "a program can pass `encode` as a function of two arguments" { encode_strip(encode) }
