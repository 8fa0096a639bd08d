import ../samples/receiver { Call, decode_pieces, push_pieces, split }
import ../tests/helpers/meshes { assorted }
import ./encoder { write_stream }

test "a square, worked by hand" {
  // After the version come 1000 0010 for four vertices, 0000 01 for two triangles, 11111 0 0 0 for
  // the first of them, 0 for the second, and one bit of padding.
  bytes: List<u8> = [1, 0b0100_0001, 0b11_10_0000, 0b0_0_000_111]
  expect write_stream([[0, 1, 2], [2, 1, 3]], 4).0 == bytes
  expect decode_pieces([bytes]).triangles == [[0, 1, 2], [2, 1, 3]]
}

test "pieces of any size give the same triangles" {
  bytes = write_stream(assorted, 13).0
  pieces = [bytes[..0]] + split(bytes, each(1..=bytes.size)) + [bytes[..0]]
  expect decode_pieces(pieces).triangles == assorted
}

test "the counts are known as soon as the header is there" {
  bytes = write_stream(assorted, 1000).0
  var decoder = Decoder.new(), triangles = List<Triangle>()
  decoder.push(bytes[..3], edit triangles)
  expect decoder.header() is none
  decoder.push(bytes[3..4], edit triangles)
  expect decoder.header() == Header { vertex_count: 1000, triangle_count: assorted.size }
  expect not decoder.is_done()
  decoder.push(bytes[4..], edit triangles)
  expect decoder.is_done() and decoder.reader.unread.size <= 1
}

test "the largest counts are read, and nothing is allocated by them" {
  largest = Header { vertex_count: 0xffff_ffff, triangle_count: 0xffff_ffff }
  var decoder = Decoder.new(), triangles = List<Triangle>()
  decoder.push([1] + List.filled(9, u8(0xff)) + [0b000_11111], edit triangles)
  expect decoder.header() == largest and triangles == [[0, 1, 2]]
  expect decoder.finish() fails :truncated
}

test "a new decoder takes an empty piece, and goes on as usual" {
  var decoder = push_pieces([[]], each(Call.all)).decoder, triangles = List<Triangle>()
  expect decoder.header() is none and decoder.open_group() is none
  expect decoder.vertices_needed() == 0 and not decoder.is_done()

  decoder.push([0x01, 0x81, 0x41, 0x1f, 0x0e], edit triangles)
  expect triangles == [[0, 1, 2], [2, 1, 3], [2, 3, 4], [4, 3, 5]] and decoder.is_done()
}

test "a copy of a decoder goes its own way" {
  var original = Decoder.new(), first = List<Triangle>()
  original.push([0x01, 0x81, 0x41, 0x1f], edit first)
  expect first == [[0, 1, 2]]

  var other = copy original, from_original = List<Triangle>(), from_other = List<Triangle>()
  original.push([0x07], edit from_original)
  other.push([0x0e], edit from_other)
  expect from_original == [[0, 2, 3], [3, 2, 4], [4, 2, 5]] and original.is_done()
  expect from_other == [[2, 1, 3], [2, 3, 4], [4, 3, 5]] and other.is_done()
}
