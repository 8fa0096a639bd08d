// Streams that break the format's rules. Those that only stop early are in cut.tests.
import triangles { Decoder, Header, Triangle, decode, decode_grouped, encode }
import ../samples/receiver { Call, decode_pieces, push_pieces, split }
import ../samples/shapes { Shape }
import ./helpers/meshes { strip }

test "damage is named" {
  expect decode_pieces([[0]]) fails :unknown_version(0)
  expect decode_pieces([[5]]) fails :unknown_version(5)

  // These are the square with only three vertices, with its padding set, and with a byte too many.
  expect decode_pieces([[1, 0b00_11_0000, 0b1111_1000, 0b000_0_000_1]]) fails :bad_triangle(1)
  expect decode_pieces([[1, 0b0100_0001, 0b11_10_0000, 0b1_0_000_111]]) fails :trailing_data
  expect decode_pieces([[1, 0b0100_0001, 0b11_10_0000, 0b0_0_000_111], [0]]) fails :trailing_data
}

test "each kind of damage has its own words, whole or in pieces" {
  cases: List<(List<u8>, Str)> = [
    ([0x05], "the stream's version is 5, and not 1, 2, 3 or 4"),
    ([0x01, 0x30, 0xf8, 0x01], "triangle 1 refers to an edge or a vertex that isn't there"),
    ([0x01, 0x81, 0x41, 0x1f, 0x0e, 0x00], "there's more data after the last triangle"),
    (
      [0x02, 0x30, 0x04, 0x40],
      "the group at triangle 0 has too high a number or too many triangles",
    ),
  ]

  (piece_size, call) = (each(1..=6), each(Call.all))
  for (bytes, words) in cases {
    expect decode(bytes) fails problem and "{problem}" == words
    expect decode_grouped(bytes) fails problem and "{problem}" == words
    expect push_pieces(split(bytes, piece_size), call) fails problem and "{problem}" == words
  }
}

test "damage keeps the triangles before it, and stops the decoder for good" {
  var decoder = Decoder.new(), triangles = List<Triangle>()
  expect decoder.push([1, 0b00_11_0000, 0b1111_1000, 1], edit triangles) fails :bad_triangle(1)
  expect decoder.push([0], edit triangles) fails :bad_triangle(1)
  expect decoder.finish() fails :bad_triangle(1)
  expect triangles == [[0, 1, 2]] and not decoder.is_done()
  expect decoder.header() == Header { vertex_count: 3, triangle_count: 2 }
}

test "a word of zeros after an aligned stream is refused, and the triangles are kept" {
  bytes = encode(strip, 8, aligned: true).bytes + [0, 0, 0, 0]
  expect decode(bytes) fails :trailing_data

  var decoder = Decoder.new(), faces = List<Triangle>()
  for piece in bytes.chunks(each(1..=12)) {
    decoder.push(piece, edit faces) catch :trailing_data {}
  }

  expect decoder.finish() fails :trailing_data
  expect faces.size == 4 and faces == decode(encode(strip, 8).bytes)
}

test "a stream with any one bit flipped is refused, or names only vertices that it has" {
  mesh = Shape.holes.mesh(6)
  bytes = encode(mesh.triangles + [[0, 20, 40], [7, 7, 30]], mesh.vertex_count).bytes
  for bit in 0..8 * bytes.size {
    var damaged = copy bytes, decoder = Decoder.new(), faces = List<Triangle>()
    damaged[bit / 8] ^= u8(1) << (bit % 8)
    decoder.push(damaged, edit faces) catch _ { continue }
    header = decoder.header() else panic("the stream is longer than any header")
    expect faces.size <= header.triangle_count
    expect faces.all(face => face.all(vertex => vertex < header.vertex_count))
  }
}
