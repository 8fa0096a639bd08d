// The table of groups, and when each of its rows arrives.
import triangles {
  Decoder, Group, GroupLabel, Header, Triangle, decode, decode_grouped, encode, encode_grouped,
}
import ./helpers/checks { tuples }
import ./helpers/meshes { strip }

test "a stream without groups is one group" {
  bytes = encode(strip, 8).bytes
  expect bytes == [0x01, 0x81, 0x41, 0x1f, 0x0e]

  decoded = decode_grouped(bytes)
  expect tuples(decoded.groups) == [(0, 0, 4, 6)]
  expect decoded.header == Header { vertex_count: 8, triangle_count: 4 }
  expect decoded.triangles == decode(bytes)
}

test "the one group is open from the header until its last triangle" {
  var decoder = Decoder.new(), faces = List<Triangle>(), rows = List<Group>()
  decoder.push_grouped([0x01, 0x81], edit faces, edit rows)
  expect decoder.open_group() is none and decoder.vertices_needed() == 0
  decoder.push_grouped([0x41, 0x1f], edit faces, edit rows)
  expect decoder.open_group() == GroupLabel { number: 0, first: 0, triangle_count: 4 }
  expect faces.size == 1 and decoder.vertices_needed() == 3 and rows.is_empty()

  // The row comes even though there's a byte too many.
  expect decoder.push_grouped([0x0e, 0], edit faces, edit rows) fails :trailing_data
  expect tuples(rows) == [(0, 0, 4, 6)]
  expect decoder.open_group() is none and decoder.vertices_needed() == 6
}

test "groups come back whole, in rising order, and share their vertices" {
  (encoded, rows) = encode_grouped(strip, 8, [7, 2, 7, 2])
  expect tuples(rows) == [(2, 0, 2, 5), (7, 2, 2, 6)]
  expect decode_grouped(encoded.bytes).groups == rows
  expect encoded.triangle_order[..2].sorted() == [1, 3]

  numbers = encoded.renumbering.new_numbers
  expect (numbers[1], numbers[0], numbers[7]) == (5, 6, 7)
}

test "duplicates stay in their own groups, up to the highest number" {
  faces: List<Triangle> = [[0, 1, 2], [0, 1, 2], [2, 1, 0], [3, 3, 3], [0, 1, 2]]
  (encoded, rows) = encode_grouped(faces, 4, [4_294_967_295, 0, 5, 5, 0])
  expect tuples(rows) == [(0, 0, 2, 3), (5, 2, 2, 4), (4_294_967_295, 4, 1, 4)]
  expect decode_grouped(encoded.bytes).groups == rows
}

test "a recent edge carries on into the next group" {
  (encoded, rows) = encode_grouped([[0, 1, 2], [2, 1, 3]], 4, [0, 1])
  expect tuples(rows) == [(0, 0, 1, 3), (1, 1, 1, 4)]

  // After the counts come twelve zeros for a label, 11111 0 0 0, twelve more, and the form 0.
  expect encoded.bytes == [2, 0b0100_0001, 0b00_10_0000, 0, 0b0_11111_00, 0, 0]
}

test "each row comes with the byte that completes its group" {
  (encoded, sent) = encode_grouped(strip, 8, [7, 2, 7, 2])
  var decoder = Decoder.new(), faces = List<Triangle>(), rows = List<Group>(), counts = List<Int>()
  for byte in encoded.bytes {
    decoder.push_grouped([byte], edit faces, edit rows)
    expect rows == sent[..faces.size / 2]
    expect decoder.vertices_needed() == [0, 3, 5, 6, 6][faces.size]
    if faces.size == 1 {
      expect decoder.open_group() == GroupLabel { number: 2, first: 0, triangle_count: 2 }
    }

    counts.push_unique(faces.size)
  }

  expect counts == [0, 1, 2, 3, 4] and decoder.is_done()
}

test "a row that was completed by a plain push isn't kept for later" {
  (encoded, sent) = encode_grouped(strip, 8, [7, 2, 7, 2])
  last = encoded.bytes.size - 1
  var decoder = Decoder.new(), faces = List<Triangle>(), rows = List<Group>()
  decoder.push(encoded.bytes[..last], edit faces)
  decoder.push_grouped(encoded.bytes[last..], edit faces, edit rows)
  expect rows == sent[1..] and faces == decode(encoded.bytes)
}
