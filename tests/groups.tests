// Groups, as a user sees them.
import triangles { Decoder, Group, GroupLabel, Header, Triangle, decode, decode_grouped, encode }

const strip: List<Triangle> = [[1, 2, 3], [3, 2, 4], [3, 4, 5], [5, 4, 6]]

fn tuples(rows: [Group]) -> List<(Int, Int, Int, Int)> {
  rows.map(row => (Int(row.number), row.first, row.triangle_count, row.vertices_needed))
}

test "a stream without groups has the bytes that it always had, and is one group" {
  bytes = encode(strip, 8).bytes
  expect bytes == [0x01, 0x81, 0x41, 0x1f, 0x0e]

  decoded = decode_grouped(bytes)
  expect tuples(decoded.groups) == [(0, 0, 4, 6)]
  expect decoded.header == Header { vertex_count: 8, triangle_count: 4 }
  expect decoded.triangles == decode(bytes)
}

test "a stream without groups or triangles has no rows" {
  var decoder = Decoder.new(), faces = List<Triangle>(), rows = List<Group>()
  decoder.push_grouped(encode([], 5).bytes, edit faces, edit rows)
  expect decoder.is_done() and rows.is_empty() and decoder.open_group() is none
}

test "the one group is open from the header until its last triangle" {
  var decoder = Decoder.new(), faces = List<Triangle>(), rows = List<Group>()
  decoder.push_grouped([0x01, 0x81], edit faces, edit rows)
  expect decoder.open_group() is none and decoder.vertices_needed() == 0
  decoder.push_grouped([0x41, 0x1f], edit faces, edit rows)
  expect decoder.open_group() == GroupLabel { number: 0, first: 0, triangle_count: 4 }
  expect faces.size == 1 and decoder.vertices_needed() == 3 and rows.is_empty()

  // The row comes even though there's a byte too many.
  expect decoder.push_grouped([0x0e, 0], edit faces, edit rows) fails :trailing_data
  expect tuples(rows) == [(0, 0, 4, 6)]
  expect decoder.open_group() is none and decoder.vertices_needed() == 6
}
