// Meshes with no triangles.
import triangles { Decoder, Group, Header, Triangle, decode_grouped, encode, encode_grouped }

test "a stream without groups or triangles has no rows" {
  var decoder = Decoder.new(), faces = List<Triangle>(), rows = List<Group>()
  decoder.push_grouped(encode([], 5).bytes, edit faces, edit rows)
  expect decoder.is_done() and rows.is_empty() and decoder.open_group() is none
}

test "no triangles have no groups" {
  (encoded, rows) = encode_grouped([], 5, [])
  decoded = decode_grouped(encoded.bytes)
  expect rows.is_empty() and decoded.groups.is_empty() and decoded.triangles.is_empty()
  expect decoded.header == Header { vertex_count: 5, triangle_count: 0 }
}

test "no triangles take four bytes, with groups or without" {
  (aligned, size) = each((false, 3), (true, 4))
  for bytes in [encode([], 5, aligned).bytes, encode_grouped([], 5, [], aligned).0.bytes] {
    decoded = decode_grouped(bytes)
    expect bytes.size == size and decoded.triangles.is_empty() and decoded.groups.is_empty()
    expect decoded.header == Header { vertex_count: 5, triangle_count: 0 }
  }
}

test "a mesh with no vertices either is a whole stream" {
  (plain, grouped) = (encode([], 0).bytes, encode_grouped([], 0, [], aligned: true).0.bytes)
  expect plain == [0x01, 0x00, 0x00] and grouped == [0x04, 0x00, 0x00, 0x00]
  for bytes in [plain, grouped] {
    decoded = decode_grouped(bytes)
    expect decoded.header == Header { vertex_count: 0, triangle_count: 0 }
    expect decoded.triangles.is_empty() and decoded.groups.is_empty()
  }
}
