// Ways to look at what came back, which several tests share.
import triangles { Encoded, Group, Triangle, decode }

// Returns each row's number, first position, count of triangles and vertices needed.
pub fn tuples(rows: [Group]) -> List<(Int, Int, Int, Int)> {
  rows.map(row => (Int(row.number), row.first, row.triangle_count, row.vertices_needed))
}

// Expects each triangle back once, facing the same way, with its vertices numbered by first use.
pub fn expect_triangles_back(faces: [Triangle], vertex_count: Int, encoded: Encoded) {
  decoded = decode(encoded.bytes)

  // Each vertex's data is its original number.
  vertices = List.filled_by(vertex_count, vertex => u32(vertex))
  moved = encoded.renumbering.apply(vertices)
  expect moved.sorted() == vertices

  sent = faces.map(face => least_rotation(face[0], face[1], face[2]))
  received = decoded.map(face => least_rotation(moved[face[0]], moved[face[1]], moved[face[2]]))
  expect received.sorted() == sent.sorted()
  expect received == encoded.triangle_order.map(at => sent[at])

  var used_count = 0
  for face in decoded {
    for vertex in face {
      expect vertex <= used_count
      if vertex == used_count { used_count += 1 }
    }
  }

  expect used_count == encoded.renumbering.used_count
}

// Returns the least of a triangle's rotations, which is the same just for triangles that are.
fn least_rotation(a: u32, b: u32, c: u32) -> (u32, u32, u32) {
  min((a, b, c), min((b, c, a), (c, a, b)))
}
