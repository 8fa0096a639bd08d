// The package's promises, as a user sees them.
import triangles {
  Decoder, Encoded, Header, Triangle, decode, decode_grouped, encode, encode_grouped,
}
import ../samples/shapes { Shape }
import ./helpers/checks { expect_triangles_back }
import ./helpers/meshes { Below, Drawn, DrawnGroups, wheel }

fn expect_round_trip(faces: [Triangle], vertex_count: Int) {
  expect_triangles_back(faces, vertex_count, encode(faces, vertex_count))
}

fn expect_groups_back(faces: [Triangle], vertex_count: Int, numbers: [u32]) {
  (encoded, rows) = encode_grouped(faces, vertex_count, numbers)
  expect_triangles_back(faces, vertex_count, encoded)

  decoded = decode_grouped(encoded.bytes)
  expect decoded.header == Header { vertex_count, triangle_count: faces.size }
  expect decoded.triangles == decode(encoded.bytes) and decoded.groups == rows
  expect rows.map(row => row.number) == Set.of(numbers).keys().sorted()

  var end = 0, used = Set<u32>()
  for row in rows {
    expect row.first == end
    end += row.triangle_count
    for at in row.first..end {
      source = encoded.triangle_order[at]
      expect numbers[source] == row.number
      expect decoded.triangles[at].all(vertex => vertex < row.vertices_needed)
      used.extend(faces[source])
    }

    expect row.vertices_needed == used.size
  }

  expect end == faces.size
}

test "a tangle of a few vertices comes back" (drawn: Drawn<5>) {
  expect_round_trip(drawn.faces(), 6)
}

test "scattered triangles come back" (drawn: Drawn<40>) { expect_round_trip(drawn.faces(), 40) }

test "every sample shape comes back" {
  mesh = each(Shape.all).mesh(each(0, 1, 2, 3, 16))
  expect_round_trip(mesh.triangles, mesh.vertex_count)
}

test "triangles come back in their groups, whatever the numbers" (
  drawn: DrawnGroups<5>,
  far_corners: List<Below<40>>,
  numbers: [u32; 5],
) {
  var faces = drawn.faces()
  for at, corner in far_corners.first_items(faces.size) { faces[at][0] = corner }
  expect_groups_back(faces, 40, drawn.numbers().map(choice => numbers[choice]))
}

test "every sample shape comes back in its groups" {
  mesh = each(Shape.all).mesh(each(0, 1, 12))
  (run, group_count) = each((1, 1), (1, 3), (50, 4), (1, 1000))
  numbers = List.filled_by(mesh.triangles.size, at => u32(at / run % group_count) *% 0x9e37_79b9)
  expect_groups_back(mesh.triangles, mesh.vertex_count, numbers)
}

test "a surface takes few bits, in whatever order it's listed" {
  (shape, most_bits) =
    each((Shape.grid, 1.9), (:terrain, 1.9), (:torus, 2.0), (:shuffled, 2.0), (:holes, 3.1))
  mesh = shape.mesh(40)
  bits = 8 * encode(mesh.triangles, mesh.vertex_count).bytes.size
  expect F64(bits) / F64(mesh.triangles.size) <= most_bits
}

test "a triangle with two new vertices is as short, whichever corner it's listed from" {
  faces = wheel(1000) + [each([2, 1001, 1002], [1001, 1002, 2], [1002, 2, 1001])]

  // The header takes 36 bits, and the wheel 1008. The last triangle takes 17 if it starts at vertex
  // 2, which is close to where the wheel ended, and 25 if that follows a new vertex.
  expect encode(faces, 1003).bytes.size == (36 + 1008 + 17).ceil_div(8)
  expect_round_trip(faces, 1003)
}

test "a vertex past the count is refused" {
  expect encode(
    [[0, 1, 2], each([3, 1, 0], [0, 3, 1], [0, 1, 3]), [9, 9, 9]],
    3,
  ) fails :unknown_vertex(1)
  expect encode([[0, 0, 0]], 0) fails :unknown_vertex(0)
}

test "a stream with any one bit flipped is refused, or names only vertices that it has" {
  mesh = Shape.holes.mesh(6)
  bytes = encode(mesh.triangles + [[0, 20, 40], [7, 7, 30]], mesh.vertex_count).bytes
  for bit in 0..8 * bytes.size {
    var damaged = copy bytes, decoder = Decoder.new(), faces = List<Triangle>()
    damaged[bit / 8] ^= u8(1) << (bit % 8)
    decoder.push(damaged, edit faces) catch _ { continue }
    header = decoder.header() else panic("the stream is longer than any header")
    expect faces.size <= header.triangle_count
    expect faces.all(face => face.all(vertex => vertex < header.vertex_count))
  }
}
