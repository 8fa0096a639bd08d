// Every triangle comes back, in its group and with its vertices' data.
import triangles { Header, Triangle, decode, decode_grouped, encode, encode_grouped }
import ../samples/shapes { Shape }
import ./helpers/checks { expect_triangles_back }
import ./helpers/meshes { Below, Drawn, DrawnGroups }

fn expect_round_trip(faces: [Triangle], vertex_count: Int) {
  expect_triangles_back(faces, vertex_count, encode(faces, vertex_count))
}

fn expect_groups_back(faces: [Triangle], vertex_count: Int, numbers: [u32]) {
  (encoded, rows) = encode_grouped(faces, vertex_count, numbers)
  expect_triangles_back(faces, vertex_count, encoded)

  decoded = decode_grouped(encoded.bytes)
  expect decoded.header == Header { vertex_count, triangle_count: faces.size }
  expect decoded.triangles == decode(encoded.bytes) and decoded.groups == rows
  expect rows.map(row => row.number) == Set.of(numbers).keys().sorted()

  var end = 0, used = Set<u32>()
  for row in rows {
    expect row.first == end
    end += row.triangle_count
    for at in row.first..end {
      source = encoded.triangle_order[at]
      expect numbers[source] == row.number
      expect decoded.triangles[at].all(vertex => vertex < row.vertices_needed)
      used.extend(faces[source])
    }

    expect row.vertices_needed == used.size
  }

  expect end == faces.size
}

test "a tangle of a few vertices comes back" (drawn: Drawn<5>) {
  expect_round_trip(drawn.faces(), 6)
}

test "scattered triangles come back" (drawn: Drawn<40>) { expect_round_trip(drawn.faces(), 40) }

test "every sample shape comes back" {
  mesh = each(Shape.all).mesh(each(0, 1, 2, 3, 16))
  expect_round_trip(mesh.triangles, mesh.vertex_count)
}

test "triangles come back in their groups, whatever the numbers" (
  drawn: DrawnGroups<5>,
  far_corners: List<Below<40>>,
  numbers: [u32; 5],
) {
  var faces = drawn.faces()
  for at, corner in far_corners.first_items(faces.size) { faces[at][0] = corner }
  expect_groups_back(faces, 40, drawn.numbers().map(choice => numbers[choice]))
}

test "every sample shape comes back in its groups" {
  mesh = each(Shape.all).mesh(each(0, 1, 12))
  (run, group_count) = each((1, 1), (1, 3), (50, 4), (1, 1000))
  numbers = List.filled_by(mesh.triangles.size, at => u32(at / run % group_count) *% 0x9e37_79b9)
  expect_groups_back(mesh.triangles, mesh.vertex_count, numbers)
}

test "a triangle with one vertex at every corner uses just that vertex" {
  encoded = encode([[2, 2, 2]], 4)
  expect encoded.bytes == [0x01, 0x41, 0xd0, 0x17, 0x04] and encoded.renumbering.used_count == 1
  expect decode(encoded.bytes) == [[0, 0, 0]]

  var items: List<Text> = ["a", "b", "c", "d"], too_few: List<Text> = ["a", "b", "c"]
  encoded.renumbering.apply_in_place(edit items)
  expect items == ["c", "a", "b", "d"]
  expect encoded.renumbering.apply_in_place(edit too_few) fails problem
    and "{problem}" == "expected an item for each of 4 vertices, but got 3"
  expect too_few == ["a", "b", "c"]
}
