// Meshes that can't be encoded.
import triangles { Triangle, Unencodable, WrongGroupCount, encode, encode_grouped }

test "a vertex past the count is refused" {
  expect encode(
    [[0, 1, 2], each([3, 1, 0], [0, 3, 1], [0, 1, 3]), [9, 9, 9]],
    3,
  ) fails :unknown_vertex(1)
  expect encode([[0, 0, 0]], 0) fails :unknown_vertex(0)
}

test "the wrong count of numbers is refused, before a vertex past the count" {
  faces: List<Triangle> = [[0, 1, 2], [2, 1, 3]]
  vertex_count = each(3, 4)
  expect encode_grouped(faces, vertex_count, [0]) fails WrongGroupCount {
    triangle_count: 2,
    number_count: 1,
  }

  expect encode_grouped(faces, vertex_count, [0, 1, 2]) fails WrongGroupCount {
    triangle_count: 2,
    number_count: 3,
  }

  expect encode_grouped(faces, 3, [1, 0]) fails Unencodable.unknown_vertex(1)
}

test "a mesh is refused in the same way when it's to be aligned" {
  faces: List<Triangle> = [[0, 1, 2], [0, 1, 3]]
  expect encode(faces, 3, aligned: true) fails :unknown_vertex(1)
  expect encode_grouped(faces, 3, [0, 0], aligned: true) fails Unencodable.unknown_vertex(1)
  expect encode_grouped(faces, 3, [0], aligned: true) fails WrongGroupCount {
    triangle_count: 2,
    number_count: 1,
  }
}

test "each refusal has its own words" {
  faces: List<Triangle> = [[0, 1, 2], [0, 1, 3]]
  expect encode(faces, 3) fails problem
    and "{problem}" == "triangle 1 names a vertex that isn't below the vertex count"
  expect encode_grouped(faces, 3, [0]) fails problem
    and "{problem}" == "expected a group number for each of 2 triangles, but got 1"
}
