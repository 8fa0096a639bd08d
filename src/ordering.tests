import ../tests/helpers/meshes { Drawn }

test "the walk goes around a vertex, whatever order its triangles were in" {
  fan: List<Triangle> = [[1, 0, 2], [4, 0, 5], [2, 0, 3], [5, 0, 1], [3, 0, 4]]
  expect walk_order(fan, 6) == [0, 2, 4, 1, 3]
}

test "it goes back for what it passed, on every side of its first triangle" {
  expect walk_order([[0, 1, 2], [1, 0, 3], [0, 2, 4], [2, 1, 5]], 6) == [0, 3, 2, 1]
}

test "a triangle that touches at a vertex comes before one that doesn't touch" {
  expect walk_order([[0, 1, 2], [7, 8, 9], [5, 6, 3], [3, 4, 2]], 10) == [0, 3, 2, 1]
}

test "every triangle is visited once" (drawn: Drawn<9>) {
  triangles = drawn.faces()
  expect walk_order(triangles, 9).sorted() == List.filled_by(triangles.size, at => u32(at))
}
