import ../tests/helpers/meshes { Drawn }

fn twins_of(triangles: [Triangle]) -> List<Side> { Neighbors(triangles, 5).twins }

test "each vertex lists the sides that leave it" {
  spokes = Spokes([[0, 1, 3], [3, 1, 1]], 5)
  expect spokes.starts == [0, 1, 4, 4, 6, 6]
  expect spokes.sides == [0, 1, 4, 5, 2, 3]
}

test "a square has one pair of twins, unless its halves face opposite ways" {
  expect twins_of([[0, 1, 2], [2, 1, 3]]) == [no_side, 3, no_side, 1, no_side, no_side]
  expect twins_of([[0, 1, 2], [1, 2, 3]]).all(twin => twin == no_side)
}

test "triangles on one edge are paired in order" {
  twins = twins_of([[0, 1, 2], [0, 1, 3], [0, 1, 4], [1, 0, 4], [1, 0, 2]])
  expect [twins[0], twins[3], twins[6]] == [9, 12, no_side]
}

test "twins are mutual, and no possible pair is left over" (drawn: Drawn<4>) {
  triangles = drawn.faces()
  ends = triangles.flat_map(([a, b, c]) => [(a, b), (b, c), (c, a)])
  twins = twins_of(triangles)
  for side, twin in twins {
    (from, to) = ends[side]
    if twin != no_side {
      expect twins[twin] == side and ends[twin] == (to, from)
    } else if from != to {
      for other, other_ends in ends { expect other_ends != (to, from) or twins[other] != no_side }
    }
  }
}
