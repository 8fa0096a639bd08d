import ../tests/helpers/meshes { DrawnGroups }

test "each group is walked by itself, even where another has the same edges" {
  fan: List<Triangle> = [[1, 0, 2], [4, 0, 5], [2, 0, 3], [5, 0, 1], [3, 0, 4]]
  (order, labels) = group_order(fan + fan.reversed(), 6, [9, 9, 9, 9, 9, 4, 4, 4, 4, 4])
  expect order == [5, 8, 6, 9, 7, 0, 2, 4, 1, 3]
  expect labels == [
    GroupLabel { number: 4, first: 0, triangle_count: 5 },
    GroupLabel { number: 9, first: 5, triangle_count: 5 },
  ]
}

test "every triangle is visited once, in its own group" (drawn: DrawnGroups<5>) {
  triangles = drawn.faces()
  numbers = drawn.numbers()
  (order, labels) = group_order(triangles, 5, numbers)
  expect order.sorted() == List.filled_by(triangles.size, at => u32(at))
  expect labels.map(label => label.number) == Set.of(numbers).keys().sorted()
  for label in labels {
    expect label.triangle_count == numbers.count(number => number == label.number)
    expect order[label.first..label.end()].all(at => numbers[at] == label.number)
  }
}
