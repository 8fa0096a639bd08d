import ../tests/helpers/meshes { Drawn }

fn renumber(edit triangles: [Triangle], vertex_count: VertexCount) -> Renumbering {
  var numbering = Numbering.new(vertex_count)
  for edit triangle in triangles { triangle = numbering.add(triangle) }
  numbering.finish()
}

fn example() -> Renumbering {
  var triangles: List<Triangle> = [[4, 2, 5], [5, 2, 0]]
  renumber(edit triangles, 6)
}

test "vertices are numbered by first use, and the unused ones follow in their own order" {
  var triangles: List<Triangle> = [[4, 2, 5], [5, 2, 0], [0, 0, 0]]
  renumbering = renumber(edit triangles, 6)
  expect triangles == [[0, 1, 2], [2, 1, 3], [3, 3, 3]]
  expect renumbering.old_numbers == [4, 2, 5, 0, 1, 3]
  expect renumbering.new_numbers == [3, 4, 1, 5, 0, 2]
  expect renumbering.used_count == 4
}

test "the last two vertices can exchange their numbers" {
  var numbering = Numbering.new(6)
  expect numbering.add([4, 2, 5]) == [0, 1, 2]
  numbering.swap_last_two()
  expect numbering.add([5, 2, 0]) == [1, 2, 3]
  expect numbering.finish().old_numbers == [4, 5, 2, 0, 1, 3]
}

test "every corner still finds its own data" (drawn: Drawn<8>) {
  original = drawn.faces()
  var triangles = copy original
  renumbering = renumber(edit triangles, 10)

  names = List.filled_by(10, vertex => "vertex {vertex}")
  moved = renumbering.apply(names)
  expect moved.sorted() == names
  for at, triangle in triangles {
    for corner in 0..3 {
      expect moved[triangle[corner]] == names[original[at][corner]]
    }
  }

  var in_place = copy names
  renumbering.apply_in_place(edit in_place)
  expect in_place == moved
}

unique type Ticket { number: Int }

test "data that can't be copied is moved in place" {
  var tickets = List.filled_by(6, number => Ticket { number })
  example().apply_in_place(edit tickets)
  expect tickets.map(ticket => ticket.number) == [4, 2, 5, 0, 1, 3]
}

test "data of the wrong size is refused, and left as it was" {
  item_count = each(0, 5, 7)
  var items = List.filled_by(item_count, at => at)
  expect example().apply(items) fails WrongSize { vertex_count: 6, .. }
  expect example().apply_in_place(edit items) fails WrongSize { vertex_count: 6, .. }
  expect items.is_sorted()
}
