// Gives vertices new numbers in the order that triangles first use them.
import ./mesh { Triangle, VertexCount }

const unnumbered: u32 = 0xffff_ffff

// A one-to-one map between the caller's vertex numbers and the encoded ones.
pub type Renumbering {
  // For each of the caller's vertices, the number that decoded triangles give it.
  pub readonly new_numbers: List<u32>,
  // For each new number, the caller's vertex that it stands for.
  pub readonly old_numbers: List<u32>,
  // How many vertices the triangles use. The unused ones follow them, in their original order.
  pub readonly used_count: Size,
}

// The vertex data doesn't have one item for each vertex.
pub data WrongSize { vertex_count: Size, item_count: Size }

WrongSize is Shown {
  fn text(self) -> Text {
    "expected an item for each of {@vertex_count} vertices, but got {@item_count}"
  }
}

// Rewrites the triangles with their vertices' new numbers, and returns the map that it used.
pub fn renumber(edit triangles: [Triangle], vertex_count: VertexCount) -> Renumbering {
  var new_numbers = List.filled(vertex_count, unnumbered), old_numbers = List<u32>()
  old_numbers.reserve(vertex_count)
  for edit triangle in triangles {
    for edit vertex in triangle { vertex = number(vertex, edit new_numbers, edit old_numbers) }
  }

  used_count = old_numbers.size
  for vertex in 0..vertex_count { _ = number(u32(vertex), edit new_numbers, edit old_numbers) }
  Renumbering { new_numbers, old_numbers, used_count }
}

// Returns a vertex's new number, and gives it the next one if it has none yet.
inline fn number(vertex: u32, edit new_numbers: [u32], edit old_numbers: List<u32>) -> u32 {
  if new_numbers[vertex] == unnumbered {
    new_numbers[vertex] = u32(old_numbers.size)
    old_numbers.push(vertex)
  }

  new_numbers[vertex]
}

// Takes one item for each of the caller's vertices, and returns them in the order that the decoded
// triangles expect.
pub fn Renumbering.apply<T: Owned + Copy>(self, items: [T]) -> List<T> fails WrongSize {
  @check_size(items.size)
  @old_numbers.map(vertex => items[vertex])
}

// Does what `apply` does without copying any item, so it also works for types that can't be copied.
pub fn Renumbering.apply_in_place<T>(self, edit items: [T]) fails WrongSize {
  @check_size(items.size)

  // Each swap sends one item to its final place.
  var destinations = copy @new_numbers
  for at in 0..items.size {
    while destinations[at] != at {
      destination = destinations[at]
      items.swap(at, destination)
      destinations.swap(at, destination)
    }
  }
}

fn Renumbering.check_size(self, item_count: Size) fails WrongSize {
  vertex_count = @old_numbers.size
  if item_count != vertex_count { fail WrongSize { vertex_count, item_count } }
}
