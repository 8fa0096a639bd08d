// Gives vertices new numbers in the order that triangles first use them.
import ./mesh { Triangle, VertexCount, are_below, is_in_first_use_order, is_used, vertex_span }

const unnumbered: u32 = 0xffff_ffff

// A one-to-one map between the caller's vertex numbers and the encoded ones.
pub type Renumbering {
  // For each of the caller's vertices, the number that decoded triangles give it.
  pub readonly new_numbers: List<u32>,
  // For each new number, the caller's vertex that it stands for.
  pub readonly old_numbers: List<u32>,
  // How many vertices the triangles use. The unused ones follow them, in their original order.
  pub readonly used_count: Size,
}
  // Each list undoes the other, so no two vertices share a number and none is left out.
  claim @new_numbers.size == @old_numbers.size
  claim undoes(@new_numbers, @old_numbers) and undoes(@old_numbers, @new_numbers)

// Whether `back` leads from each item of `forth` to its position there.
pub spec fn undoes(back: [u32], forth: [u32]) -> Bool {
  every at in 0..forth.size { forth[at] < back.size and back[forth[at]] == at }
}

// The vertex data doesn't have one item for each vertex.
pub data WrongSize { vertex_count: Size, item_count: Size }

WrongSize is Shown {
  fn text(self) -> Text {
    "expected an item for each of {@vertex_count} vertices, but got {@item_count}"
  }
}

// Rewrites the triangles with their vertices' new numbers, and returns the map that it used.
pub fn renumber(edit triangles: [Triangle], vertex_count: VertexCount) -> Renumbering {
  proved require are_below(triangles, vertex_count)

  claim never panics
  claim result.new_numbers.size == vertex_count
  claim every at in 0..triangles.size {
    is_renamed(triangles[at], (old triangles)[at], result.old_numbers)
  }

  claim is_in_first_use_order(triangles) and result.used_count == vertex_span(triangles)
  claim result.puts_unused_last(old triangles)

  var new_numbers = List.filled(vertex_count, unnumbered), old_numbers = List<u32>()
  old_numbers.reserve(vertex_count)
  for at in 0..triangles.size {
    invariant every done in 0..at {
      is_renamed(triangles[done], (old triangles)[done], old_numbers)
    }

    invariant is_in_first_use_order(triangles[..at])
      and old_numbers.size == vertex_span(triangles[..at])

    [a, b, c] = triangles[at]
    triangles[at] = [
      number(a, edit new_numbers, edit old_numbers),
      number(b, edit new_numbers, edit old_numbers),
      number(c, edit new_numbers, edit old_numbers),
    ]
  }

  used_count = old_numbers.size
  for vertex in 0..vertex_count {
    // Each unused vertex is higher than those before it, so they keep their order.
    invariant every at in used_count..old_numbers.size { old_numbers[at] < vertex }

    _ = number(u32(vertex), edit new_numbers, edit old_numbers)
  }

  proof no_longer(new_numbers, old_numbers)
  proof no_longer(old_numbers, new_numbers)
  Renumbering { new_numbers, old_numbers, used_count }
}

// Returns a vertex's new number, and gives it the next one if it has none yet.
inline fn number(vertex: u32, edit new_numbers: [u32], edit old_numbers: List<u32>) -> u32 {
  proved require new_numbers.size <= unnumbered and is_partial_map(new_numbers, old_numbers)
  proved require vertex < new_numbers.size

  claim never panics
  claim is_partial_map(new_numbers, old_numbers)
  claim result < old_numbers.size and old_numbers[result] == vertex
  claim old_numbers.size == max(old old_numbers.size, Int(result) + 1)
    and result <= old old_numbers.size
  claim every at in 0..old old_numbers.size { old_numbers[at] == (old old_numbers)[at] }

  if new_numbers[vertex] == unnumbered {
    proof no_longer(new_numbers.with_item_at(vertex, u32(old_numbers.size)), old_numbers + [vertex])
    new_numbers[vertex] = u32(old_numbers.size)
    old_numbers.push(vertex)
  }

  new_numbers[vertex]
}

// Takes one item for each of the caller's vertices, and returns them in the order that the decoded
// triangles expect.
pub fn Renumbering.apply<T: Owned + Copy>(self, items: [T]) -> List<T> fails WrongSize {
  claim fails == (items.size != @old_numbers.size)
  claim if succeeds { is_moved(result, items, @new_numbers) }

  @check_size(items.size)
  @old_numbers.map(vertex => items[vertex])
}

// Does what `apply` does without copying any item, so it also works for types that can't be copied.
pub fn Renumbering.apply_in_place<T>(self, edit items: [T]) fails WrongSize {
  claim fails == (items.size != @old_numbers.size)
  claim if succeeds { is_moved(items, old items, @new_numbers) }
  claim if fails { identical(items, old items) }

  @check_size(items.size)

  // Each swap sends one item to its final place.
  var destinations = copy @new_numbers
  for at in 0..items.size {
    invariant are_bound_for(items, destinations, old items, @old_numbers)

    while destinations[at] != at {
      invariant every done in 0..at { destinations[done] == done }

      destination = destinations[at]
      items.swap(at, destination)
      destinations.swap(at, destination)
    }
  }
}

fn Renumbering.check_size(self, item_count: Size) fails WrongSize {
  vertex_count = @old_numbers.size
  if item_count != vertex_count { fail WrongSize { vertex_count, item_count } }
}

// The rest of this file is only for the proofs.

// Whether the numbers below `used_count` go to just the vertices that these triangles use, and the
// rest go to the other vertices in their original order.
pub spec fn Renumbering.puts_unused_last(self, original: [Triangle]) -> Bool {
  @used_count <= @old_numbers.size
    and (every at, vertex in @old_numbers { (at < @used_count) == is_used(vertex, original) })
    and every at in @used_count + 1..@old_numbers.size { @old_numbers[at - 1] < @old_numbers[at] }
}

// Whether each corner of `renamed` stands for the same corner of `original`.
pub spec fn is_renamed(renamed: Triangle, original: Triangle, old_numbers: [u32]) -> Bool {
  every k in 0..3 {
    renamed[k] < old_numbers.size and old_numbers[renamed[k]] == original[k]
  }
}

// Whether each vertex's item is now at that vertex's new number, and there are no others.
pub spec fn is_moved<T: Exact>(moved: [T], items: [T], new_numbers: [u32]) -> Bool {
  moved.size == items.size and items.size == new_numbers.size and every vertex in 0..items.size {
    new_numbers[vertex] < moved.size and identical(moved[new_numbers[vertex]], items[vertex])
  }
}

// Whether the lists undo each other, apart from the vertices that have no number yet.
spec fn is_partial_map(new_numbers: [u32], old_numbers: [u32]) -> Bool {
  old_numbers.size <= unnumbered
    and undoes(new_numbers, old_numbers)
    and every vertex in 0..new_numbers.size {
      new_numbers[vertex] == unnumbered
        or (new_numbers[vertex] < old_numbers.size and old_numbers[new_numbers[vertex]] == vertex)
    }
}

// Whether each item is the one that belongs at its destination, and no two have the same one.
spec fn are_bound_for<T: Exact>(
  items: [T],
  destinations: [u32],
  original: [T],
  old_numbers: [u32],
) -> Bool {
  destinations.size == items.size
    and destinations.all_distinct(at => at)
    and every at in 0..items.size {
      destinations[at] < old_numbers.size
        and old_numbers[destinations[at]] < original.size
        and identical(items[at], original[old_numbers[destinations[at]]])
    }
}

proof fn no_longer(back: [u32], forth: [u32]) {
  require undoes(back, forth)

  claim forth.size <= back.size

  pigeonhole_in_range(forth, item => Int(item), 0, back.size)
}
