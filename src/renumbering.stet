// Gives vertices new numbers in the order that triangles first use them.
import ./mesh { Triangle, VertexCount, is_rotation, is_used, skips_no_vertex }

const unnumbered: u32 = 0xffff_ffff

// A one-to-one map between the caller's vertex numbers and the encoded ones.
pub type Renumbering {
  // For each of the caller's vertices, the number that decoded triangles give it.
  pub readonly new_numbers: List<u32>,
  // For each new number, the caller's vertex that it stands for.
  pub readonly old_numbers: List<u32>,
  // How many vertices the triangles use. The unused ones follow them, in their original order.
  pub readonly used_count: Size,
}
  // Each list undoes the other, so no two vertices share a number and none is left out.
  claim @new_numbers.size == @old_numbers.size
  claim undoes(@new_numbers, @old_numbers) and undoes(@old_numbers, @new_numbers)

// Whether `back` leads from each item of `forth` to its position there.
pub spec fn undoes(back: [u32], forth: [u32]) -> Bool {
  every at in 0..forth.size { forth[at] < back.size and back[forth[at]] == at }
}

// The vertex data doesn't have one item for each vertex.
pub data WrongSize { vertex_count: Size, item_count: Size }

WrongSize is Shown {
  fn text(self) -> Text {
    "expected an item for each of {@vertex_count} vertices, but got {@item_count}"
  }
}

// The numbers that have been given out so far.
pub type Numbering { pub readonly new_numbers: List<u32>, pub readonly old_numbers: List<u32> }
  claim @new_numbers.size <= unnumbered and is_partial_map(@new_numbers, @old_numbers)

pub fn Numbering.new(vertex_count: VertexCount) -> Numbering {
  claim result.new_numbers.size == vertex_count and result.old_numbers.is_empty()

  var old_numbers = List<u32>()
  old_numbers.reserve(vertex_count)
  Numbering { new_numbers: List.filled(vertex_count, unnumbered), old_numbers }
}

// Returns the triangle with its new numbers, and gives the next ones to corners that have none yet.
pub inline fn Numbering.add(edit self, triangle: Triangle) -> Triangle {
  proved require max(triangle[0], max(triangle[1], triangle[2])) < @new_numbers.size

  claim never panics
  claim @new_numbers.size == old @new_numbers.size and @old_numbers.size <= @new_numbers.size
  claim (old @old_numbers).is_prefix_of(@old_numbers)
  claim is_renamed(result, triangle, @old_numbers)
  claim skips_no_vertex(result, old @old_numbers.size)
  claim @old_numbers.size
    == max(old @old_numbers.size, Int(max(result[0], max(result[1], result[2]))) + 1)

  [a, b, c] = triangle
  numbered: Triangle = [
    number(a, edit @new_numbers, edit @old_numbers),
    number(b, edit @new_numbers, edit @old_numbers),
    number(c, edit @new_numbers, edit @old_numbers),
  ]

  proof no_longer(@new_numbers, @old_numbers)
  numbered
}

// Exchanges the numbers of the last two vertices that got one.
pub fn Numbering.swap_last_two(edit self) {
  proved require @old_numbers.size >= 2

  claim never panics
  claim @new_numbers.size == old @new_numbers.size and @old_numbers.size == old @old_numbers.size
  claim every at, vertex in @old_numbers {
    first = @old_numbers.size - 2
    vertex == (old @old_numbers)[if at < first { at } else { 2 * first + 1 - at }]
  }

  last = @old_numbers.size - 1
  @new_numbers.swap(@old_numbers[last - 1], @old_numbers[last])
  @old_numbers.swap(last - 1, last)
}

// Takes back every number, without visiting the vertices that have none.
pub fn Numbering.clear(edit self) {
  claim never panics
  claim @new_numbers.size == old @new_numbers.size and @old_numbers.is_empty()

  for vertex in @old_numbers { @new_numbers[vertex] = unnumbered }
  @old_numbers.clear()
}

// Gives the remaining numbers to the vertices that no triangle used.
pub fn Numbering.finish(take self) -> Renumbering {
  claim never panics
  claim result.new_numbers.size == old @new_numbers.size
  claim result.used_count == old @old_numbers.size
  claim (old @old_numbers).is_prefix_of(result.old_numbers)
  claim result.keeps_unused_in_order()

  var new_numbers = take @new_numbers, old_numbers = take @old_numbers
  used_count = old_numbers.size
  for vertex in 0..new_numbers.size {
    // Each unused vertex is higher than those before it, so they keep their order.
    invariant every at in used_count..old_numbers.size { old_numbers[at] < vertex }

    _ = number(u32(vertex), edit new_numbers, edit old_numbers)
  }

  proof no_longer(new_numbers, old_numbers)
  proof no_longer(old_numbers, new_numbers)
  Renumbering { new_numbers, old_numbers, used_count }
}

// Returns a vertex's new number, and gives it the next one if it has none yet.
inline fn number(vertex: u32, edit new_numbers: [u32], edit old_numbers: List<u32>) -> u32 {
  proved require new_numbers.size <= unnumbered and is_partial_map(new_numbers, old_numbers)
  proved require vertex < new_numbers.size

  claim never panics
  claim is_partial_map(new_numbers, old_numbers)
  claim result < old_numbers.size and old_numbers[result] == vertex
  claim old_numbers.size == max(old old_numbers.size, Int(result) + 1)
    and result <= old old_numbers.size
  claim every at in 0..old old_numbers.size { old_numbers[at] == (old old_numbers)[at] }

  if new_numbers[vertex] == unnumbered {
    proof no_longer(new_numbers.with_item_at(vertex, u32(old_numbers.size)), old_numbers + [vertex])
    new_numbers[vertex] = u32(old_numbers.size)
    old_numbers.push(vertex)
  }

  new_numbers[vertex]
}

// Takes one item for each of the caller's vertices, and returns them in the order that the decoded
// triangles expect.
pub fn Renumbering.apply<T: Owned + Copy>(self, items: [T]) -> List<T> fails WrongSize {
  claim never panics
  claim terminates
  claim fails == (items.size != @old_numbers.size)
  claim if succeeds { is_moved(result, items, @new_numbers) }

  @check_size(items.size)
  @old_numbers.map(vertex => items[vertex])
}

// Does what `apply` does without copying any item, so it also works for types that can't be copied.
pub fn Renumbering.apply_in_place<T>(self, edit items: [T]) fails WrongSize {
  claim never panics
  claim terminates
  claim fails == (items.size != @old_numbers.size)
  claim if succeeds { is_moved(items, old items, @new_numbers) }
  claim if fails { identical(items, old items) }

  @check_size(items.size)

  // Each swap fetches one item to its final place. Following each cycle would need only one list,
  // but an importer's `must terminate` refuses that `while` for any type but Int.
  var destinations = copy @new_numbers, sources = copy @old_numbers
  for at in 0..items.size {
    invariant are_bound_for(items, destinations, old items, @old_numbers)
    invariant sources.size == items.size
      and undoes(sources, destinations)
      and undoes(destinations, sources)
    invariant every done in 0..at { destinations[done] == done }

    source = sources[at]
    sources.swap(at, destinations[at])
    destinations.swap(at, source)
    items.swap(at, source)
  }
}

fn Renumbering.check_size(self, item_count: Size) fails WrongSize {
  vertex_count = @old_numbers.size
  if item_count != vertex_count { fail WrongSize { vertex_count, item_count } }
}

// The rest of this file is only for the proofs.

// Whether the numbers below `used_count` go to just the vertices that these triangles use, and the
// rest go to the other vertices in their original order.
pub spec fn Renumbering.puts_unused_last(self, original: [Triangle]) -> Bool {
  @used_count <= @old_numbers.size
    and (every at, vertex in @old_numbers { (at < @used_count) == is_used(vertex, original) })
    and @keeps_unused_in_order()
}

pub spec fn Renumbering.keeps_unused_in_order(self) -> Bool {
  every at in @used_count + 1..@old_numbers.size { @old_numbers[at - 1] < @old_numbers[at] }
}

// Whether each of `renamed` stands for the same triangle of `original`, from one of its corners.
pub spec fn stand_for(renamed: [Triangle], original: [Triangle], old_numbers: [u32]) -> Bool {
  renamed.size == original.size
    and every at in 0..renamed.size { stands_for(renamed[at], original[at], old_numbers) }
}

pub spec fn stands_for(renamed: Triangle, original: Triangle, old_numbers: [u32]) -> Bool {
  [a, b, c] = renamed
  max(a, max(b, c)) < old_numbers.size
    and is_rotation([old_numbers[a], old_numbers[b], old_numbers[c]], original)
}

// Whether each corner of `renamed` stands for the same corner of `original`.
pub spec fn is_renamed(renamed: Triangle, original: Triangle, old_numbers: [u32]) -> Bool {
  every k in 0..3 {
    renamed[k] < old_numbers.size and old_numbers[renamed[k]] == original[k]
  }
}

// Whether each vertex's item is now at that vertex's new number, and there are no others.
pub spec fn is_moved<T: Exact>(moved: [T], items: [T], new_numbers: [u32]) -> Bool {
  moved.size == items.size and items.size == new_numbers.size and every vertex in 0..items.size {
    new_numbers[vertex] < moved.size and identical(moved[new_numbers[vertex]], items[vertex])
  }
}

// Whether the lists undo each other, apart from the vertices that have no number yet.
spec fn is_partial_map(new_numbers: [u32], old_numbers: [u32]) -> Bool {
  old_numbers.size <= unnumbered
    and undoes(new_numbers, old_numbers)
    and every vertex in 0..new_numbers.size {
      new_numbers[vertex] == unnumbered
        or (new_numbers[vertex] < old_numbers.size and old_numbers[new_numbers[vertex]] == vertex)
    }
}

// Whether each item is the one that belongs at its destination.
spec fn are_bound_for<T: Exact>(
  items: [T],
  destinations: [u32],
  original: [T],
  old_numbers: [u32],
) -> Bool {
  destinations.size == items.size and every at in 0..items.size {
    destinations[at] < old_numbers.size
      and old_numbers[destinations[at]] < original.size
      and identical(items[at], original[old_numbers[destinations[at]]])
  }
}

proof fn no_longer(back: [u32], forth: [u32]) {
  require undoes(back, forth)

  claim forth.size <= back.size

  pigeonhole_in_range(forth, item => Int(item), 0, back.size)
}
