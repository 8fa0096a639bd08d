// What the counting sort counts, which shows that it stays within its lists.
part of neighbors

// How many of the first sides leave a vertex that's below this one.
spec fn count_below(triangles: [Triangle], side_count: Int, vertex: Int) -> Int {
  require 0 <= side_count <= 3 * triangles.size

  claim 0 <= result <= side_count and (vertex > 0 or result == 0)

  if side_count == 0 { return 0 }
  last = side_count - 1
  count_below(triangles, last, vertex) + if triangles[last / 3][last % 3] < vertex { 1 } else { 0 }
}

// How many of the first sides leave this vertex.
spec fn count_from(triangles: [Triangle], side_count: Int, vertex: Int) -> Int {
  require 0 <= side_count <= 3 * triangles.size

  claim result >= 0
  claim result
    == count_below(triangles, side_count, vertex + 1) - count_below(triangles, side_count, vertex)

  if side_count == 0 { return 0 }
  last = side_count - 1
  count_from(triangles, last, vertex) + if triangles[last / 3][last % 3] == vertex { 1 } else { 0 }
}

// Whether each run is filled from its end, with just enough room left for the sides before `first`.
spec fn are_placed_from(first: Int, triangles: [Triangle], starts: [u32], sides: [Side]) -> Bool {
  0 <= first <= sides.size and sides.size == 3 * triangles.size and every vertex, start in starts {
    start == count_below(triangles, sides.size, vertex) + count_from(triangles, first, vertex)
      and every at in Int(start)..count_below(triangles, sides.size, vertex + 1) {
        sides[at] < sides.size
      }
  }
}

proof fn count_grows(triangles: [Triangle], fewer: Int, more: Int, vertex: Int) {
  require 0 <= fewer <= more <= 3 * triangles.size

  claim count_from(triangles, fewer, vertex) <= count_from(triangles, more, vertex)

  if fewer < more { count_grows(triangles, fewer, more - 1, vertex) }
}
