// The words that the rest of the package shares.

// The numbers of three vertices. Their order around the triangle is its winding direction.
pub type Triangle = [u32; 3]

// One short of 2^32, so that the largest u32 is never a vertex and can stand for "none".
pub type VertexCount = Int where 0 <= it <= 0xffff_ffff
pub type TriangleCount = Int where 0 <= it <= 0xffff_ffff

// Returns the same triangle, facing the same way, from its next corner.
pub inline fn rotated(triangle: Triangle) -> Triangle { [triangle[1], triangle[2], triangle[0]] }

// Whether two triangles have the same corners in the same winding direction.
pub spec fn is_rotation(turned: Triangle, triangle: Triangle) -> Bool {
  [a, b, c] = triangle
  turned == [a, b, c] or turned == [b, c, a] or turned == [c, a, b]
}

// Whether two triangles are the same once so many vertices have been used. Either may start from
// any corner, and a vertex that hasn't been used may have any number that's still free.
pub spec fn is_same_face(other: Triangle, triangle: Triangle, used_count: Int) -> Bool {
  [a, b, c] = triangle
  has_same_corners(other, [a, b, c], used_count)
    or has_same_corners(other, [b, c, a], used_count)
    or has_same_corners(other, [c, a, b], used_count)
}

// Whether they have the same used vertices at the same corners, and repeat a vertex alike.
pub spec fn has_same_corners(other: Triangle, triangle: Triangle, used_count: Int) -> Bool {
  every k in 0..3 {
    min(Int(other[k]), used_count) == min(Int(triangle[k]), used_count)
      and (other[k] == other[(k + 1) % 3]) == (triangle[k] == triangle[(k + 1) % 3])
  }
}

pub spec fn are_below(triangles: [Triangle], vertex_count: Int) -> Bool {
  every triangle in triangles {
    max(triangle[0], max(triangle[1], triangle[2])) < vertex_count
  }
}

// One more than the highest vertex that the triangles name, or 0 if there are none.
pub spec fn vertex_span(triangles: [Triangle]) -> Int {
  claim 0 <= result <= 1 << 32
  claim every triangle in triangles { max(triangle[0], max(triangle[1], triangle[2])) < result }

  [a, b, c] = triangles.last() else return 0
  max(vertex_span(triangles[..triangles.size - 1]), Int(max(a, max(b, c))) + 1)
}

// Whether the vertices first appear in the order 0, 1, 2…, going corner by corner.
pub spec fn is_in_first_use_order(triangles: [Triangle]) -> Bool {
  every at in 0..triangles.size { skips_no_vertex(triangles[at], vertex_span(triangles[..at])) }
}

// Whether each corner is a vertex that's been used already, or else the very next one.
pub spec fn skips_no_vertex(triangle: Triangle, used_count: Int) -> Bool {
  [a, b, c] = triangle
  a <= used_count and b <= max(used_count, Int(a) + 1) and c <= max(used_count, Int(max(a, b)) + 1)
}

pub spec fn is_used(vertex: Int, triangles: [Triangle]) -> Bool {
  any triangle in triangles {
    triangle[0] == vertex or triangle[1] == vertex or triangle[2] == vertex
  }
}
