// The words that the rest of the package shares.

// The numbers of three vertices. Their order around the triangle is its winding direction.
pub type Triangle = [u32; 3]

// One short of 2^32, so that the largest u32 is never a vertex and can stand for "none".
pub type VertexCount = Int where 0 <= it <= 0xffff_ffff
pub type TriangleCount = Int where 0 <= it <= 0xffff_ffff

// Returns the same triangle, facing the same way, from its next corner.
pub inline fn rotated(triangle: Triangle) -> Triangle { [triangle[1], triangle[2], triangle[0]] }

// Whether two triangles have the same corners in the same winding direction.
pub spec fn is_rotation(turned: Triangle, triangle: Triangle) -> Bool {
  [a, b, c] = triangle
  turned == [a, b, c] or turned == [b, c, a] or turned == [c, a, b]
}
