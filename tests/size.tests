// How few bits a surface takes. test/tidy.sh draws many more surfaces, in an optimized build.
import random
import triangles { Group, decode_grouped, encode, encode_grouped }
import ../samples/shapes { Mesh, Shape, blocks, shuffled, squares }
import ./helpers/checks { expect_triangles_back, tuples }
import ./helpers/meshes { grid, wheel }

fn encoded_size(mesh: Mesh) -> Size { encode(mesh.triangles, mesh.vertex_count).bytes.size }

test "a surface takes few bits, in whatever order it's listed" {
  (shape, most_bits) =
    each((Shape.grid, 1.9), (:terrain, 1.9), (:torus, 2.0), (:shuffled, 2.0), (:holes, 3.1))
  mesh = shape.mesh(40)
  bits = 8 * encode(mesh.triangles, mesh.vertex_count).bytes.size
  expect F64(bits) / F64(mesh.triangles.size) <= most_bits
}

test "a triangle with two new vertices is as short, whichever corner it's listed from" {
  faces = wheel(1000) + [each([2, 1001, 1002], [1001, 1002, 2], [1002, 2, 1001])]

  // The header takes 36 bits, and the wheel 1008. The last triangle takes 17 if it starts at vertex
  // 2, which is close to where the wheel ended, and 25 if that follows a new vertex.
  expect encode(faces, 1003).bytes.size == (36 + 1008 + 17).ceil_div(8)
  expect_triangles_back(faces, 1003, encode(faces, 1003))
}

test "a grid in 64 blocks takes at most 2.5 bits a triangle" {
  mesh = Shape.grid.mesh(128)
  (encoded, rows) = encode_grouped(mesh.triangles, mesh.vertex_count, blocks(128))
  expect rows.size == 64 and decode_grouped(encoded.bytes).groups == rows
  expect tuples([rows[0], rows[1], rows[8], rows[63]])
    == [(0, 0, 512, 289), (1, 512, 512, 561), (8, 4096, 512, 2465), (63, 32_256, 512, 16_641)]
  expect encoded.bytes.size <= 10_240
}

// These have rims with more vertices than a decoder remembers, so they're cut into patches.

test "a long grid is small, and comes back" {
  set_time_limit(120s)
  (columns, rows) = each((40_000, 30), (30, 40_000))
  mesh = grid(columns, rows)
  encoded = encode(mesh.triangles, mesh.vertex_count)
  expect mesh.triangles.size == 2_400_000 and encoded.bytes.size <= 750_000
  expect_triangles_back(mesh.triangles, mesh.vertex_count, encoded)
}

test "a longer grid is small, however it's listed" {
  set_time_limit(120s)
  var rng = random.new(1), mesh = grid(70_000, 30)
  expect mesh.triangles.size == 4_200_000 and encoded_size(mesh) <= 1_312_500

  // The middle of the list is on the border, and half a row further is the middle of the grid.
  for middle in [2_100_000, 2_170_000] {
    mesh.triangles.swap(0, middle)
    expect encoded_size(mesh) <= 1_312_500
  }

  expect encoded_size(shuffled(mesh, edit rng)) <= 1_312_500
  expect encoded_size(squares(70_000, 30, (_, _) => rng.below(2) == 0)) <= 1_312_500
}

test "a long grid is small as one aligned group" {
  set_time_limit(120s)
  mesh = grid(40_000, 30)
  numbers = mesh.triangles.map(_ => u32(5))
  (encoded, rows) = encode_grouped(mesh.triangles, mesh.vertex_count, numbers, aligned: true)
  expect encoded.bytes.size <= 750_000 and encoded.bytes.size % 4 == 0
  expect rows
    == [Group { number: 5, first: 0, triangle_count: 2_400_000, vertices_needed: 1_240_031 }]
  expect decode_grouped(encoded.bytes).groups == rows
}
