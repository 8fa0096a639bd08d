// Surfaces whose rims have more vertices than a decoder remembers.
import codec
import random
import sha256
import triangles { Group, Triangle, decode_grouped, encode, encode_grouped }
import ../samples/shapes { Mesh, shuffled, squares }
import ./helpers/checks { expect_triangles_back }

fn grid(columns: Size, rows: Size) -> Mesh { squares(columns, rows, (_, _) => true) }

fn encoded_size(mesh: Mesh) -> Size { encode(mesh.triangles, mesh.vertex_count).bytes.size }

test "a long grid is small, and comes back" {
  set_time_limit(120s)
  (columns, rows) = each((40_000, 30), (30, 40_000))
  mesh = grid(columns, rows)
  encoded = encode(mesh.triangles, mesh.vertex_count)
  expect mesh.triangles.size == 2_400_000 and encoded.bytes.size <= 750_000
  expect_triangles_back(mesh.triangles, mesh.vertex_count, encoded)
}

test "a longer grid is small, however it's listed" {
  set_time_limit(120s)
  var rng = random.new(1), mesh = grid(70_000, 30)
  expect mesh.triangles.size == 4_200_000 and encoded_size(mesh) <= 1_312_500

  // The middle of the list is on the border, and half a row further is the middle of the grid.
  for middle in [2_100_000, 2_170_000] {
    mesh.triangles.swap(0, middle)
    expect encoded_size(mesh) <= 1_312_500
  }

  expect encoded_size(shuffled(mesh, edit rng)) <= 1_312_500
  expect encoded_size(squares(70_000, 30, (_, _) => rng.below(2) == 0)) <= 1_312_500
}

test "a long grid is small as one aligned group" {
  set_time_limit(120s)
  mesh = grid(40_000, 30)
  numbers = mesh.triangles.map(_ => u32(5))
  (encoded, rows) = encode_grouped(mesh.triangles, mesh.vertex_count, numbers, aligned: true)
  expect encoded.bytes.size <= 750_000 and encoded.bytes.size % 4 == 0
  expect rows
    == [Group { number: 5, first: 0, triangle_count: 2_400_000, vertices_needed: 1_240_031 }]
  expect decode_grouped(encoded.bytes).groups == rows
}

// A tangle of 100 vertices. Its walk leaves sides waiting for a long time, as a long grid's does.
fn tangle() -> Mesh {
  var rng = random.new(1)
  faces: List<Triangle> = List.filled_by(300_000, _ => {
    [u32(rng.below(100)), u32(rng.below(100)), u32(rng.below(100))]
  })

  Mesh { triangles: faces, vertex_count: 65_536 }
}

test "a mesh of up to 65,536 vertices keeps its bytes" {
  meshes = [grid(255, 255), grid(32_767, 1), grid(16_383, 3), grid(2_113, 30), tangle()]
  digests = meshes.map(mesh => {
    codec.hex(sha256.sha256(encode(mesh.triangles, mesh.vertex_count).bytes)[..8])
  })

  expect digests == [
    "a2c372ec83e06ab0", "47b4de430e695781", "1e989521ff55f972", "c4e09f1bf17ff15c",
    "1c719b2327efad70",
  ]
}
