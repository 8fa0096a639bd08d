// Pins the bytes that the encoder chooses today, to catch a change that wasn't meant.
//
// These promise nothing of later releases. A change that's meant to choose another order, or other
// forms, may update them if its commit says so. One that's only meant to tidy or speed up the code
// may not. What has to last is in stored.tests.
import codec
import random
import sha256
import triangles { Triangle, decode_grouped, encode, encode_grouped }
import ../samples/shapes { Mesh }
import ./helpers/checks { expect_triangles_back, tuples }
import ./helpers/meshes { grid }

fn digest(bytes: [u8]) -> Text { codec.hex(sha256.sha256(bytes)[..8]) }

// A tangle of 100 vertices. Its walk leaves sides waiting for a long time, as a long grid's does.
fn tangle() -> Mesh {
  var rng = random.new(1)
  faces: List<Triangle> = List.filled_by(300_000, _ => {
    [u32(rng.below(100)), u32(rng.below(100)), u32(rng.below(100))]
  })

  Mesh { triangles: faces, vertex_count: 65_536 }
}

test "meshes of up to 65,536 vertices, which are never cut into patches" {
  meshes = [grid(255, 255), grid(32_767, 1), grid(16_383, 3), grid(2_113, 30), tangle()]
  expect meshes.map(mesh => digest(encode(mesh.triangles, mesh.vertex_count).bytes)) == [
    "a2c372ec83e06ab0", "47b4de430e695781", "1e989521ff55f972", "c4e09f1bf17ff15c",
    "1c719b2327efad70",
  ]
}

test "a long grid, which is cut into patches" {
  set_time_limit(120s)
  mesh = grid(40_000, 30)
  bytes = encode(mesh.triangles, mesh.vertex_count).bytes
  expect bytes.size == 515_259 and digest(bytes) == "6eed68dad56d0e2f"
}

test "that grid, with its first 1,000 columns in a group of their own" {
  set_time_limit(120s)
  mesh = grid(40_000, 30)
  numbers =
    List.filled_by(mesh.triangles.size, at => u32(if at / 2 % 40_000 < 1000 { 9 } else { 4 }))
  (encoded, rows) = encode_grouped(mesh.triangles, mesh.vertex_count, numbers)
  expect encoded.bytes.size == 515_365 and decode_grouped(encoded.bytes).groups == rows
  expect tuples(rows) == [(4, 0, 2_340_000, 1_209_031), (9, 2_340_000, 60_000, 1_240_031)]

  expect_triangles_back(mesh.triangles, mesh.vertex_count, encoded)
  for row in rows {
    members = encoded.triangle_order[row.first..row.first + row.triangle_count]
    expect members.all(at => numbers[at] == row.number)
  }
}
