// Pins the bytes that the encoder chooses today, to catch a change that wasn't meant.
//
// These promise nothing of later releases. A change that's meant to choose another order, or other
// forms, may update them if its commit says so. One that's only meant to tidy or speed up the code
// may not. What has to last is in stored.tests.
import codec
import random
import sha256
import triangles { Triangle, encode }
import ../samples/shapes { Mesh }
import ./helpers/meshes { grid }

fn digest(bytes: [u8]) -> Text { codec.hex(sha256.sha256(bytes)[..8]) }

// A tangle of 100 vertices. Its walk leaves sides waiting for a long time, as a long grid's does.
fn tangle() -> Mesh {
  var rng = random.new(1)
  faces: List<Triangle> = List.filled_by(300_000, _ => {
    [u32(rng.below(100)), u32(rng.below(100)), u32(rng.below(100))]
  })

  Mesh { triangles: faces, vertex_count: 65_536 }
}

test "meshes of up to 65,536 vertices, which are never cut into patches" {
  meshes = [grid(255, 255), grid(32_767, 1), grid(16_383, 3), grid(2_113, 30), tangle()]
  expect meshes.map(mesh => digest(encode(mesh.triangles, mesh.vertex_count).bytes)) == [
    "a2c372ec83e06ab0", "47b4de430e695781", "1e989521ff55f972", "c4e09f1bf17ff15c",
    "1c719b2327efad70",
  ]
}
