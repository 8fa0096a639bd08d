// Meshes that several tests share, both drawn and fixed. Those of any size are in samples/.
import random
import triangles { Triangle }
import ../../samples/shapes { Mesh, Shape, squares }

pub type Below<n> = u32 where it < n

// As a test's parameter, this draws triangles whose vertices are below n. With only a few, they
// often share edges, repeat and have two corners the same.
pub data Drawn<n> { corners: List<[Below<n>; 3]> }

pub fn Drawn.faces(self) -> List<Triangle> { @corners.map(corners => face_of(corners)) }

// This also draws a group number for each triangle, which is below n too.
pub data DrawnGroups<n> { members: List<([Below<n>; 3], Below<n>)> }

pub fn DrawnGroups.faces(self) -> List<Triangle> { @members.map(member => face_of(member.0)) }
pub fn DrawnGroups.numbers(self) -> List<u32> { @members.map(member => member.1) }

fn face_of<n>(corners: [Below<n>; 3]) -> Triangle { [corners[0], corners[1], corners[2]] }

// It's encoded with eight vertices, so two are unused.
pub const strip: List<Triangle> = [[1, 2, 3], [3, 2, 4], [3, 4, 5], [5, 4, 6]]

// These have 13 vertices, in order of first use, and each starts where the encoder will start it.
pub const assorted: List<Triangle> = [
  [0, 1, 2],
  [2, 1, 3],
  [3, 1, 4],
  [4, 1, 2],
  [2, 1, 0],
  [5, 6, 7],
  [7, 6, 8],
  [8, 6, 7],
  [9, 9, 9],
  [5, 7, 3],
  [10, 11, 12],
]

// Returns a grid whose squares are listed row by row, and all have the same diagonal.
pub fn grid(columns: Size, rows: Size) -> Mesh { squares(columns, rows, (_, _) => true) }

// Returns a closed fan around vertex 0, which has one more vertex than it has spokes.
pub fn wheel(spokes: Size) -> List<Triangle> {
  List.filled_by(spokes, n => [u32(n + 1), 0, u32((n + 1) % spokes + 1)])
}

// Many of these triangles have two new vertices, and a third that's no longer recent.
pub fn scraps(seed: u64) -> Mesh {
  var mesh = Shape.terrain.mesh(40), rng = random.new(seed)
  mesh.triangles.retain(_ => rng.below(100) < 40)
  for edit face in mesh.triangles {
    if rng.below(2) == 0 { face = [face[1], face[2], face[0]] }
  }

  mesh
}

// Returns a group number for each triangle, in runs of seven that take turns among five groups.
pub fn in_runs(triangle_count: Size) -> List<u32> {
  List.filled_by(triangle_count, at => u32(at / 7 % 5))
}
