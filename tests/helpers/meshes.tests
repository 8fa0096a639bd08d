// Meshes that several tests share, both drawn and fixed. Those of any size are in samples/.
import triangles { Triangle }

pub type Below<n> = u32 where it < n

// As a test's parameter, this draws triangles whose vertices are below n. With only a few, they
// often share edges, repeat and have two corners the same.
pub data Drawn<n> { corners: List<[Below<n>; 3]> }

pub fn Drawn.faces(self) -> List<Triangle> { @corners.map(corners => face_of(corners)) }

// This also draws a group number for each triangle, which is below n too.
pub data DrawnGroups<n> { members: List<([Below<n>; 3], Below<n>)> }

pub fn DrawnGroups.faces(self) -> List<Triangle> { @members.map(member => face_of(member.0)) }
pub fn DrawnGroups.numbers(self) -> List<u32> { @members.map(member => member.1) }

fn face_of<n>(corners: [Below<n>; 3]) -> Triangle { [corners[0], corners[1], corners[2]] }

// It's encoded with eight vertices, so two are unused.
pub const strip: List<Triangle> = [[1, 2, 3], [3, 2, 4], [3, 4, 5], [5, 4, 6]]

// Returns a closed fan around vertex 0, which has one more vertex than it has spokes.
pub fn wheel(spokes: Size) -> List<Triangle> {
  List.filled_by(spokes, n => [u32(n + 1), 0, u32((n + 1) % spokes + 1)])
}

// Returns a group number for each triangle, in runs of seven that take turns among five groups.
pub fn in_runs(triangle_count: Size) -> List<u32> {
  List.filled_by(triangle_count, at => u32(at / 7 % 5))
}
