// Groups of triangles, each of which is one range of a stream.
import ./mesh { TriangleCount }

// What's known of a group before its triangles. `first` is the position of the first of them among
// the decoded triangles.
pub data GroupLabel { number: u32, first: TriangleCount, triangle_count: TriangleCount }

// A row of a stream's table. `vertices_needed` is how many vertices this group and the earlier ones
// use, so it can be drawn with the data of just that many.
pub data Group {
  number: u32,
  first: TriangleCount,
  triangle_count: TriangleCount,
  vertices_needed: Size,
}

// Returns the position after the group's last triangle.
pub inline fn GroupLabel.end(self) -> Size { @first + @triangle_count }

pub inline fn row_of(label: GroupLabel, vertices_needed: Size) -> Group {
  GroupLabel { number, first, triangle_count } = label
  Group { number, first, triangle_count, vertices_needed }
}

// A stream without labels is one group, unless it has no triangles.
pub fn only_label(triangle_count: TriangleCount) -> GroupLabel? {
  if triangle_count > 0 { GroupLabel { number: 0, first: 0, triangle_count } } else { none }
}
