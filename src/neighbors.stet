// Finds which triangles meet at each vertex and across each side, in linear time on any input.
part proofs/neighbors

import ./mesh { Triangle, VertexCount, are_below }

// Side 3t + k belongs to triangle t, and runs from its corner k to the next.
pub type Side = u32

pub const no_side: Side = 0xffff_ffff

// With more, the sides couldn't be numbered by a u32.
pub const max_triangle_count = 0xffff_ffff / 3

// How many spokes ahead to start loading their triangles, which may be anywhere in memory.
const prefetch_distance = 32

pub inline fn next_side(side: Side) -> Side {
  if side % 3 == 2 { side - 2 } else { side + 1 }
}

pub inline fn previous_side(side: Side) -> Side {
  if side % 3 == 0 { side + 2 } else { side - 1 }
}

inline fn start_of(side: Side, triangles: [Triangle]) -> u32 { triangles[side / 3][side % 3] }

// A mesh, with what meets at each of its vertices and across each of its sides.
pub type Neighbors {
  pub readonly triangles: [Triangle],
  pub readonly vertex_count: VertexCount,
  pub readonly spokes: Spokes,
  // Each side's twin, which joins the same two vertices the other way, or else `no_side`.
  pub readonly twins: List<Side>,
}
  claim @triangles.size <= max_triangle_count and are_below(@triangles, @vertex_count)
  claim @spokes.fit(@triangles.size, @vertex_count)
  claim @twins.size == 3 * @triangles.size and are_sides(@twins, @triangles.size)

pub inline fn Neighbors.new(triangles: [Triangle], vertex_count: VertexCount) -> Neighbors {
  require triangles.size <= max_triangle_count
  proved require are_below(triangles, vertex_count)

  claim never panics
  claim result.triangles == triangles

  spokes = Spokes(triangles, vertex_count)
  twins = find_twins(triangles, vertex_count, spokes)
  Neighbors { triangles, vertex_count, spokes, twins }
}

// Given each triangle's patch, this parts the twins that are in different ones, so that a walk
// takes each seam for a border.
pub fn Neighbors.cut_seams(edit self, patches: [u32]) {
  proved require patches.size == @triangles.size

  claim never panics
  claim @triangles == old @triangles

  for side, edit twin in @twins {
    if twin != no_side and patches[twin / 3] != patches[side / 3] { twin = no_side }
  }
}

// The sides that leave each vertex. Those of vertex v are sides[starts[v]..starts[v + 1]].
pub data Spokes { starts: List<u32>, sides: List<Side> }

inline fn Spokes.new(triangles: [Triangle], vertex_count: VertexCount) -> Spokes {
  require triangles.size <= max_triangle_count
  proved require are_below(triangles, vertex_count)

  claim never panics
  claim result.fit(triangles.size, vertex_count)

  // This is a counting sort. Each entry first marks the end of its run, which is filled backward.
  spec side_count = 3 * triangles.size
  var starts = List.filled(vertex_count + 1, u32(0))
  for at, triangle in triangles {
    for corner, vertex in triangle {
      invariant every v in 0..=vertex_count {
        starts[v] == count_from(triangles, 3 * at + corner, v)
      }

      starts[vertex] += 1
    }
  }

  for vertex in 0..vertex_count {
    invariant every v in 0..=vertex_count {
      starts[v]
        == count_from(triangles, side_count, v)
          + if v <= vertex { count_below(triangles, side_count, v) } else { 0 }
    }

    starts[vertex + 1] += starts[vertex]
  }

  var sides = List.filled(3 * triangles.size, no_side)
  for at, triangle in reverse triangles {
    invariant are_placed_from(3 * at, triangles, starts, sides)

    for corner in reverse 0..3 {
      invariant are_placed_from(3 * at + corner, triangles, starts, sides)

      vertex = triangle[corner]
      proof count_grows(triangles, 3 * at + corner + 1, side_count, vertex)
      starts[vertex] -= 1
      sides[starts[vertex]] = u32(3 * at + corner)
    }
  }

  Spokes { starts, sides }
}

// Where more than two triangles share an edge, they're paired in the order that they're listed.
inline fn find_twins(
  triangles: [Triangle],
  vertex_count: VertexCount,
  spokes: Spokes,
) -> List<Side> {
  proved require triangles.size <= max_triangle_count
  proved require spokes.fit(triangles.size, vertex_count) and are_below(triangles, vertex_count)

  claim never panics
  claim result.size == 3 * triangles.size and are_sides(result, triangles.size)

  var twins = List.filled(spokes.sides.size, no_side)

  // An edge is matched at its lower vertex. There, waiting[v] is the first side to v that has no
  // twin yet, and until a side gets one, its entry in `twins` links to the next.
  var waiting = List.filled(vertex_count, no_side)
  for vertex in 0..vertex_count {
    // Pruning would remove this, but importers have to find this proof again (AGENTS.md).
    invariant are_sides(twins, triangles.size) and are_sides(waiting, triangles.size)

    (start, end) = (Int(spokes.starts[vertex]), Int(spokes.starts[vertex + 1]))
    for at in start..end {
      if spokes.sides.get(at + prefetch_distance) is some(soon) {
        triangles.prefetch(soon / 3)
        twins.prefetch(soon)
      }
    }

    leaving = spokes.sides[start..end]
    for side in reverse leaving {
      to = start_of(next_side(side), triangles)
      if to > vertex { twins[side] = replace(edit waiting[to], side) }
    }

    for side in leaving {
      arriving = previous_side(side)
      from = start_of(arriving, triangles)
      twin = waiting[from]
      if twin != no_side {
        waiting[from] = replace(edit twins[twin], arriving)
        twins[arriving] = twin
      }
    }

    for side in leaving {
      // Pruning would remove this, but importers have to find this proof again (AGENTS.md).
      invariant are_sides(twins, triangles.size) and are_sides(waiting, triangles.size)

      to = start_of(next_side(side), triangles)
      if waiting[to] == side { waiting[to] = replace(edit twins[side], no_side) }
    }
  }

  twins
}

// The rest of this file is only for the proofs.

// Whether each is a side of one of so many triangles, or else `no_side`.
pub spec fn are_sides(sides: [Side], triangle_count: Int) -> Bool {
  every side in sides { side == no_side or side < 3 * triangle_count }
}

// Whether each vertex has a run, and every side in it belongs to one of so many triangles.
pub spec fn Spokes.fit(self, triangle_count: Int, vertex_count: Int) -> Bool {
  0 <= vertex_count < 1 << 32
    and @starts.size == vertex_count + 1
    and @sides.size == 3 * triangle_count
    and every vertex in 0..vertex_count {
      @starts[vertex] <= @starts[vertex + 1] <= @sides.size
        and every at in Int(@starts[vertex])..Int(@starts[vertex + 1]) { @sides[at] < @sides.size }
    }
}
