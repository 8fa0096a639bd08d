// Orders triangles so that neighbors follow one another.
//
// A walk crosses from triangle to triangle and turns right whenever it can, so it spirals along the
// rim of what it has covered. Nearly every step is then across the newest edge, to a new vertex or
// to the next one on the rim, and those are the two shortest forms.
import ./history { rim_window }
import ./mesh { Triangle, VertexCount, are_below }
import ./neighbors { Neighbors, Side, are_sides, next_side, no_side, previous_side }
import ./patches { find_patches, has_long_laps, longest_rim }

// Returns the position of each triangle, in the order to write them.
pub fn walk_order(triangles: [Triangle], vertex_count: VertexCount) -> List<u32> {
  require triangles.size <= neighbors.max_triangle_count
  proved require are_below(triangles, vertex_count)

  claim never panics
  claim terminates
  claim result.size == triangles.size and lists_each_once(result)

  var mesh = Neighbors(triangles, vertex_count)
  order = walk_surface(mesh)

  // Seams cost bits too, so a surface is only cut if the decoder would forget its rim.
  if vertex_count <= rim_window or not has_long_laps(mesh, order, longest_rim) { return order }
  mesh.cut_seams(find_patches(mesh, longest_rim))
  walk_surface(mesh)
}

// Covers one component after another. A component is all the triangles that twins join together.
inline fn walk_surface(mesh: Neighbors) -> List<u32> {
  claim never panics
  claim terminates
  claim result.size == mesh.triangles.size and lists_each_once(result)

  count = mesh.triangles.size
  var walk = Walk { is_visited: List.filled(count, false) }
  var trail = Trail { cursors: mesh.spokes.starts }
  for first in 0..count {
    // Pruning would remove this, but importers have to find this proof again (AGENTS.md).
    invariant trail.fits(mesh) and walk.passed.is_empty()

    if walk.is_visited[first] { continue }

    // A component that only touches the last at a vertex can still refer to that vertex cheaply.
    var entry: Side? = u32(3 * first)
    while entry is some(side) {
      invariant walk.is_visited[first] or entry == u32(3 * first)
      invariant if entry is some(next) { is_unvisited(next, walk.is_visited) }
      decreases count - walk.order.size

      component_start = walk.order.size
      walk.cover_component(mesh, side)
      if walk.order.size == count { return walk.order }
      trail.triangles.extend(walk.order[component_start..])
      entry = trail.next_entry(mesh, walk.is_visited)
    }
  }

  proof all_listed(walk)
  walk.order
}

// Whether the list has each of its own positions exactly once.
pub spec fn lists_each_once(order: [u32]) -> Bool {
  order.all_distinct(at => Int(at))
    and (every at in order { at < order.size })
    and every at in 0..order.size {
      any listed in order { listed == at }
    }
}

type Walk {
  is_visited: List<Bool>,
  order: List<u32> = [],
  // Sides that the walk could have crossed into, but passed by. It goes back to the latest.
  passed: List<Side> = [],
}

// Visits all the unvisited triangles that are joined by edges to the one that has this side.
inline fn Walk.cover_component(edit self, mesh: Neighbors, entry: Side) {
  require entry != no_side
  proved require @is_consistent() and @passed.is_empty() and is_unvisited(entry, @is_visited)
  proved require @is_visited.size == mesh.triangles.size

  claim never panics
  claim terminates
  claim @passed.is_empty() and @order.size > old @order.size
  claim @is_consistent() and @has_kept(old @is_visited) and @is_visited[entry / 3]

  twins = mesh.twins[..]
  @passed.push(twins[entry])
  @passed.push(entry)
  while @passed.pop() is some(resumed) {
    // Pruning would remove this, but importers have to find this proof again (AGENTS.md).
    invariant @is_consistent() and @has_kept(old @is_visited)
    invariant (entry / 3 < @is_visited.size and @is_visited[entry / 3]) or @passed.last() == entry
    decreases @work_left()

    spec work_before = @work_left()
    var side = resumed
    while side != no_side and not @is_visited[side / 3] {
      // Pruning would remove this, but importers have to find this proof again (AGENTS.md).
      invariant @is_consistent() and @has_kept(old @is_visited)
      invariant (entry / 3 < @is_visited.size and @is_visited[entry / 3]) or side == entry
      invariant are_sides(@passed, @is_visited.size) and (side == no_side or side < twins.size)
      invariant @work_left() <= work_before  // Kept too.
      decreases @is_visited.size - @order.size

      @is_visited[side / 3] = true
      @order.push(side / 3)
      left = twins[previous_side(side)]
      if left != no_side and not @is_visited[left / 3] {
        @passed.push(left)
        twins.prefetch(left)  // The spiral's next lap will need it.
      }

      side = twins[next_side(side)]
    }
  }
}

// The visited triangles that may still touch an unvisited one at a vertex.
type Trail {
  triangles: List<u32> = [],
  // For each vertex, the first of its spokes that hasn't been found visited.
  cursors: List<u32>,
}

// Returns a side of an unvisited triangle that touches as recent a triangle as possible.
inline fn Trail.next_entry(edit self, mesh: Neighbors, is_visited: [Bool]) -> Side? {
  proved require @fits(mesh) and is_visited.size == mesh.triangles.size

  claim never panics
  claim terminates
  claim @fits(mesh)
  claim if result is some(side) { is_unvisited(side, is_visited) }

  Neighbors { triangles, spokes, .. } = mesh
  while @triangles.last() is some(last) {
    invariant @fits(mesh)

    for vertex in triangles[last] {
      while @cursors[vertex] < spokes.starts[vertex + 1] {
        decreases Int(spokes.starts[vertex + 1]) - @cursors[vertex]

        side = spokes.sides[@cursors[vertex]]
        if not is_visited[side / 3] { return side }
        @cursors[vertex] += 1
      }
    }

    _ = @triangles.pop()
  }

  none
}

// The rest of this file is only for the proofs.

// Whether the order has just the visited triangles, and none of them twice.
spec fn Walk.is_consistent(self) -> Bool {
  @order.all_distinct(at => Int(at))
    and (every at in @order { at < @is_visited.size and @is_visited[at] })
    and @order.size == @is_visited.count(is_visited => is_visited)
}

// A visit passes at most one side, so each step of the walk leaves less to do.
spec fn Walk.work_left(self) -> Int { @is_visited.size - @order.size + @passed.size }

spec fn is_unvisited(side: Side, is_visited: [Bool]) -> Bool {
  side / 3 < is_visited.size and not is_visited[side / 3]
}

// Whether the trail's triangles exist, and no cursor is before its vertex's run.
spec fn Trail.fits(self, mesh: Neighbors) -> Bool {
  (every at in @triangles { at < mesh.triangles.size })
    and @cursors.size == mesh.spokes.starts.size
    and every vertex, cursor in @cursors { cursor >= mesh.spokes.starts[vertex] }
}

spec fn Walk.has_kept(self, was_visited: [Bool]) -> Bool {
  @is_visited.size == was_visited.size and every at in 0..was_visited.size {
    if was_visited[at] { @is_visited[at] }
  }
}

proof fn all_listed(walk: Walk) {
  require walk.is_consistent(), every at in 0..walk.is_visited.size { walk.is_visited[at] }

  claim walk.order.size == walk.is_visited.size and lists_each_once(walk.order)

  pigeonhole_in_range(walk.order, at => Int(at), 0, walk.is_visited.size)
}
