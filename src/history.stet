// What the encoder and the decoder both remember of the triangles so far, and which triangle each
// form stands for in the light of it.
import ./forms { Age, Corner, Form, Tip, recent_count }
import ./mesh { Triangle, VertexCount }
import ./surface { Surface, fan }

// How many of the last vertices to be numbered keep their neighbors on the rim. It bounds the
// decoder's memory, and is longer than the rim of a square grid of 500 million triangles.
pub const rim_window = 1 << 16

// An edge that's waiting for a triangle, in the direction that that triangle would run it.
pub data Edge { from: u32, to: u32 }

// A position in a ring of recent edges or vertices.
type Slot = Int where 0 <= it < recent_count

pub type EdgeCount = Int where 0 <= it <= recent_count

pub type History {
  pub readonly vertex_count: VertexCount,
  // How many vertices have been used, which is also the number that the next new one gets.
  pub readonly used_count: VertexCount = 0,
  edges: [Edge; recent_count] = [Edge { from: 0, to: 0 }; recent_count],
  newest_edge: Slot = 0,
  pub readonly edge_count: EdgeCount = 0,
  vertices: [u32; recent_count] = [0; recent_count],
  newest_vertex: Slot = 0,
  // For each vertex in the window, the XOR of the other two corners of all its triangles. If those
  // form one fan, its inner neighbors cancel out and leave just its two neighbors on the rim, so
  // either one gives the other. If they don't, the answer is no use, and the encoder passes it by.
  fans: List<u32> = [],
  // What FORMAT.md says there is to remember, which the other fields are proved to match.
  pub readonly surface: ProofOnly<Surface>,
}
  claim @fans.size == min(@used_count, rim_window)

pub fn History.new(vertex_count: VertexCount) -> History {
  claim result.is_faithful() and result.surface == Surface { vertex_count }

  History { vertex_count, surface: proof_only(Surface { vertex_count }) }
}

pub inline fn History.edge(self, age: Age) -> Edge? {
  if age < @edge_count { @edges[older(@newest_edge, age)] } else { none }
}

pub inline fn History.vertex(self, age: Age) -> u32 { @vertices[older(@newest_vertex, age)] }

// Returns the triangle that a form stands for, or none if it names an edge or a vertex that isn't
// there.
pub inline fn History.resolve(self, form: Form) -> Triangle? {
  claim never panics
  claim if @is_faithful() { result == @surface.meaning(form) }

  match form {
    :attached(age, tip) => {
      edge = try @edge(age)
      [edge.from, edge.to, try @resolve_tip(tip, edge)]
    }
    :loose(first, second, third) => {
      a = try @resolve_corner(first, @vertex(0), @used_count)
      used_with_a = used_with(@used_count, a)
      b = try @resolve_corner(second, a, used_with_a)
      [a, b, try @resolve_corner(third, b, used_with(used_with_a, b))]
    }
  }
}

pub inline fn History.resolve_tip(self, tip: Tip, edge: Edge) -> u32? {
  claim never panics
  claim if @is_faithful() { result == @surface.tip_meaning(tip, edge) }

  match tip {
    :right => @beyond(edge.to, edge.from)
    :second_right => @beyond(try @beyond(edge.to, edge.from), edge.to)
    :left => @beyond(edge.from, edge.to)
    :corner(corner) => @resolve_corner(corner, edge.to, @used_count)
  }
}

// `used_count` includes any new vertices in the earlier corners of the same triangle.
pub inline fn History.resolve_corner(
  self,
  corner: Corner,
  previous: u32,
  used_count: Size,
) -> u32? {
  match corner {
    :new => if used_count < @vertex_count { u32(used_count) } else { none }
    :recent(age) => if_used(@vertex(age), used_count)
    :offset(offset) => if_used(previous +% u32.wrap(offset), used_count)
  }
}

// Returns the vertex that's next along the rim, on the way from `neighbor` through `vertex`.
inline fn History.beyond(self, vertex: u32, neighbor: u32) -> u32? {
  claim if @has_fans(@surface.triangles) and @used_count == @surface.used_count() {
    result == @surface.across(vertex, neighbor)
  }

  if not @is_in_window(vertex) { return none }
  if_used(@fans[vertex % rim_window] ^ neighbor, @used_count)
}

inline fn History.is_in_window(self, vertex: u32) -> Bool {
  @used_count - rim_window <= vertex < @used_count
}

// Takes in the next triangle, which is the one that the form stands for.
pub inline fn History.record(edit self, form: Form, triangle: Triangle) {
  proved require @is_valid() and @is_faithful() and @surface.meaning(form) == triangle

  claim @is_valid() and @vertex_count == old @vertex_count
  claim every vertex in triangle { vertex < @vertex_count }
  claim @is_faithful() and @surface == (old @surface).after(form, triangle)

  [a, b, c] = triangle
  match form {
    :attached(age, _) => {
      // The encoder goes on from the newest edge that it can, so any newer ones are dead ends.
      @drop_edges(age + 1)

      // A side that lies along the rim already has a triangle across it.
      if @beyond(a, b) != c { @push_edge(Edge { from: a, to: c }) }
      if @beyond(b, a) != c { @push_edge(Edge { from: c, to: b }) }
    }
    :loose(_, _, _) => {
      @push_edge(Edge { from: b, to: a })
      @push_edge(Edge { from: a, to: c })
      @push_edge(Edge { from: c, to: b })
      @push_vertex(a)
      @push_vertex(b)
    }
  }

  @push_vertex(c)
  spec next = @surface.after(form, triangle)
  prove @has_edges(next.edges) by { unfold @surface.after(form, triangle) }
  prove @has_vertices(next.vertices) by { unfold @surface.after(form, triangle) }
  prove @used_count == next.used_count()
  prove @has_fans(@surface.triangles)
  @add_to_fan(a, b ^ c)
  @add_to_fan(b, c ^ a)
  @add_to_fan(c, a ^ b)
  prove @has_fans(next.triangles)
  @surface = proof_only(next)
}

inline fn History.drop_edges(edit self, count: Int) {
  require 0 <= count <= @edge_count

  @newest_edge = older(@newest_edge, count)
  @edge_count -= count
}

// When the ring is full, this takes the place of the oldest edge.
inline fn History.push_edge(edit self, edge: Edge) {
  @newest_edge = newer(@newest_edge)
  @edges[@newest_edge] = edge
  @edge_count = min(@edge_count + 1, recent_count)
}

inline fn History.push_vertex(edit self, vertex: u32) {
  proved require vertex < @vertex_count

  @newest_vertex = newer(@newest_vertex)
  @vertices[@newest_vertex] = vertex
  if vertex == @used_count {
    if vertex < rim_window { @fans.push(0) } else { @fans[vertex % rim_window] = 0 }
    @used_count += 1
  }
}

inline fn History.add_to_fan(edit self, vertex: u32, other_corners: u32) {
  if @is_in_window(vertex) { @fans[vertex % rim_window] ^= other_corners }
}

// Returns how many vertices have been used, once a corner has named this one.
pub inline fn used_with(used_count: Size, vertex: u32) -> Size { max(used_count, Int(vertex) + 1) }

inline fn if_used(vertex: u32, used_count: Size) -> u32? {
  if vertex < used_count { vertex } else { none }
}

// `slot_at` says why it has a copy of this.
inline fn older(slot: Slot, steps: EdgeCount) -> Slot { (slot - steps) & (recent_count - 1) }
inline fn newer(slot: Slot) -> Slot { (slot + 1) & (recent_count - 1) }

// Whether the used vertices are within the count, and the edges name only those.
pub spec fn History.is_valid(self) -> Bool {
  @used_count <= @vertex_count
    and (@used_count > 0 or @edge_count == 0)
    and every edge in @edges { max(edge.from, edge.to) < max(@used_count, 1) }
}

// Whether the rings and the fans hold just what `surface` says that they should.
pub spec fn History.is_faithful(self) -> Bool {
  opaque

  @vertex_count == @surface.vertex_count
    and @used_count == @surface.used_count()
    and @has_edges(@surface.edges)
    and @has_vertices(@surface.vertices)
    and @has_fans(@surface.triangles)
}

spec fn History.has_edges(self, edges: [Edge]) -> Bool {
  edges.size == @edge_count
    and every age in 0..@edge_count { edges[age] == @edges[slot_at(age, @newest_edge)] }
}

spec fn History.has_vertices(self, vertices: [u32]) -> Bool {
  every age in 0..recent_count {
    (vertices.get(age) else 0) == @vertices[slot_at(age, @newest_vertex)]
  }
}

spec fn History.has_fans(self, triangles: [Triangle]) -> Bool {
  every vertex in max(0, @used_count - rim_window)..@used_count {
    @fans[vertex % rim_window] == fan(triangles, vertex)
  }
}

// This repeats `older` on purpose. `proved require` lines and types' claims use it, through
// `is_faithful`, and an importer's proof fails if those reach an ordinary function (AGENTS.md).
spec fn slot_at(age: Int, newest: Int) -> Int { (newest - age) & (recent_count - 1) }
