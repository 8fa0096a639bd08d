// FORMAT.md's "What a form means" as spec functions, with plain lists where History has rings. Like
// format.stet, it takes only types from the code that it judges.
import ./forms { Corner, Form, Tip }
import ./history { Edge }
import ./mesh { Triangle, vertex_span }

// All that a stream has said so far. The recent edges and vertices have the newest first.
pub spec data Surface {
  vertex_count: Int,
  triangles: List<Triangle> = [],
  edges: List<Edge> = [],
  vertices: List<u32> = [],
}

pub spec fn Surface.used_count(self) -> Int { vertex_span(@triangles) }

pub spec fn Surface.recent_vertex(self, age: Int) -> u32 { @vertices.get(age) else 0 }

// The XOR of the other two corners, for each corner at this vertex.
pub spec fn fan(triangles: [Triangle], vertex: Int) -> u32 {
  claim if vertex >= vertex_span(triangles) { result == 0 }

  last = triangles.last() else return 0
  fan_with(fan(triangles[..triangles.size - 1], vertex), last, vertex)
}

pub spec fn fan_with(earlier: u32, triangle: Triangle, vertex: Int) -> u32 {
  [a, b, c] = triangle
  with_a = if a == vertex { earlier ^ (b ^ c) } else { earlier }
  with_b = if b == vertex { with_a ^ (c ^ a) } else { with_a }
  if c == vertex { with_b ^ (a ^ b) } else { with_b }
}

// This is fan(vertex) XOR other, if the vertex still has its fan and that's a used vertex.
pub spec fn Surface.across(self, vertex: u32, other: u32) -> u32? {
  has_fan = @used_count() - 65_536 <= vertex < @used_count()
  found = fan(@triangles, vertex) ^ other
  if has_fan and found < @used_count() { found } else { none }
}

pub spec fn Surface.right_of(self, edge: Edge) -> u32? { @across(edge.to, edge.from) }
pub spec fn Surface.left_of(self, edge: Edge) -> u32? { @across(edge.from, edge.to) }

// The triangle that a form stands for, or none if it names something that isn't there.
pub spec fn Surface.meaning(self, form: Form) -> Triangle? {
  opaque

  match form {
    :attached(age, tip) => {
      edge = try @edges.get(age)
      [edge.from, edge.to, try @tip_meaning(tip, edge)]
    }
    :loose(first, second, third) => {
      a = try @corner_meaning(first, @recent_vertex(0), @used_count())
      b = try @corner_meaning(second, a, max(@used_count(), Int(a) + 1))
      [a, b, try @corner_meaning(third, b, max(@used_count(), Int(max(a, b)) + 1))]
    }
  }
}

pub spec fn Surface.tip_meaning(self, tip: Tip, edge: Edge) -> u32? {
  match tip {
    :right => @right_of(edge)
    :second_right => @across(try @right_of(edge), edge.to)
    :left => @left_of(edge)
    :corner(corner) => @corner_meaning(corner, edge.to, @used_count())
  }
}

pub spec fn Surface.corner_meaning(self, corner: Corner, previous: u32, used_count: Int) -> u32? {
  vertex = match corner {
    :new => return if used_count < @vertex_count { u32.of(used_count) } else { none }
    :recent(age) => @recent_vertex(age)
    :offset(offset) => previous +% u32.wrap(offset)
  }

  if vertex < used_count { vertex } else { none }
}

// The surface with one more triangle, which is the one that the form stands for.
pub spec fn Surface.after(self, form: Form, triangle: Triangle) -> Surface {
  opaque

  claim result.vertex_count == @vertex_count and result.triangles == @triangles + [triangle]

  [a, b, c] = triangle
  edges = @edges_after(form, triangle)
  Surface {
    vertex_count: @vertex_count,
    triangles: @triangles + [triangle],
    edges: edges[..min(edges.size, 16)],
    vertices: if form is :attached(_, _) { [c] + @vertices } else { [c, b, a] + @vertices },
  }
}

pub spec fn Surface.edges_after(self, form: Form, triangle: Triangle) -> [Edge] {
  [a, b, c] = triangle
  (left_side, right_side) = (Edge { from: a, to: c }, Edge { from: c, to: b })
  :attached(age, _) = form else return [right_side, left_side, Edge { from: b, to: a }] + @edges

  edge = Edge { from: a, to: b }
  older = @edges[min(age + 1, @edges.size)..]
  with_left = if @left_of(edge) == c { older } else { [left_side] + older }
  if @right_of(edge) == c { with_left } else { [right_side] + with_left }
}
